// What a sound segment holds. The writer is proved to make one, and the reader to find what's in
// one. This is only for claims, and none of it runs.
part of segment

// A segment's bytes, and what they stand for in one spelling. `pairs` has the pair of groups at
// each position.
pub spec data Contents {
  file: List<u8>,
  spelling: Spelling,
  pages: List<Page>,
  pairs: List<Text>,
  dictionary: List<ListEntry>,
}

// Whether this is a sound segment, and every read of its file so far has agreed with `contents`.
pub spec fn Segment.holds(self, contents: Contents) -> Bool {
  @is_read_from(contents) and is_sound(contents, @pages, @sections)
}

spec fn Segment.is_read_from(self, contents: Contents) -> Bool {
  contents.spelling == @spelling
    and contents.file.size <= Size.max_items()
    and @file.holds(contents.file)
}

// Whether a file that has these bytes and this root is a sound segment of what was added.
spec fn Writer.is_saved_in(self, file: [u8], root: Chunk, spelling: Spelling) -> Bool {
  pages = if spelling is :exact { @pages } else { moved(@pages, @loose_starts) }
  any contents: Contents {
    contents.file == file
      and contents.spelling == spelling
      and contents.pages == @added
      and is_segment(contents, root, pages, @gone)
  }
}

spec fn is_segment(contents: Contents, root: Chunk, pages: [PageEntry], gone: [Text]) -> Bool {
  any saved: Directory {
    bytes.spells(root.bytes_in(contents.file), saved)
      and saved.gone == gone
      and match contents.spelling {
        :exact => saved.pages == pages and is_sound(contents, pages, saved.sections)
        :loose => has_loose_lists(contents, saved, pages)
      }
  }
}

spec fn has_loose_lists(contents: Contents, directory: Directory, pages: [PageEntry]) -> Bool {
  directory.loose is some(chunk) and any saved: LooseDirectory {
    bytes.spells(chunk.bytes_in(contents.file), saved)
      and moved(directory.pages, saved.starts) == pages
      and is_sound(contents, pages, saved.sections)
  }
}

// The same pages, at the positions that they have in another spelling.
spec fn moved(pages: [PageEntry], starts: [Size]) -> [PageEntry] {
  claim result.size == min(pages.size, starts.size)
  claim every n, entry in result { entry == PageEntry { ..pages[n], start: starts[n] } }

  range_list(0, min(pages.size, starts.size)).map(n => PageEntry { ..pages[n], start: starts[n] })
}

spec fn is_sound(contents: Contents, pages: [PageEntry], sections: [SectionEntry]) -> Bool {
  is_laid_out(pages, contents.pages, contents.pairs, contents.spelling)
    and are_stored(contents.file, pages, contents.pages)
    and are_sections(contents.file, sections, contents.dictionary)
    and has_lists(contents)
}

// The dictionary has one list for each pair, and each list has all of its pair's positions.
pub spec fn has_lists(contents: Contents) -> Bool {
  contents.pairs.size <= 1 << 56
    and is_sorted(contents.dictionary)
    and (every pair in contents.pairs { has_list(contents.dictionary, pair) })
    and every list in contents.dictionary {
      is_list(contents.file, list, positions_of(contents.pairs, list.pair))
    }
}

pub spec fn is_sorted(lists: [ListEntry]) -> Bool {
  every i in 0..lists.size {
    every j in i + 1..lists.size { lists[i].pair < lists[j].pair }
  }
}

pub spec fn has_list(lists: [ListEntry], pair: [u8]) -> Bool {
  any list in lists { list.pair == pair }
}

// The pages' pairs follow each other, with none between them.
pub spec fn is_laid_out(
  entries: [PageEntry],
  pages: [Page],
  pairs: [Text],
  spelling: Spelling,
) -> Bool {
  entries.size == pages.size and start_of(entries, pairs, 0) == 0 and every n in 0..pages.size {
    text = spelled(pages[n].text, spelling)
    start_of(entries, pairs, n + 1) == entries[n].start + groups.count(text)
      and plain_scan.has_text(pairs, entries[n].start, text)
  }
}

// The first position of page `n`, or after the last page, the number of positions.
pub spec fn start_of(entries: [PageEntry], pairs: [Text], n: Int) -> Int {
  if 0 <= n < entries.size { entries[n].start } else { pairs.size }
}

spec fn are_stored(file: [u8], entries: [PageEntry], pages: [Page]) -> Bool {
  entries.size == pages.size
    and every n, entry in entries { bytes.spells(entry.page.bytes_in(file), pages[n]) }
}

// Each position that has this pair. A position is a Size, so a segment has at most 2^56.
pub spec fn positions_of(pairs: [Text], pair: [u8]) -> [Size] {
  claim postings.is_rising(result) and every at in result { plain_scan.has_pair(pairs, at, pair) }
  claim every at in 0..min(pairs.size, 1 << 56) {
    if pairs[at] == pair { result.has(at) }
  }

  last = pairs.last() else return []
  before = positions_of(pairs[..pairs.size - 1], pair)
  if last == pair and pairs.size <= 1 << 56 { before + [Size(pairs.size - 1)] } else { before }
}

spec fn are_lists_of(lists: Map<Text, postings.Writer>, pairs: [Text]) -> Bool {
  (every pair in pairs { lists.has(pair) }) and every pair: Text {
    if lists.get(pair) is some(list) {
      list.added == positions_of(pairs, pair)
    } else {
      positions_of(pairs, pair).is_empty()
    }
  }
}

pub spec fn is_skip(file: [u8], skip: Skip, positions: [Size], n: Int) -> Bool {
  postings.is_block(skip.first, skip.block.bytes_in(file), positions, n)
}

pub spec fn are_skips(file: [u8], skips: [Skip], positions: [Size]) -> Bool {
  postings.fills(positions, skips.size)
    and every n, skip in skips { is_skip(file, skip, positions, n) }
}

// Whether each of the skips is that of one of the blocks of this pair's list.
pub spec fn are_of_list(contents: Contents, skips: [Skip], pair: [u8]) -> Bool {
  every skip in skips {
    any n: Int {
      is_skip(contents.file, skip, positions_of(contents.pairs, pair), n)
    }
  }
}

// Whether `found` has all of these blocks' positions, and none that isn't the pair's.
pub spec fn are_blocks_read(contents: Contents, skips: [Skip], pair: [u8], found: [Size]) -> Bool {
  positions = positions_of(contents.pairs, pair)
  (every at in found { positions.has(at) }) and every skip in skips {
    every n: Int {
      if is_skip(contents.file, skip, positions, n) {
        every at in postings.part(positions, n) { found.has(at) }
      }
    }
  }
}

// The entry leads to a skip table, and that to the blocks of these positions.
pub spec fn is_list(file: [u8], list: ListEntry, positions: [Size]) -> Bool {
  any saved: SkipTable {
    bytes.spells(list.skip_table.bytes_in(file), saved) and are_skips(file, saved.skips, positions)
  }
}

spec fn section_of(dictionary: [ListEntry], n: Int) -> [ListEntry] {
  from = min(max(n, 0) * section_size, dictionary.size)
  dictionary[from..min(from + section_size, dictionary.size)]
}

spec fn before_section(dictionary: [ListEntry], n: Int) -> [ListEntry] {
  dictionary[..min(max(n, 0) * section_size, dictionary.size)]
}

// The lists of the pairs whose first group is `group`.
pub spec fn starting(lists: [ListEntry], group: [u8]) -> [ListEntry] {
  lists.filter(list => groups.first_group(list.pair) == group)
}

spec fn is_section(file: [u8], entry: SectionEntry, dictionary: [ListEntry], n: Int) -> Bool {
  0 <= n * section_size < dictionary.size
    and entry.first_pair == dictionary[n * section_size].pair
    and any saved: Section {
      bytes.spells(entry.section.bytes_in(file), saved) and saved.lists == section_of(dictionary, n)
    }
}

spec fn are_sections(file: [u8], sections: [SectionEntry], dictionary: [ListEntry]) -> Bool {
  dictionary.size <= sections.size * section_size
    and every n, entry in sections { is_section(file, entry, dictionary, n) }
}
