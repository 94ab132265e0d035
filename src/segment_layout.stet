// What a sound segment holds. The writer is proved to make one, and the reader to find what's in
// one. This is only for claims, and none of it runs.
part of segment

// A segment's bytes, and what they stand for. `pairs` has the pair of groups at each position.
pub spec data Contents {
  file: List<u8>,
  pages: List<Page>,
  pairs: List<Text>,
  dictionary: List<ListEntry>,
}

// Whether this is a sound segment, and every read of its file so far has agreed with `contents`.
pub spec fn Segment.holds(self, contents: Contents) -> Bool {
  @is_read_from(contents) and is_sound(contents, @pages, @sections)
}

spec fn Segment.is_read_from(self, contents: Contents) -> Bool {
  contents.file.size <= Size.max_items() and @file.holds(contents.file)
}

// Whether a file that has these bytes and this root is a sound segment of what was added.
spec fn Writer.is_saved_in(self, file: [u8], root: Chunk) -> Bool {
  any contents: Contents {
    contents.file == file and contents.pages == @added and is_segment(contents, root, @pages, @gone)
  }
}

spec fn is_segment(contents: Contents, root: Chunk, pages: [PageEntry], gone: [Text]) -> Bool {
  any saved: Directory {
    bytes.spells(root.bytes_in(contents.file), saved)
      and saved.pages == pages
      and saved.gone == gone
      and is_sound(contents, pages, saved.sections)
  }
}

spec fn is_sound(contents: Contents, pages: [PageEntry], sections: [SectionEntry]) -> Bool {
  is_laid_out(pages, contents.pages, contents.pairs)
    and are_stored(contents.file, pages, contents.pages)
    and are_sections(contents.file, sections, contents.dictionary)
    and has_lists(contents)
}

// The dictionary has one list for each pair, and each list has all of its pair's positions.
pub spec fn has_lists(contents: Contents) -> Bool {
  contents.pairs.size <= 1 << 56
    and is_sorted(contents.dictionary)
    and (every pair in contents.pairs { has_list(contents.dictionary, pair) })
    and every list in contents.dictionary {
      is_list(contents.file, list, positions_of(contents.pairs, list.pair))
    }
}

pub spec fn is_sorted(lists: [ListEntry]) -> Bool {
  every i in 0..lists.size {
    every j in i + 1..lists.size { lists[i].pair < lists[j].pair }
  }
}

pub spec fn has_list(lists: [ListEntry], pair: [u8]) -> Bool {
  any list in lists { list.pair == pair }
}

// The pages' pairs follow each other, with none between them.
pub spec fn is_laid_out(entries: [PageEntry], pages: [Page], pairs: [Text]) -> Bool {
  entries.size == pages.size and start_of(entries, pairs, 0) == 0 and every n in 0..pages.size {
    start_of(entries, pairs, n + 1) == entries[n].start + groups.count(pages[n].text)
      and plain_scan.has_text(pairs, entries[n].start, pages[n].text)
  }
}

// The first position of page `n`, or after the last page, the number of positions.
pub spec fn start_of(entries: [PageEntry], pairs: [Text], n: Int) -> Int {
  if 0 <= n < entries.size { entries[n].start } else { pairs.size }
}

spec fn are_stored(file: [u8], entries: [PageEntry], pages: [Page]) -> Bool {
  entries.size == pages.size
    and every n, entry in entries { bytes.spells(entry.page.bytes_in(file), pages[n]) }
}

// Each position that has this pair.
pub spec fn positions_of(pairs: [Text], pair: [u8]) -> [Size] {
  claim postings.is_rising(result) and every at in result { plain_scan.has_pair(pairs, at, pair) }
  claim every at in 0..min(pairs.size, 1 << 56) {
    if pairs[at] == pair { result.has(at) }
  }

  last = pairs.last() else return []
  before = positions_of(pairs[..pairs.size - 1], pair)
  if last == pair and pairs.size <= 1 << 56 { before + [Size(pairs.size - 1)] } else { before }
}

spec fn are_lists_of(lists: Map<Text, postings.Writer>, pairs: [Text]) -> Bool {
  (every pair in pairs { lists.has(pair) }) and every pair: Text {
    if lists.get(pair) is some(list) {
      list.added == positions_of(pairs, pair)
    } else {
      positions_of(pairs, pair).is_empty()
    }
  }
}

pub spec fn is_skip(file: [u8], skip: Skip, positions: [Size], n: Int) -> Bool {
  postings.is_block(skip.first, skip.block.bytes_in(file), positions, n)
}

pub spec fn are_skips(file: [u8], skips: [Skip], positions: [Size]) -> Bool {
  postings.fills(positions, skips.size)
    and every n, skip in skips { is_skip(file, skip, positions, n) }
}

// Whether each of the skips is that of one of the blocks of this pair's list.
pub spec fn are_of_list(contents: Contents, skips: [Skip], pair: [u8]) -> Bool {
  every skip in skips {
    any n: Int {
      is_skip(contents.file, skip, positions_of(contents.pairs, pair), n)
    }
  }
}

// Whether `found` has all of these blocks' positions, and none that isn't the pair's.
pub spec fn are_blocks_read(contents: Contents, skips: [Skip], pair: [u8], found: [Size]) -> Bool {
  positions = positions_of(contents.pairs, pair)
  (every at in found { positions.has(at) }) and every skip in skips {
    every n: Int {
      if is_skip(contents.file, skip, positions, n) {
        every at in postings.part(positions, n) { found.has(at) }
      }
    }
  }
}

// The entry leads to a skip table, and that to the blocks of these positions.
pub spec fn is_list(file: [u8], list: ListEntry, positions: [Size]) -> Bool {
  any saved: SkipTable {
    bytes.spells(list.skip_table.bytes_in(file), saved) and are_skips(file, saved.skips, positions)
  }
}

spec fn section_of(dictionary: [ListEntry], n: Int) -> [ListEntry] {
  from = min(max(n, 0) * section_size, dictionary.size)
  dictionary[from..min(from + section_size, dictionary.size)]
}

spec fn before_section(dictionary: [ListEntry], n: Int) -> [ListEntry] {
  dictionary[..min(max(n, 0) * section_size, dictionary.size)]
}

// The lists of the pairs whose first group is `group`.
pub spec fn starting(lists: [ListEntry], group: [u8]) -> [ListEntry] {
  lists.filter(list => groups.first_group(list.pair) == group)
}

spec fn is_section(file: [u8], entry: SectionEntry, dictionary: [ListEntry], n: Int) -> Bool {
  0 <= n * section_size < dictionary.size
    and entry.first_pair == dictionary[n * section_size].pair
    and any saved: Section {
      bytes.spells(entry.section.bytes_in(file), saved) and saved.lists == section_of(dictionary, n)
    }
}

spec fn are_sections(file: [u8], sections: [SectionEntry], dictionary: [ListEntry]) -> Bool {
  dictionary.size <= sections.size * section_size
    and every n, entry in sections { is_section(file, entry, dictionary, n) }
}

proof fn lists_grow(
  before: Map<Text, postings.Writer>,
  after: Map<Text, postings.Writer>,
  pairs: [Text],
  pair: Text,
) {
  require are_lists_of(before, pairs), pairs.size < 1 << 56
  require after.get(pair) is some(list)
    and list.added == positions_of(pairs, pair) + [Size(pairs.size)]
  require every other: Text {
    other == pair or identical(after.get(other), before.get(other))
  }

  claim are_lists_of(after, pairs + [pair])
}

proof fn layout_grows(
  entries: [PageEntry],
  pages: [Page],
  pairs: [Text],
  entry: PageEntry,
  page: Page,
  longer: [Text],
) {
  require is_laid_out(entries, pages, pairs), entry.start == pairs.size, pairs.is_prefix_of(longer)
  require longer.size == pairs.size + groups.count(page.text)
  require plain_scan.has_text(longer, entry.start, page.text)

  claim is_laid_out(entries + [entry], pages + [page], longer)
}

proof fn segment_is_saved(
  writer: Writer,
  file: [u8],
  dictionary: [ListEntry],
  directory: Directory,
  root: Chunk,
) {
  require directory.pages == writer.pages, directory.gone == writer.gone
  require bytes.spells(root.bytes_in(file), directory), are_stored(file, writer.pages, writer.added)
  require are_sections(file, directory.sections, dictionary), is_sorted(dictionary)
  require every pair, _ in writer.lists { has_list(dictionary, pair) }
  require every entry in dictionary {
    writer.lists.get(entry.pair) is some(list) and is_list(file, entry, list.added)
  }

  claim writer.is_saved_in(file, root)

  contents = Contents { file, pages: writer.added, pairs: writer.pairs, dictionary }
  prove has_lists(contents)
  prove is_sound(contents, writer.pages, directory.sections)
  prove is_segment(contents, root, writer.pages, writer.gone)
}

proof fn section_has_pair(contents: Contents, sections: [SectionEntry], n: Int, pair: [u8]) {
  require are_sections(contents.file, sections, contents.dictionary), is_sorted(contents.dictionary)
  require -1 <= n < sections.size, has_list(contents.dictionary, pair)
  require n == -1 or not pair.less(sections[n].first_pair)
  require n + 1 == sections.size or pair.less(sections[n + 1].first_pair)

  claim n >= 0 and has_list(section_of(contents.dictionary, n), pair)

  if contents.dictionary.find_where(list => list.pair == pair) is some(at) {
    prove n == -1 or is_section(contents.file, sections[n], contents.dictionary, n)
    prove n + 1 == sections.size
      or is_section(contents.file, sections[n + 1], contents.dictionary, n + 1)
    prove n * section_size <= at < (n + 1) * section_size
    prove section_of(contents.dictionary, n)[at - n * section_size].pair == pair
  }
}

proof fn none_start_before(contents: Contents, sections: [SectionEntry], n: Int, group: [u8]) {
  require are_sections(contents.file, sections, contents.dictionary), is_sorted(contents.dictionary)
  require n == 0 or (0 < n < sections.size and not group.less(sections[n].first_pair))

  claim starting(before_section(contents.dictionary, n), group).is_empty()

  if n > 0 {
    prove is_section(contents.file, sections[n], contents.dictionary, n)
    prove every list in before_section(contents.dictionary, n) {
      groups.first_group(list.pair) != group
    } by {
      prove list.pair.bytes.less(group)
      prefix_order(group, list.pair, list.pair)
    }
  }
}

proof fn none_start_after(contents: Contents, sections: [SectionEntry], n: Int, group: [u8]) {
  require are_sections(contents.file, sections, contents.dictionary), is_sorted(contents.dictionary)
  require 0 <= n < sections.size, group.less(sections[n].first_pair)
  require not group.is_prefix_of(sections[n].first_pair)

  claim starting(before_section(contents.dictionary, n), group)
    == starting(contents.dictionary, group)

  prove is_section(contents.file, sections[n], contents.dictionary, n)

  rest = contents.dictionary[n * section_size..]
  prove every list in rest { groups.first_group(list.pair) != group } by {
    prove not list.pair.bytes.less(sections[n].first_pair)
    prefix_order(group, list.pair, sections[n].first_pair)
  }

  prove starting(rest, group).is_empty()
  prove contents.dictionary == before_section(contents.dictionary, n) + rest
}

// The texts that start with a prefix come just after it, with no others among them.
proof fn prefix_order(prefix: [u8], text: [u8], other: [u8]) {
  claim if prefix.is_prefix_of(text) { not text.less(prefix) }
  claim if prefix.is_prefix_of(text) and prefix.less(other) and not prefix.is_prefix_of(other) {
    text.less(other)
  }
}

proof fn one_more_section(dictionary: [ListEntry], n: Int, group: [u8]) {
  require n >= 0

  claim starting(before_section(dictionary, n + 1), group)
    == starting(before_section(dictionary, n), group) + starting(section_of(dictionary, n), group)

  prove before_section(dictionary, n + 1)
    == before_section(dictionary, n) + section_of(dictionary, n)
}

proof fn one_more_block(
  contents: Contents,
  skips: [Skip],
  i: Int,
  pair: [u8],
  found: [Size],
  block: [Size],
) {
  require 0 <= i < skips.size,
    are_of_list(contents, skips, pair),
    are_blocks_read(contents, skips[..i], pair, found)
  require every n: Int {
    if is_skip(contents.file, skips[i], positions_of(contents.pairs, pair), n) {
      block == postings.part(positions_of(contents.pairs, pair), n)
    }
  }

  claim are_blocks_read(contents, skips[..i + 1], pair, found + block)

  prove every at in block { positions_of(contents.pairs, pair).has(at) }
}
