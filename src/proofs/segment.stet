// Why the writer makes a sound segment, and why the reader finds what's in one.
part of segment

proof fn lists_grow(
  before: Map<Text, postings.Writer>,
  after: Map<Text, postings.Writer>,
  pairs: [Text],
  pair: Text,
) {
  require are_lists_of(before, pairs), pairs.size < 1 << 56
  require after.get(pair) is some(list)
    and list.added == positions_of(pairs, pair) + [Size(pairs.size)]
  require every other: Text {
    other == pair or identical(after.get(other), before.get(other))
  }

  claim are_lists_of(after, pairs + [pair])
}

proof fn layout_grows(
  entries: [PageEntry],
  pages: [Page],
  pairs: [Text],
  entry: PageEntry,
  page: Page,
  longer: [Text],
) {
  require is_laid_out(entries, pages, pairs), entry.start == pairs.size, pairs.is_prefix_of(longer)
  require longer.size == pairs.size + groups.count(page.text)
  require plain_scan.has_text(longer, entry.start, page.text)

  claim is_laid_out(entries + [entry], pages + [page], longer)
}

proof fn segment_is_saved(
  writer: Writer,
  file: [u8],
  dictionary: [ListEntry],
  directory: Directory,
  root: Chunk,
) {
  require directory.pages == writer.pages, directory.gone == writer.gone
  require bytes.spells(root.bytes_in(file), directory), are_stored(file, writer.pages, writer.added)
  require are_sections(file, directory.sections, dictionary), is_sorted(dictionary)
  require every pair, _ in writer.lists { has_list(dictionary, pair) }
  require every entry in dictionary {
    writer.lists.get(entry.pair) is some(list) and is_list(file, entry, list.added)
  }

  claim writer.is_saved_in(file, root)

  contents = Contents { file, pages: writer.added, pairs: writer.pairs, dictionary }
  prove has_lists(contents)
  prove is_sound(contents, writer.pages, directory.sections)
  prove is_segment(contents, root, writer.pages, writer.gone)
}

proof fn section_has_pair(contents: Contents, sections: [SectionEntry], n: Int, pair: [u8]) {
  require are_sections(contents.file, sections, contents.dictionary), is_sorted(contents.dictionary)
  require -1 <= n < sections.size, has_list(contents.dictionary, pair)
  require n == -1 or not pair.less(sections[n].first_pair)
  require n + 1 == sections.size or pair.less(sections[n + 1].first_pair)

  claim n >= 0 and has_list(section_of(contents.dictionary, n), pair)

  if contents.dictionary.find_where(list => list.pair == pair) is some(at) {
    prove n == -1 or is_section(contents.file, sections[n], contents.dictionary, n)
    prove n + 1 == sections.size
      or is_section(contents.file, sections[n + 1], contents.dictionary, n + 1)
    prove n * section_size <= at < (n + 1) * section_size
    prove section_of(contents.dictionary, n)[at - n * section_size].pair == pair
  }
}

proof fn none_start_before(contents: Contents, sections: [SectionEntry], n: Int, group: [u8]) {
  require are_sections(contents.file, sections, contents.dictionary), is_sorted(contents.dictionary)
  require n == 0 or (0 < n < sections.size and not group.less(sections[n].first_pair))

  claim starting(before_section(contents.dictionary, n), group).is_empty()

  if n > 0 {
    prove is_section(contents.file, sections[n], contents.dictionary, n)
    prove every list in before_section(contents.dictionary, n) {
      groups.first_group(list.pair) != group
    } by {
      prove list.pair.bytes.less(group)
      prefix_order(group, list.pair, list.pair)
    }
  }
}

proof fn none_start_after(contents: Contents, sections: [SectionEntry], n: Int, group: [u8]) {
  require are_sections(contents.file, sections, contents.dictionary), is_sorted(contents.dictionary)
  require 0 <= n < sections.size, group.less(sections[n].first_pair)
  require not group.is_prefix_of(sections[n].first_pair)

  claim starting(before_section(contents.dictionary, n), group)
    == starting(contents.dictionary, group)

  prove is_section(contents.file, sections[n], contents.dictionary, n)

  rest = contents.dictionary[n * section_size..]
  prove every list in rest { groups.first_group(list.pair) != group } by {
    prove not list.pair.bytes.less(sections[n].first_pair)
    prefix_order(group, list.pair, sections[n].first_pair)
  }

  prove starting(rest, group).is_empty()
  prove contents.dictionary == before_section(contents.dictionary, n) + rest
}

// The texts that start with a prefix come just after it, with no others among them.
proof fn prefix_order(prefix: [u8], text: [u8], other: [u8]) {
  claim if prefix.is_prefix_of(text) { not text.less(prefix) }
  claim if prefix.is_prefix_of(text) and prefix.less(other) and not prefix.is_prefix_of(other) {
    text.less(other)
  }
}

proof fn one_more_section(dictionary: [ListEntry], n: Int, group: [u8]) {
  require n >= 0

  claim starting(before_section(dictionary, n + 1), group)
    == starting(before_section(dictionary, n), group) + starting(section_of(dictionary, n), group)

  prove before_section(dictionary, n + 1)
    == before_section(dictionary, n) + section_of(dictionary, n)
}

proof fn one_more_block(
  contents: Contents,
  skips: [Skip],
  i: Int,
  pair: [u8],
  found: [Size],
  block: [Size],
) {
  require 0 <= i < skips.size,
    are_of_list(contents, skips, pair),
    are_blocks_read(contents, skips[..i], pair, found)
  require every n: Int {
    if is_skip(contents.file, skips[i], positions_of(contents.pairs, pair), n) {
      block == postings.part(positions_of(contents.pairs, pair), n)
    }
  }

  claim are_blocks_read(contents, skips[..i + 1], pair, found + block)

  prove every at in block { positions_of(contents.pairs, pair).has(at) }
}
