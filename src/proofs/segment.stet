// Why the writer makes a sound segment, and why the reader finds what's in one.
part of segment

proof fn lists_grow(
  before: Map<Text, postings.Writer>,
  after: Map<Text, postings.Writer>,
  pairs: [Text],
  pair: Text,
) {
  require are_lists_of(before, pairs), pairs.size < 1 << 56
  require after.get(pair) is some(list)
    and list.added == positions_of(pairs, pair) + [Size(pairs.size)]
  require every other: Text {
    other == pair or identical(after.get(other), before.get(other))
  }

  claim are_lists_of(after, pairs + [pair])
}

// Whether the sections lead to just these lists.
spec fn are_saved(lists: Lists, file: [u8], sections: [SectionEntry]) -> Bool {
  any dictionary: List<ListEntry> { is_dictionary_of(lists, file, sections, dictionary) }
}

spec fn is_dictionary_of(
  lists: Lists,
  file: [u8],
  sections: [SectionEntry],
  dictionary: [ListEntry],
) -> Bool {
  are_sections(file, sections, dictionary)
    and is_sorted(dictionary)
    and (every pair, _ in lists.by_pair { has_list(dictionary, pair) })
    and every entry in dictionary {
      lists.by_pair.get(entry.pair) is some(list) and is_list(file, entry, list.added)
    }
}

proof fn spelling_is_saved(
  writer: Writer,
  spelling: Spelling,
  file: [u8],
  root: Chunk,
  directory: Directory,
  loose_directory: LooseDirectory,
) {
  require directory.pages == writer.pages, directory.gone == writer.gone
  require bytes.spells(root.bytes_in(file), directory), are_stored(file, writer.pages, writer.added)
  require directory.loose is some(chunk) and bytes.spells(chunk.bytes_in(file), loose_directory)
  require loose_directory.starts == writer.loose_starts
  require are_saved(writer.exact_lists, file, directory.sections)
  require are_saved(writer.loose_lists, file, loose_directory.sections)

  claim writer.is_saved_in(file, root, spelling)

  (lists, pages, sections) = match spelling {
    :exact => (writer.exact_lists, writer.pages[..], directory.sections)
    :loose =>
      (writer.loose_lists, moved(writer.pages, writer.loose_starts), loose_directory.sections)
  }

  prove every dictionary: List<ListEntry> {
    if is_dictionary_of(lists, file, sections, dictionary) {
      writer.is_saved_in(file, root, spelling)
    }
  } by {
    contents = Contents { file, spelling, pages: writer.added, pairs: lists.pairs, dictionary }
    prove has_lists(contents)

    // So these contents are sound, and the root leads to them.
    prove is_segment(contents, root, pages, writer.gone)
  }
}

proof fn none_start_after(contents: Contents, sections: [SectionEntry], n: Int, group: [u8]) {
  require are_sections(contents.file, sections, contents.dictionary), is_sorted(contents.dictionary)
  require 0 <= n < sections.size, group.less(sections[n].first_pair)
  require not group.is_prefix_of(sections[n].first_pair)

  claim starting(before_section(contents.dictionary, n), group)
    == starting(contents.dictionary, group)

  rest = contents.dictionary[n * section_size..]
  prove every list in rest { groups.first_group(list.pair) != group } by {
    prefix_order(group, list.pair, sections[n].first_pair)
  }
}

// The texts that start with a prefix come just after it, with no others among them.
proof fn prefix_order(prefix: [u8], text: [u8], other: [u8]) {
  claim if prefix.is_prefix_of(text) { not text.less(prefix) }
  claim if prefix.is_prefix_of(text) and prefix.less(other) and not prefix.is_prefix_of(other) {
    text.less(other)
  }
}
