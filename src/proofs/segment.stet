// Why the writer makes a sound segment, and why the reader finds what's in one.
part of segment

proof fn lists_grow(
  before: Map<Text, postings.Writer>,
  after: Map<Text, postings.Writer>,
  pairs: [Text],
  pair: Text,
) {
  require are_lists_of(before, pairs), pairs.size < 1 << 56
  require after.get(pair) is some(list)
    and list.added == positions_of(pairs, pair) + [Size(pairs.size)]
  require every other: Text {
    other == pair or identical(after.get(other), before.get(other))
  }

  claim are_lists_of(after, pairs + [pair])
}

// Whether the sections lead to just these lists.
spec fn are_saved(
  lists: Lists,
  file: [u8],
  dictionary: [ListEntry],
  sections: [SectionEntry],
) -> Bool {
  are_sections(file, sections, dictionary)
    and is_sorted(dictionary)
    and (every pair, _ in lists.by_pair { has_list(dictionary, pair) })
    and every entry in dictionary {
      lists.by_pair.get(entry.pair) is some(list) and is_list(file, entry, list.added)
    }
}

proof fn exact_is_saved(
  writer: Writer,
  file: [u8],
  dictionary: [ListEntry],
  directory: Directory,
  root: Chunk,
) {
  require directory.pages == writer.pages, directory.gone == writer.gone
  require bytes.spells(root.bytes_in(file), directory), are_stored(file, writer.pages, writer.added)
  require are_saved(writer.exact_lists, file, dictionary, directory.sections)

  claim writer.is_saved_in(file, root, :exact)

  contents = Contents {
    file,
    spelling: :exact,
    pages: writer.added,
    pairs: writer.exact_lists.pairs,
    dictionary,
  }

  prove has_lists(contents)
  prove is_sound(contents, writer.pages, directory.sections)
  prove is_segment(contents, root, writer.pages, writer.gone)
}

proof fn loose_is_saved(
  writer: Writer,
  file: [u8],
  dictionary: [ListEntry],
  loose_directory: LooseDirectory,
  directory: Directory,
  root: Chunk,
) {
  require directory.pages == writer.pages, directory.gone == writer.gone
  require bytes.spells(root.bytes_in(file), directory), are_stored(file, writer.pages, writer.added)
  require directory.loose is some(chunk) and bytes.spells(chunk.bytes_in(file), loose_directory)
  require loose_directory.starts == writer.loose_starts
  require are_saved(writer.loose_lists, file, dictionary, loose_directory.sections)

  claim writer.is_saved_in(file, root, :loose)

  contents = Contents {
    file,
    spelling: :loose,
    pages: writer.added,
    pairs: writer.loose_lists.pairs,
    dictionary,
  }

  pages = moved(writer.pages, writer.loose_starts)
  prove has_lists(contents)
  prove is_sound(contents, pages, loose_directory.sections)
  prove has_loose_lists(contents, directory, pages)
  prove is_segment(contents, root, pages, writer.gone)
}

proof fn none_start_after(contents: Contents, sections: [SectionEntry], n: Int, group: [u8]) {
  require are_sections(contents.file, sections, contents.dictionary), is_sorted(contents.dictionary)
  require 0 <= n < sections.size, group.less(sections[n].first_pair)
  require not group.is_prefix_of(sections[n].first_pair)

  claim starting(before_section(contents.dictionary, n), group)
    == starting(contents.dictionary, group)

  rest = contents.dictionary[n * section_size..]
  prove every list in rest { groups.first_group(list.pair) != group } by {
    prefix_order(group, list.pair, sections[n].first_pair)
  }
}

// The texts that start with a prefix come just after it, with no others among them.
proof fn prefix_order(prefix: [u8], text: [u8], other: [u8]) {
  claim if prefix.is_prefix_of(text) { not text.less(prefix) }
  claim if prefix.is_prefix_of(text) and prefix.less(other) and not prefix.is_prefix_of(other) {
    text.less(other)
  }
}
