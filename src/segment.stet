// A segment is one index file, which never changes once it's written. Its chunks are, in order:
//
//   the pages       each with its title and text, for excerpts and merges
//   the lists       for each pair of groups, the blocks of its positions and then its skip table
//   the dictionary  the pairs in sorted order, in sections, with where their skip tables are
//   the directory   the names of its pages and of those that are gone, and the first pair of each
//                   section. This is the root
//
// Positions count groups, and run on from one page to the next.
part segment_layout, proofs/segment

import bytes { Bytes }
import ./chunks { Chunk }
import ./groups
import ./plain_scan
import ./postings

const section_size = 64

pub data Page { title: Text, text: Text }

// `start` is the position of the page's first group.
pub data PageEntry { name: Text, start: Size, page: Chunk }

// Where one block of a list is, and the first position in it.
pub data Skip { first: Size, block: Chunk }

data SkipTable { skips: List<Skip> }

pub data ListEntry { pair: Text, count: Size, skip_table: Chunk }

data Section { lists: List<ListEntry> }
data SectionEntry { first_pair: Text, section: Chunk }
data Directory { pages: List<PageEntry>, gone: List<Text>, sections: List<SectionEntry> }

Page is Bytes { is_saved = true }
SkipTable is Bytes { is_saved = true }
Section is Bytes { is_saved = true }
Directory is Bytes { is_saved = true }

// `added` has the pages so far, and `pairs` the pair at each of their positions.
pub type Writer {
  file: chunks.Writer,
  pub readonly pages: List<PageEntry> = [],
  pub readonly gone: List<Text> = [],
  lists: Map<Text, postings.Writer> = Map(),
  position: Size = 0,
  pub readonly added: ProofOnly<List<Page>> = proof_only([]),
  pairs: ProofOnly<List<Text>> = proof_only([]),
}
  claim @position == @pairs.size and is_laid_out(@pages, @added, @pairs)
  claim are_lists_of(@lists, @pairs)
  claim every file: List<u8> {
    if @file.leads_to(file) { are_stored(file, @pages, @added) }
  }

pub spec fn Writer.is_empty(self) -> Bool { @pages.is_empty() and @gone.is_empty() }

pub spec fn Writer.stores(self, name: Str) -> Bool {
  any entry in @pages { entry.name == name }
}

pub fn Writer.create(path: Path) -> Writer {
  claim if succeeds { result.is_empty() }

  Writer { file: chunks.Writer.create(path) }
}

pub fn Writer.add_page(edit self, name: Str, page: Page) {
  claim if succeeds {
    @added == old @added + [page] and @pages[@pages.size - 1].name == name
  }

  claim every other: Text {
    if succeeds {
      @stores(other) == (other == name or (old self).stores(other))
    }
  }

  claim (old @pages).is_prefix_of(@pages) and @gone == old @gone

  @pages.push(PageEntry { name, start: @position, page: @file.put(bytes.encode(page)) })
  spec entry = @pages[@pages.size - 1]
  @added = proof_only(@added + [page])
  for n, pair in groups.pairs(page.text) {
    invariant @position == @pairs.size and @pairs.size == entry.start + n
    invariant every k in 0..n { @pairs[entry.start + k] == groups.pair(page.text, k) }

    spec before = @lists
    @lists.get_or_insert_by(pair, () => postings.Writer.new()).add(@position)
    @position += 1
    proof lists_grow(before, @lists, @pairs, pair)
    @pairs = proof_only(@pairs + [pair])
  }
}

// Hides the copies of this page that are in older segments.
pub fn Writer.mark_gone(edit self, name: Str) {
  claim @gone == old @gone + [name] and @pages == old @pages and @added == old @added

  @gone.push(name)
}

// Writes the rest of the file, and returns its root, which is needed to open it.
pub fn Writer.finish(take self) -> Chunk {
  // The file is a sound segment of the pages that were added.
  claim if succeeds {
    any chunks.Writer.finish(done) returned _ {
      every whole: List<u8> {
        if done.leads_to(whole) { (old self).is_saved_in(whole, result) }
      }
    }
  }

  spec writer = self
  Writer { file: unfinished, pages, gone, lists, .. } = take self
  var file = unfinished
  entries = put_lists(edit file, lists)
  sections = put_dictionary(edit file, entries)
  directory = Directory { pages, gone, sections }
  root = file.put(bytes.encode(directory))
  prove every whole: List<u8> {
    if file.leads_to(whole) { writer.is_saved_in(whole, root) }
  } by {
    segment_is_saved(writer, whole, entries, directory, root)
  }

  file.finish()
  root
}

fn put_lists(edit file: chunks.Writer, lists: Map<Text, postings.Writer>) -> List<ListEntry> {
  claim if succeeds {
    is_sorted(result) and every pair, _ in lists { has_list(result, pair) }
  }

  claim every whole: List<u8> {
    if succeeds and file.leads_to(whole) {
      (old file).leads_to(whole) and every entry in result {
        lists.get(entry.pair) is some(list) and is_list(whole, entry, list.added)
      }
    }
  }

  pairs = lists.keys().sorted()
  var entries = List<ListEntry>()
  for n, pair in pairs {
    invariant entries.size == n and every k in 0..n { entries[k].pair == pairs[k] }
    invariant every whole: List<u8> {
      if file.leads_to(whole) {
        (old file).leads_to(whole) and every entry in entries {
          lists.get(entry.pair) is some(list) and is_list(whole, entry, list.added)
        }
      }
    }

    entries.push(put_list(edit file, pair, lists[pair]))
  }

  prove every pair, _ in lists { pairs.has(pair) }
  prove every n, pair in pairs { has_list(entries, pair) } by { prove entries[n].pair == pair }
  entries
}

fn put_list(edit file: chunks.Writer, pair: Str, list: postings.Writer) -> ListEntry {
  claim if succeeds { result.pair == pair and result.count == list.added.size }
  claim every whole: List<u8> {
    if succeeds and file.leads_to(whole) {
      (old file).leads_to(whole) and is_list(whole, result, list.added)
    }
  }

  var skips = List<Skip>()
  for n, block in list.blocks() {
    invariant skips.size == n
    invariant every whole: List<u8> {
      if file.leads_to(whole) {
        (old file).leads_to(whole)
          and every k, skip in skips { is_skip(whole, skip, list.added, k) }
      }
    }

    skips.push(Skip { first: block.first, block: file.put(block.bytes) })
  }

  ListEntry { pair, count: list.count, skip_table: file.put(bytes.encode(SkipTable { skips })) }
}

fn put_dictionary(edit file: chunks.Writer, entries: [ListEntry]) -> List<SectionEntry> {
  claim every whole: List<u8> {
    if succeeds and file.leads_to(whole) {
      (old file).leads_to(whole) and are_sections(whole, result, entries)
    }
  }

  var sections = List<SectionEntry>()
  for n in 0..entries.size.ceil_div(section_size) {
    section = Section { lists: entries[n * section_size..].first_items(section_size) }
    sections.push(SectionEntry {
      first_pair: section.lists[0].pair,
      section: file.put(bytes.encode(section)),
    })
  }

  sections
}

// An open segment. Only its directory is in memory, and the rest is read when it's asked for.
pub type Segment {
  file: chunks.Reader,
  pub readonly pages: List<PageEntry>,
  pub readonly gone: List<Text>,
  sections: List<SectionEntry>,
}

pub fn Segment.open(path: Path, root: Chunk, access: chunks.Access = :held) -> Segment {
  claim every contents: Contents, entries: List<PageEntry>, hidden: List<Text> {
    if succeeds and result.is_read_from(contents) and is_segment(contents, root, entries, hidden) {
      result.pages == entries and result.gone == hidden and result.holds(contents)
    }
  }

  file = chunks.Reader.open(path, access)
  Directory { pages, gone, sections } = file.decode<Directory>(root)
  Segment { file, pages, gone, sections }
}

pub fn Segment.damaged(self) -> chunks.Damaged { @file.damaged() }

// Returns the number of the page that a position is in.
pub fn Segment.page_at(self, position: Size) -> Size {
  claim if succeeds {
    result < @pages.size
      and @pages[result].start <= position
      and (result == @pages.size - 1 or position < @pages[result + 1].start)
  }

  Size.of(@pages.partition_point(page => page.start <= position) - 1) else fail @damaged()
}

pub fn Segment.read_page(self, number: Size) -> Page {
  claim every contents: Contents {
    if succeeds and @holds(contents) { contents.pages.get(number) == result }
  }

  @file.decode<Page>(@pages[number].page)
}

// Returns none if the pair is nowhere in this segment.
pub fn Segment.find_list(self, pair: Str) -> ListEntry? {
  claim if succeeds and result is some(list) { list.pair == pair }
  claim every contents: Contents {
    if succeeds and @holds(contents) {
      if result is some(list) {
        contents.dictionary.has(list)
      } else {
        not has_list(contents.dictionary, pair)
      }
    }
  }

  number = @sections.partition_point(entry => entry.first_pair <= pair) - 1
  if number < 0 { return none }
  @read_section(number).first_where(list => list.pair == pair)
}

fn Segment.read_section(self, number: Size) -> List<ListEntry> {
  claim every contents: Contents {
    if succeeds and @holds(contents) { result == section_of(contents.dictionary, number) }
  }

  @file.decode<Section>(@sections[number].section).lists
}

// Returns the lists of all the pairs whose first group is `group`.
pub fn Segment.lists_starting(self, group: Str) -> List<ListEntry> {
  claim if succeeds {
    every list in result { groups.first_group(list.pair) == group }
  }

  claim every contents: Contents {
    if succeeds and @holds(contents) { result == starting(contents.dictionary, group) }
  }

  // The first of them may be in the middle of a section, whose own first pair is then lower.
  first = max(@sections.partition_point(entry => entry.first_pair <= group) - 1, 0)
  prove every contents: Contents {
    if @holds(contents) {
      starting(before_section(contents.dictionary, first), group).is_empty()
    }
  }

  var found = List<ListEntry>()
  for number in first..@sections.size {
    invariant every contents: Contents {
      if @holds(contents) {
        found == starting(before_section(contents.dictionary, number), group)
      }
    }

    entry = @sections[number]
    if entry.first_pair > group and not entry.first_pair.starts_with(group) {
      prove every contents: Contents {
        if @holds(contents) { found == starting(contents.dictionary, group) }
      } by {
        none_start_after(contents, @sections, number, group)
      }

      break
    }

    found.append(keep_starting(@read_section(number), group))
  }

  found
}

fn keep_starting(lists: [ListEntry], group: Str) -> List<ListEntry> {
  claim result == starting(lists, group)

  lists.filter(list => list.pair.starts_with(group) and groups.end_of(list.pair, 0) == group.size)
}

pub fn Segment.read_skips(self, list: ListEntry) -> List<Skip> {
  claim every contents: Contents {
    if succeeds and @holds(contents) and contents.dictionary.has(list) {
      are_skips(contents.file, result, positions_of(contents.pairs, list.pair))
    }
  }

  @file.decode<SkipTable>(list.skip_table).skips
}

// Returns the positions in these blocks, which are some of one list's, in order.
pub fn Segment.read_blocks(self, skips: [Skip]) -> List<Size> {
  claim if succeeds { postings.is_rising(result) }
  claim every contents: Contents, pair: Text {
    if succeeds and @holds(contents) and are_of_list(contents, skips, pair) {
      are_blocks_read(contents, skips, pair, result)
    }
  }

  var positions = List<Size>()
  for i, skip in skips {
    invariant every contents: Contents, pair: Text {
      if @holds(contents) and are_of_list(contents, skips, pair) {
        are_blocks_read(contents, skips[..i], pair, positions)
      }
    }

    block = @read_block(skip)
    if block.first() != skip.first { fail @damaged() }
    if positions.last() is some(last) and last >= skip.first { fail @damaged() }

    positions.extend(block)
  }

  positions
}

fn Segment.read_block(self, skip: Skip) -> List<Size> {
  claim if succeeds { postings.is_rising(result) }
  claim every contents: Contents, pair: Text, n: Int {
    if succeeds
        and @holds(contents)
        and is_skip(contents.file, skip, positions_of(contents.pairs, pair), n) {
      result == postings.part(positions_of(contents.pairs, pair), n)
    }
  }

  postings.decode_block(@file.read(skip.block)) else fail @damaged()
}
