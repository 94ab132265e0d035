// A segment is one index file, which never changes once it's written. Its chunks are, in order:
//
//   the pages            each with its title and text, for excerpts and merges
//   the lists            for each pair of groups, its blocks of positions and then its skip table
//   the dictionary       the pairs in sorted order, in sections, with where their skip tables are
//   the loose lists      and their dictionary, which are the same for the pages' rewritten text
//   the loose directory  where each rewritten page starts, and the first pair of each loose section
//   the directory        the names of its pages and of those that are gone, the first pair of each
//                        section, and where the loose directory is. This is the root
//
// Positions count groups, and run on from one page to the next. Each spelling counts its own.
part segment_layout, proofs/segment

import bytes { Bytes }
import parallel
import ./chunks { Chunk }
import ./groups
import ./loose { Spelling, spelled }
import ./plain_scan
import ./postings

const section_size = 64

pub data Page { title: Text, text: Text }

// `start` is the position of the page's first group.
pub data PageEntry { name: Text, start: Size, page: Chunk }

// Where one block of a list is, and the first position in it.
pub data Skip { first: Size, block: Chunk }

data SkipTable { skips: List<Skip> }

pub data ListEntry { pair: Text, count: Size, skip_table: Chunk }

data Section { lists: List<ListEntry> }
data SectionEntry { first_pair: Text, section: Chunk }
data LooseDirectory { starts: List<Size>, sections: List<SectionEntry> }

data Directory {
  pages: List<PageEntry>,
  gone: List<Text>,
  sections: List<SectionEntry>,
  loose: Chunk?,  // none in a file from before there was a loose search
}

// A segment that has no loose lists was opened for a loose search.
pub data NoLooseLists { file: Text }

Page is Bytes { is_saved = true }
SkipTable is Bytes { is_saved = true }
Section is Bytes { is_saved = true }
LooseDirectory is Bytes { is_saved = true }
Directory is Bytes { is_saved = true }

// The lists of one spelling, as they're built. `pairs` has the pair at each position so far.
type Lists {
  by_pair: Map<Text, postings.Writer> = Map(),
  position: Size = 0,
  pairs: ProofOnly<List<Text>> = proof_only([]),
}
  claim @position == @pairs.size and are_lists_of(@by_pair, @pairs)

fn Lists.add_text(edit self, text: Str) {
  claim (old @pairs).is_prefix_of(@pairs) and @position == old @position + groups.count(text)
  claim plain_scan.has_text(@pairs, old @position, text)

  spec start = @position
  for n, pair in groups.pairs(text) {
    invariant @position == @pairs.size and @pairs.size == start + n
    invariant every k in 0..n { @pairs[start + k] == groups.pair(text, k) }

    spec before = @by_pair
    @by_pair.get_or_insert_by(pair, () => postings.Writer.new()).add(@position)
    @position += 1
    proof lists_grow(before, @by_pair, @pairs, pair)
    @pairs = proof_only(@pairs + [pair])
  }
}

// `added` has the pages so far.
pub type Writer {
  file: chunks.Writer,
  pub readonly pages: List<PageEntry> = [],
  pub readonly gone: List<Text> = [],
  exact_lists: Lists = Lists {},
  loose_lists: Lists = Lists {},
  loose_starts: List<Size> = [],
  pub readonly added: ProofOnly<List<Page>> = proof_only([]),
}
  claim is_laid_out(@pages, @added, @exact_lists.pairs, :exact)
  claim @loose_starts.size == @pages.size
    and is_laid_out(moved(@pages, @loose_starts), @added, @loose_lists.pairs, :loose)
  claim every file: List<u8> {
    if @file.leads_to(file) { are_stored(file, @pages, @added) }
  }

pub spec fn Writer.is_empty(self) -> Bool { @pages.is_empty() and @gone.is_empty() }

pub spec fn Writer.stores(self, name: Str) -> Bool {
  any entry in @pages { entry.name == name }
}

pub fn Writer.create(path: Path) -> Writer {
  claim if succeeds { result.is_empty() }

  Writer { file: chunks.Writer.create(path) }
}

pub fn Writer.add_page(edit self, name: Str, page: Page) {
  claim if succeeds {
    @added == old @added + [page] and @pages[@pages.size - 1].name == name
  }

  claim every other: Text {
    if succeeds {
      @stores(other) == (other == name or (old self).stores(other))
    }
  }

  claim (old @pages).is_prefix_of(@pages) and @gone == old @gone

  stored = @file.put(bytes.encode(page))
  @pages.push(PageEntry { name, start: @exact_lists.position, page: stored })
  @loose_starts.push(@loose_lists.position)
  _ = parallel.both_complete(
    () => @exact_lists.add_text(page.text),
    () => @loose_lists.add_text(loose.rewrite(page.text).text),
  )

  @added = proof_only(@added + [page])
}

// Hides the copies of this page that are in older segments.
pub fn Writer.mark_gone(edit self, name: Str) {
  claim @gone == old @gone + [name] and @pages == old @pages and @added == old @added

  @gone.push(name)
}

// Writes the rest of the file, and returns its root, which is needed to open it.
pub fn Writer.finish(take self) -> Chunk {
  // The file is a sound segment of the pages that were added, in both spellings.
  claim if succeeds {
    any chunks.Writer.finish(done) returned _ {
      every whole: List<u8>, spelling: Spelling {
        if done.leads_to(whole) { (old self).is_saved_in(whole, result, spelling) }
      }
    }
  }

  spec writer = self
  Writer { file: unfinished, pages, gone, exact_lists, loose_lists, loose_starts, .. } = take self
  var file = unfinished
  sections = put_spelling(edit file, exact_lists)
  loose_sections = put_spelling(edit file, loose_lists)
  loose_directory = LooseDirectory { starts: loose_starts, sections: loose_sections }
  directory = Directory { pages, gone, sections, loose: file.put(bytes.encode(loose_directory)) }
  root = file.put(bytes.encode(directory))
  prove every whole: List<u8>, spelling: Spelling {
    if file.leads_to(whole) { writer.is_saved_in(whole, root, spelling) }
  } by {
    spelling_is_saved(writer, spelling, whole, root, directory, loose_directory)
  }

  file.finish()
  root
}

// Writes one spelling's lists and then their dictionary, and returns where its sections are.
fn put_spelling(edit file: chunks.Writer, lists: Lists) -> List<SectionEntry> {
  claim every whole: List<u8> {
    if succeeds and file.leads_to(whole) {
      (old file).leads_to(whole) and are_saved(lists, whole, result)
    }
  }

  entries = put_lists(edit file, lists.by_pair)
  put_dictionary(edit file, entries)
}

fn put_lists(edit file: chunks.Writer, lists: Map<Text, postings.Writer>) -> List<ListEntry> {
  claim if succeeds {
    is_sorted(result) and every pair, _ in lists { has_list(result, pair) }
  }

  claim every whole: List<u8> {
    if succeeds and file.leads_to(whole) {
      (old file).leads_to(whole) and every entry in result {
        lists.get(entry.pair) is some(list) and is_list(whole, entry, list.added)
      }
    }
  }

  pairs = lists.keys().sorted()
  var entries = List<ListEntry>()
  for n, pair in pairs {
    invariant entries.size == n and every k in 0..n { entries[k].pair == pairs[k] }
    invariant every whole: List<u8> {
      if file.leads_to(whole) {
        (old file).leads_to(whole) and every entry in entries {
          lists.get(entry.pair) is some(list) and is_list(whole, entry, list.added)
        }
      }
    }

    entries.push(put_list(edit file, pair, lists[pair]))
  }

  prove every pair, _ in lists { pairs.has(pair) }
  prove every n, pair in pairs { has_list(entries, pair) } by { prove entries[n].pair == pair }
  entries
}

fn put_list(edit file: chunks.Writer, pair: Str, list: postings.Writer) -> ListEntry {
  claim if succeeds { result.pair == pair and result.count == list.added.size }
  claim every whole: List<u8> {
    if succeeds and file.leads_to(whole) {
      (old file).leads_to(whole) and is_list(whole, result, list.added)
    }
  }

  var skips = List<Skip>()
  for n, block in list.blocks() {
    invariant skips.size == n
    invariant every whole: List<u8> {
      if file.leads_to(whole) {
        (old file).leads_to(whole)
          and every k, skip in skips { is_skip(whole, skip, list.added, k) }
      }
    }

    skips.push(Skip { first: block.first, block: file.put(block.bytes) })
  }

  ListEntry { pair, count: list.count, skip_table: file.put(bytes.encode(SkipTable { skips })) }
}

fn put_dictionary(edit file: chunks.Writer, entries: [ListEntry]) -> List<SectionEntry> {
  claim every whole: List<u8> {
    if succeeds and file.leads_to(whole) {
      (old file).leads_to(whole) and are_sections(whole, result, entries)
    }
  }

  var sections = List<SectionEntry>()
  for n in 0..entries.size.ceil_div(section_size) {
    section = Section { lists: entries[n * section_size..].first_items(section_size) }
    sections.push(SectionEntry {
      first_pair: section.lists[0].pair,
      section: file.put(bytes.encode(section)),
    })
  }

  sections
}

// An open segment. Only its directory is in memory, and the rest is read when it's asked for.
// Its pages' starts and its lists are those of one spelling.
pub type Segment {
  file: chunks.Reader,
  pub readonly spelling: Spelling,
  pub readonly pages: List<PageEntry>,
  pub readonly gone: List<Text>,
  sections: List<SectionEntry>,
}

pub fn Segment.open(
  path: Path,
  root: Chunk,
  access: chunks.Access = :held,
  spelling: Spelling = :exact,
) -> Segment {
  claim if succeeds { result.spelling == spelling }
  claim every contents: Contents, entries: List<PageEntry>, hidden: List<Text> {
    if succeeds and result.is_read_from(contents) and is_segment(contents, root, entries, hidden) {
      result.pages == entries and result.gone == hidden and result.holds(contents)
    }
  }

  file = chunks.Reader.open(path, access)
  Directory { pages, gone, sections, loose: loose_root } = file.decode<Directory>(root)
  if spelling is :exact { return Segment { file, spelling, pages, gone, sections } }

  found = file.decode<LooseDirectory>(loose_root else fail NoLooseLists { file: path.display() })
  if found.starts.size != pages.size { fail file.damaged() }
  loose_pages = List.filled_by(pages.size, n => PageEntry { ..pages[n], start: found.starts[n] })
  Segment { file, spelling, pages: loose_pages, gone, sections: found.sections }
}

pub fn Segment.damaged(self) -> chunks.Damaged { @file.damaged() }

// Returns the number of the page that a position is in.
pub fn Segment.page_at(self, position: Size) -> Size {
  claim if succeeds {
    result < @pages.size
      and @pages[result].start <= position
      and (result == @pages.size - 1 or position < @pages[result + 1].start)
  }

  Size.of(@pages.partition_point(page => page.start <= position) - 1) else fail @damaged()
}

pub fn Segment.read_page(self, number: Size) -> Page {
  claim every contents: Contents {
    if succeeds and @holds(contents) { contents.pages.get(number) == result }
  }

  @file.decode<Page>(@pages[number].page)
}

// Returns none if the pair is nowhere in this segment.
pub fn Segment.find_list(self, pair: Str) -> ListEntry? {
  claim if succeeds and result is some(list) { list.pair == pair }
  claim every contents: Contents {
    if succeeds and @holds(contents) {
      if result is some(list) {
        contents.dictionary.has(list)
      } else {
        not has_list(contents.dictionary, pair)
      }
    }
  }

  number = @sections.partition_point(entry => entry.first_pair <= pair) - 1
  if number < 0 { return none }
  @read_section(number).first_where(list => list.pair == pair)
}

fn Segment.read_section(self, number: Size) -> List<ListEntry> {
  claim every contents: Contents {
    if succeeds and @holds(contents) { result == section_of(contents.dictionary, number) }
  }

  @file.decode<Section>(@sections[number].section).lists
}

// Returns the lists of all the pairs whose first group is `group`.
pub fn Segment.lists_starting(self, group: Str) -> List<ListEntry> {
  claim if succeeds {
    every list in result { groups.first_group(list.pair) == group }
  }

  claim every contents: Contents {
    if succeeds and @holds(contents) { result == starting(contents.dictionary, group) }
  }

  // The first of them may be in the middle of a section, whose own first pair is then lower.
  first = max(@sections.partition_point(entry => entry.first_pair <= group) - 1, 0)
  prove every contents: Contents {
    if @holds(contents) {
      starting(before_section(contents.dictionary, first), group).is_empty()
    }
  }

  var found = List<ListEntry>()
  for number in first..@sections.size {
    invariant every contents: Contents {
      if @holds(contents) {
        found == starting(before_section(contents.dictionary, number), group)
      }
    }

    entry = @sections[number]
    if entry.first_pair > group and not entry.first_pair.starts_with(group) {
      prove every contents: Contents {
        if @holds(contents) { found == starting(contents.dictionary, group) }
      } by {
        none_start_after(contents, @sections, number, group)
      }

      break
    }

    found.append(keep_starting(@read_section(number), group))
  }

  found
}

fn keep_starting(lists: [ListEntry], group: Str) -> List<ListEntry> {
  claim result == starting(lists, group)

  lists.filter(list => list.pair.starts_with(group) and groups.end_of(list.pair, 0) == group.size)
}

pub fn Segment.read_skips(self, list: ListEntry) -> List<Skip> {
  claim every contents: Contents {
    if succeeds and @holds(contents) and contents.dictionary.has(list) {
      are_skips(contents.file, result, positions_of(contents.pairs, list.pair))
    }
  }

  @file.decode<SkipTable>(list.skip_table).skips
}

// Returns the positions in these blocks, which are some of one list's, in order.
pub fn Segment.read_blocks(self, skips: [Skip]) -> List<Size> {
  claim if succeeds { postings.is_rising(result) }
  claim every contents: Contents, pair: Text {
    if succeeds and @holds(contents) and are_of_list(contents, skips, pair) {
      are_blocks_read(contents, skips, pair, result)
    }
  }

  var positions = List<Size>()
  for i, skip in skips {
    invariant every contents: Contents, pair: Text {
      if @holds(contents) and are_of_list(contents, skips, pair) {
        are_blocks_read(contents, skips[..i], pair, positions)
      }
    }

    block = @read_block(skip)
    if block.first() != skip.first { fail @damaged() }
    if positions.last() is some(last) and last >= skip.first { fail @damaged() }

    positions.extend(block)
  }

  positions
}

fn Segment.read_block(self, skip: Skip) -> List<Size> {
  claim if succeeds { postings.is_rising(result) }
  claim every contents: Contents, pair: Text, n: Int {
    if succeeds
        and @holds(contents)
        and is_skip(contents.file, skip, positions_of(contents.pairs, pair), n) {
      result == postings.part(positions_of(contents.pairs, pair), n)
    }
  }

  postings.decode_block(@file.read(skip.block)) else fail @damaged()
}
