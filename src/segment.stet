// A segment is one index file, which never changes once it's written. Its chunks are, in order:
//
//   the pages       each with its title and text, for excerpts and merges
//   the lists       for each pair of groups, the blocks of its positions and then its skip table
//   the dictionary  the pairs in sorted order, in sections, with where their skip tables are
//   the directory   the names of its pages and of those that are gone, and the first pair of each
//                   section. This is the root
//
// Positions count groups, and run on from one page to the next.
import bytes { Bytes }
import ./chunks { Chunk }
import ./groups
import ./postings

const section_size = 64

pub data Page { title: Text, text: Text }

// `start` is the position of the page's first group.
pub data PageEntry { name: Text, start: Size, page: Chunk }

// Where one block of a list is, and the first position in it.
pub data Skip { first: Size, block: Chunk }

data SkipTable { skips: List<Skip> }

pub data ListEntry { pair: Text, count: Size, skip_table: Chunk }

data Section { lists: List<ListEntry> }
data SectionEntry { first_pair: Text, section: Chunk }
data Directory { pages: List<PageEntry>, gone: List<Text>, sections: List<SectionEntry> }

Page is Bytes { is_saved = true }
SkipTable is Bytes { is_saved = true }
Section is Bytes { is_saved = true }
Directory is Bytes { is_saved = true }

pub type Writer {
  file: chunks.Writer,
  pages: List<PageEntry> = [],
  gone: List<Text> = [],
  lists: Map<Text, postings.Writer> = Map(),
  position: Size = 0,
}

pub fn Writer.create(path: Path) -> Writer { Writer { file: chunks.Writer.create(path) } }

pub fn Writer.add_page(edit self, name: Str, page: Page) {
  @pages.push(PageEntry { name, start: @position, page: @file.put(bytes.encode(page)) })
  for pair in groups.pairs(page.text) {
    @lists.get_or_insert_by(pair, () => postings.Writer.new()).add(@position)
    @position += 1
  }
}

// Hides the copies of this page that are in older segments.
pub fn Writer.mark_gone(edit self, name: Str) { @gone.push(name) }

// Writes the rest of the file, and returns its root, which is needed to open it.
pub fn Writer.finish(take self) -> Chunk {
  Writer { file: unfinished, pages, gone, lists, .. } = take self
  var file = unfinished
  entries = lists.keys().sorted().map(pair => put_list(edit file, pair, lists[pair]))
  sections = entries.chunks(section_size).map(some_entries => SectionEntry {
    first_pair: some_entries[0].pair,
    section: file.put(bytes.encode(Section { lists: some_entries })),
  })

  root = file.put(bytes.encode(Directory { pages, gone, sections }))
  file.finish()
  root
}

fn put_list(edit file: chunks.Writer, pair: Str, list: postings.Writer) -> ListEntry {
  skips = list.blocks().map(block => Skip { first: block.first, block: file.put(block.bytes) })
  ListEntry { pair, count: list.count, skip_table: file.put(bytes.encode(SkipTable { skips })) }
}

// An open segment. Only its directory is in memory, and the rest is read when it's asked for.
pub type Segment {
  file: chunks.Reader,
  pub readonly pages: List<PageEntry>,
  pub readonly gone: List<Text>,
  sections: List<SectionEntry>,
}

pub fn Segment.open(path: Path, root: Chunk) -> Segment {
  file = chunks.Reader.open(path)
  Directory { pages, gone, sections } = file.decode<Directory>(root)
  Segment { file, pages, gone, sections }
}

pub fn Segment.damaged(self) -> chunks.Damaged { @file.damaged() }

// Returns the number of the page that a position is in.
pub fn Segment.page_at(self, position: Size) -> Size {
  Size.of(@pages.partition_point(page => page.start <= position) - 1) else fail @damaged()
}

pub fn Segment.read_page(self, number: Size) -> Page { @file.decode<Page>(@pages[number].page) }

// Returns none if the pair is nowhere in this segment.
pub fn Segment.find_list(self, pair: Str) -> ListEntry? {
  entry = try @sections.get(@sections.partition_point(entry => entry.first_pair <= pair) - 1)
  @file.decode<Section>(entry.section).lists.first_where(list => list.pair == pair)
}

// Returns the lists of all the pairs whose first group is `group`.
pub fn Segment.lists_starting(self, group: Str) -> List<ListEntry> {
  // The first of them may be in the middle of a section, whose own first pair is then lower.
  first = max(@sections.partition_point(entry => entry.first_pair <= group) - 1, 0)
  var found = List<ListEntry>()
  for entry in @sections[first..] {
    if entry.first_pair > group and not entry.first_pair.starts_with(group) { break }
    for list in @file.decode<Section>(entry.section).lists {
      if list.pair.starts_with(group) and groups.end_of(list.pair, 0) == group.size {
        found.push(list)
      }
    }
  }

  found
}

pub fn Segment.read_skips(self, list: ListEntry) -> List<Skip> {
  @file.decode<SkipTable>(list.skip_table).skips
}

// Returns the positions in these blocks, which are some of one list's, in order.
pub fn Segment.read_blocks(self, skips: [Skip]) -> List<Size> {
  claim if succeeds { postings.is_rising(result) }

  var positions = List<Size>()
  for skip in skips {
    block = postings.decode_block(@file.read(skip.block)) else fail @damaged()
    if block.first() != skip.first { fail @damaged() }
    if positions.last() is some(last) and last >= skip.first { fail @damaged() }
    positions.extend(block)
  }

  positions
}
