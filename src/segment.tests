import io
import system { FakeDisk }

with Fs, Disk, FileInfo, FileControl = FakeDisk.new()

// Writes a file named "segment" that has a page for each text, and returns its root.
fn write(texts: [Text]) -> Chunk {
  var writer = Writer.create("segment")
  for i, text in texts {
    writer.add_page("page {i}", Page { title: "title {i}", text })
  }

  writer.finish()
}

pub fn segment_of(texts: [Text], spelling: Spelling = :exact) -> Segment {
  Segment.open("segment", write(texts), spelling: spelling)
}

fn Segment.positions(self, pair: Str) -> List<Size> {
  list = @find_list(pair) else return []
  @read_blocks(@read_skips(list))
}

test "pages and lists read back" {
  segment = segment_of(["น้ำตาลน้ำตา", "", "ตา"])
  expect segment.pages.map(page => page.start) == [0, 7, 7]
  expect segment.pages[2].name == "page 2"
  expect segment.read_page(2) == Page { title: "title 2", text: "ตา" }
  expect segment.positions("น้ำต") == [0, 4]
  expect segment.positions("ตา") == [1, 5, 7]
  expect segment.positions("า") == [6, 8]
  expect segment.positions("าต").is_empty()  // No pair crosses from one page to the next.
  expect segment.positions("!!").is_empty()
}

test "the loose lists have the rewritten text's positions, and lead to the pages as typed" {
  segment = segment_of(["นํ้า เเดง", "", "แ ดง"], :loose)
  expect segment.pages.map(page => page.start) == [0, 4, 4]
  expect segment.pages[2].name == "page 2"
  expect segment.read_page(0) == Page { title: "title 0", text: "นํ้า เเดง" }
  expect segment.positions("แด") == [1, 4]
  expect segment.lists_starting(loose.rewrite("น้ำ").text).size == 1
  expect segment.positions(each("เเ", "แ ", "งแ")).is_empty()
}

test "a group's lists are found across sections, and without those of a longer group" {
  others = List.filled_by(200, i => "{Char.of(u32(0x4e00 + i)) else panic("it's a character")}")
  text = others.map(other => "ก{other}ก่{other}").join("") + "กaก"
  segment = segment_of([text])
  expect segment.sections.size > 8
  expect segment.lists_starting("ก").size == 202
  expect segment.lists_starting("ก่").size == 200
  expect segment.lists_starting("ข").is_empty()
  for i, other in others { expect segment.positions("ก่{other}") == [4 * i + 2] }
}

fn read_everything(root: Chunk) {
  for spelling in Spelling.all {
    segment = Segment.open("segment", root, spelling: spelling)
    _ = segment.read_page(0)
    for pair in ["กา", "า"] { _ = segment.positions(pair) }
  }
}

test "damage to any byte is noticed, and so is a file that's cut short" {
  root = write(["กา"])
  sound = io.read("segment")
  read_everything(root)
  for at in 0..sound.size {
    var damaged = sound
    damaged[at] ^= 1
    Fs.files["segment"] = damaged
    expect read_everything(root) fails chunks.Damaged { file: "segment" }
    Fs.files["segment"] = sound[..at]
    expect read_everything(root) fails chunks.Damaged { file: "segment" }
  }
}

test "an exact search doesn't read the loose directory" {
  root = write(["กา"])
  Fs.files["segment"][root.offset - 1] ^= 1
  expect Segment.open("segment", root).positions("กา") == [0]
  expect Segment.open("segment", root, spelling: :loose) fails chunks.Damaged { .. }
}

// Returns the numbers of the dictionary's sections that `look_up` reads. It may read nothing else.
fn Segment.sections_read(self, look_up: fn() fails chunks.Damaged | io.Error) -> List<Int> {
  earlier = Disk.read_at.calls.size
  look_up()
  Disk.read_at.calls[earlier..].map(call => {
    number = @sections.find_where(entry => entry.section.offset == call.args.at)
    Int(number else panic("that isn't a section"))
  })
}

test "a lookup reads only the part of the dictionary that could have its pairs" {
  // The pairs of each of these groups fill two sections, and come before all the others.
  others = List.filled_by(128, i => "{Char.of(u32(0x4e00 + i)) else panic("it's a character")}")
  text = others.map(other => "ก{other}ค{other}ง{other}").join("")
  segment = segment_of([text])
  expect segment.sections.size == 12

  // A section's first pair doesn't show where the one before it ends, so that one is read too.
  expect segment.sections_read(() => _ = segment.lists_starting("ก")) == [0, 1]
  expect segment.sections_read(() => _ = segment.lists_starting("ค")) == [1, 2, 3]
  expect segment.sections_read(() => _ = segment.lists_starting("ง")) == [3, 4, 5]
  expect segment.sections_read(() => _ = segment.lists_starting("ข")) == [1]
  expect segment.sections_read(() => _ = segment.lists_starting("!")) == []
  for i, other in others {
    expect segment.sections_read(() => _ = segment.find_list("ค{other}")) == [2 + i / 64]
  }
}
