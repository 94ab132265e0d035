import random
import system { FakeDisk }
import ./chunks
import ./loose { Spelling }
import ./model { Letter, spell }
import ./segment { segment_of }

with Fs, Disk, FileInfo, FileControl = FakeDisk.new()

fn scan_pages(texts: [Text], phrase: Str) -> List<Size> {
  var found = List<Size>(), start = 0
  for text in texts {
    for at in model.scan(text, phrase) { found.push(start + at) }
    start += model.split(text).size
  }

  found
}

test "a match has to start and end between groups" {
  segment = segment_of(["ป่าไม้กับปากกา"])
  expect find(segment, "ปา") == [6]
  expect find(segment, "ป่า") == [0]
  expect find(segment, "ไม").is_empty()
  expect find(segment, "\u{e48}า").is_empty()
  expect find(segment, "ก") == [8, 9]
}

test "matches may overlap, but don't cross from one page to the next" {
  segment = segment_of(["นานานา", "", "นา"])
  expect find(segment, "นานา") == [0, 2]
  expect find(segment, "นานานานา").is_empty()
  expect find(segment, "า") == [1, 3, 5, 7]
}

test "every part of a page is found where a plain scan finds it" (pages: List<List<Letter>>) {
  texts = pages.first_items(4).map(page => spell(page.first_items(10)))
  segment = segment_of(texts)
  letters = pages.first_items(2).flat_map(page => copy page.first_items(10))
  for start in 0..letters.size {
    for end in start + 1..=letters.size {
      phrase = spell(letters[start..end])
      expect find(segment, phrase) == scan_pages(texts, phrase)
    }
  }
}

test "lists of many blocks give what a plain scan does" {
  var rng = random.new(each(1, 2, 3))

  // The later letters are rarer, so that short lists skip through long ones.
  letters = List.filled_by(8000, _ => Letter.all[min(rng.below(6), rng.below(6))])
  texts = letters.chunks(1700).map(page => spell(page))
  segment = segment_of(texts)
  for _ in 0..20 {
    start = rng.below(letters.size - 9)
    phrase = spell(letters[start..start + 1 + rng.below(9)])
    expect find(segment, phrase) == scan_pages(texts, phrase)
  }
}

test "a rare pair is matched at each edge of a long list's blocks" {
  repeats = each(1, 127, 128, 129, 256, 257)
  segment = segment_of(["กา".repeat(repeats) + "น" + "กา".repeat(300)])
  expect find(segment, "กานกา") == [2 * repeats - 2]
}

// Flips a bit of the chunk, so that a search fails if it reads it.
fn spoil(chunk: chunks.Chunk) { Fs.files["segment"][chunk.offset] ^= 1 }

test "a search reads no page, no other list and no block that it can skip" {
  segment = segment_of(["กา".repeat(1000) + "น" + "กา".repeat(1000)], each(Spelling.all))
  common = segment.find_list("กา") else panic("it's in the page")
  skips = segment.read_skips(common)
  expect skips.size == 16
  for block, skip in skips {
    if block != 7 { spoil(skip.block) }
  }

  spoil(segment.pages[0].page)
  spoil((segment.find_list("าก") else panic("it's in the page")).skip_table)
  expect find(segment, "กานกา") == [1998]
  expect find(segment, "กาข").is_empty()
  expect find(segment, "กา") fails chunks.Damaged { .. }
}

test "a search for one group reads no list of a pair that starts with another" {
  segment = segment_of(["กานก่านกนก"])
  for pair in ["าน", "นก่", "ก่า", "นก"] {
    spoil((segment.find_list(pair) else panic("it's in the page")).skip_table)
  }

  spoil(segment.pages[0].page)
  expect find(segment, "ก") == [0, 6, 8]
  expect find(segment, "ก่") fails chunks.Damaged { .. }
}

test "a search stops reading once no match is left" {
  segment = segment_of(["กขค", "งกข", "งจ", "งจ", "งจ", "คง", "คง"])
  spoil((segment.find_list("งจ") else panic("it's in the pages")).skip_table)
  expect find(segment, "ขคงจ").is_empty()
  expect find(segment, "งจฉ").is_empty()
}
