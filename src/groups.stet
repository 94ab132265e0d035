// Splits text into groups. A group is a character with the vowel and tone marks that are attached
// to it, so น้ำแข็ง has the four groups น้ำ, แ, ข็ and ง.
import unicode

// The groups of a text from number `start` up to `end`.
pub data Span { start: Size, end: Size }

// Whether a character belongs to the group before it.
pub fn is_attached(c: Char) -> Bool {
  match c {
    '\u{0e31}' | '\u{0e34}'..='\u{0e3a}' => true  // the vowels above and below a letter
    '\u{0e47}'..='\u{0e4e}' => true  // the tone marks, and the other signs above a letter
    '\u{0e33}' => true  // sara am, whose circle is above the letter before it
    '\u{0e00}'..='\u{0e7f}' | ' '..='~' => false
    else => unicode.category(c) is :nonspacing_mark | :spacing_mark | :enclosing_mark
  }
}

// Whether a group starts or ends at this byte offset.
spec fn is_boundary(text: [u8], at: Int) -> Bool {
  at == 0 or at == text.size or (char_at(text, at) is some(c) and not is_attached(c))
}

spec fn char_at(text: [u8], at: Int) -> Char? {
  if 0 <= at < text.size and utf8_whole(text, at) {
    Char.of(u32(utf8_point(text, at)))
  } else {
    none
  }
}

// The first boundary after `start`, or the end of the text.
pub spec fn boundary_after(text: [u8], start: Int) -> Int {
  decreases text.size - start

  claim min(start + 1, text.size) <= result <= text.size and is_boundary(text, result)
  claim every at in start + 1..result { not is_boundary(text, at) }

  if start >= text.size { return text.size }
  if is_boundary(text, start + 1) { start + 1 } else { boundary_after(text, start + 1) }
}

// The byte offset at which group `n` starts. After the last group, it's the end of the text.
spec fn edge(text: [u8], n: Int) -> Int {
  claim 0 <= result <= text.size and is_boundary(text, result)

  if n <= 0 { 0 } else { boundary_after(text, edge(text, n - 1)) }
}

// How many groups the text has.
pub spec fn count(text: [u8]) -> Int {
  claim result >= 0 and (result == 0) == (text.size == 0)

  count_from(text, 0)
}

spec fn count_from(text: [u8], start: Int) -> Int {
  decreases text.size - start

  claim result >= 0 and (result == 0) == (start >= text.size)

  if start >= text.size { 0 } else { 1 + count_from(text, boundary_after(text, start)) }
}

// The text of group `n`, which is empty after the last.
pub spec fn group(text: [u8], n: Int) -> [u8] { text[edge(text, n)..edge(text, n + 1)] }

pub spec fn pair(text: [u8], n: Int) -> [u8] { group(text, n) + group(text, n + 1) }

// The text of the first group, for text that's been cut out of a page.
pub spec fn first_group(text: [u8]) -> [u8] { text[..boundary_after(text, 0)] }

// Returns the byte offset at which the group that starts at `start` ends.
pub fn end_of(text: Str, start: Size) -> Size {
  require start < text.size

  claim start < result <= text.size and is_boundary(text, result)
  claim every at in start + 1..result { not is_boundary(text, at) }
  claim result == boundary_after(text, start)

  for at in start + 1..text.size {
    proof char_is_decoded(text, at)
    if text.bytes.decode_char(at) is some((c, _)) and not is_attached(c) { return at }
  }

  text.size
}

// Returns the byte offset of each group, and then the size of the text.
pub fn boundaries(text: Str) -> List<Size> {
  claim result.size > 0 and result[0] == 0 and result[result.size - 1] == text.size
  claim every i in 1..result.size {
    result[i - 1] < text.size and result[i] == end_of(text, result[i - 1])
  }

  claim result.size == count(text) + 1 and every n, at in result { at == edge(text, n) }

  var found: List<Size> = [0], at: Size = 0
  while at < text.size {
    invariant found.size > 0 and at == found[found.size - 1]
    invariant found.size + count_from(text, at) == count(text) + 1

    at = end_of(text, at)
    found.push(at)
  }

  found
}

// Returns a pair for each group, which is the text of that group and the next. The last group has
// no neighbor, and is its own pair. Only a text's first group can start with a mark, so a pair can
// be split in just one way.
pub fn pairs(text: Str) -> List<Str> {
  claim result.size == count(text) and every n, both in result { both == pair(text, n) }

  edges = boundaries(text)
  last = edges.size - 1
  List.filled_by(last, i => text[edges[i]..edges[min(i + 2, last)]])
}

proof fn char_is_decoded(text: Str, at: Size) {
  claim if text.bytes.decode_char(at) is some((c, _)) {
    char_at(text, at) == c
  } else {
    char_at(text, at) is none
  }

  prove if text.bytes.decode_char(at) is some((c, _)) { Int(c) == utf8_point(text, at) }
}

proof fn groups_left(text: [u8], n: Int) {
  require n >= 0

  claim count_from(text, edge(text, n)) == max(count(text) - n, 0)

  if n > 0 { groups_left(text, n - 1) }
}

pub proof fn group_is_there(text: [u8], n: Int) {
  require n >= 0

  claim (group(text, n).size > 0) == (n < count(text))

  groups_left(text, n)
}

// A run of whole groups has the same boundaries when it's cut out of its text.
proof fn boundary_is_local(text: [u8], from: Int, to: Int, at: Int) {
  require 0 <= from < at <= to <= text.size, is_boundary(text, to)

  claim is_boundary(text[from..to], at - from) == is_boundary(text, at)
}

// A pair can be split in just one way.
pub proof fn pair_starts_with_its_group(text: [u8], n: Int) {
  require 0 <= n < count(text)

  claim first_group(pair(text, n)) == group(text, n)

  groups_left(text, n)
  spec from = edge(text, n)
  spec middle = edge(text, n + 1)
  spec to = edge(text, n + 2)
  spec end = boundary_after(text[from..to], 0)
  boundary_is_local(text, from, to, middle)
  boundary_is_local(text, from, to, from + end)
}
