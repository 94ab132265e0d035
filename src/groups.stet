// Splits text into groups. A group is a character with the vowel and tone marks that are attached
// to it, so น้ำแข็ง has the four groups น้ำ, แ, ข็ and ง.
import unicode

// Whether a character belongs to the group before it.
fn is_attached(c: Char) -> Bool {
  match c {
    '\u{0e31}' | '\u{0e34}'..='\u{0e3a}' => true  // the vowels above and below a letter
    '\u{0e47}'..='\u{0e4e}' => true  // the tone marks, and the other signs above a letter
    '\u{0e33}' => true  // sara am, whose circle is above the letter before it
    '\u{0e00}'..='\u{0e7f}' | ' '..='~' => false
    else => unicode.category(c) is :nonspacing_mark | :spacing_mark | :enclosing_mark
  }
}

// Whether a group starts or ends at this byte offset.
spec fn is_boundary(text: Str, at: Int) -> Bool {
  at == 0 or at == text.size or (text.bytes.decode_char(at) is some((c, _)) and not is_attached(c))
}

// Returns the byte offset at which the group that starts at `start` ends.
pub fn end_of(text: Str, start: Size) -> Size {
  require start < text.size

  claim start < result <= text.size and is_boundary(text, result)
  claim every at in start + 1..result { not is_boundary(text, at) }

  for at in start + 1..text.size {
    if text.bytes.decode_char(at) is some((c, _)) and not is_attached(c) { return at }
  }

  text.size
}

// Returns the byte offset of each group, and then the size of the text.
pub fn boundaries(text: Str) -> List<Size> {
  claim result.size > 0 and result[0] == 0 and result[result.size - 1] == text.size
  claim every i in 1..result.size {
    result[i - 1] < text.size and result[i] == end_of(text, result[i - 1])
  }

  var found: List<Size> = [0], at: Size = 0
  while at < text.size {
    at = end_of(text, at)
    found.push(at)
  }

  found
}

// Returns a pair for each group, which is the text of that group and the next. The last group has
// no neighbor, and is its own pair. Only a text's first group can start with a mark, so a pair can
// be split in just one way.
pub fn pairs(text: Str) -> List<Str> {
  edges = boundaries(text)
  last = edges.size - 1
  List.filled_by(last, i => text[edges[i]..edges[min(i + 2, last)]])
}
