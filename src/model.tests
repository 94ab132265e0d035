// The plain scan that searches are compared with. It's written from SPEC.md, and calls nothing of
// the program's.

const marks = "\u{e31}\u{e33}\u{e34}\u{e35}\u{e36}\u{e37}\u{e38}\u{e39}\u{e3a}"
  + "\u{e47}\u{e48}\u{e49}\u{e4a}\u{e4b}\u{e4c}\u{e4d}\u{e4e}"

pub fn split(text: Str) -> List<Text> {
  var found = List<Text>()
  for c in text.chars {
    if found.is_empty() or not marks.contains("{c}") { found.push("") }
    found[found.size - 1].push_char(c)
  }

  found
}

// Returns the number of the group at which each match starts.
pub fn scan(text: Str, phrase: Str) -> List<Int> {
  page = split(text)
  wanted = split(phrase)
  var found = List<Int>()
  for at in 0..=page.size - wanted.size {
    if page[at..at + wanted.size] == wanted { found.push(at) }
  }

  found
}

// There are so few of these that generated phrases often match, or differ only by a mark.
pub table Letter | text: Str {
  ko             | "ก"
  no             | "น"
  sara_aa        | "า"
  sara_i         | "\u{e34}"
  mai_ek         | "\u{e48}"
  latin          | "a"
}

pub fn spell(letters: [Letter]) -> Text { letters.map(letter => letter.text).join("") }
