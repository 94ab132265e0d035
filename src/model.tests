// The plain scan that searches are compared with. It's written from SPEC.md and the steps in
// NOTES.md, and calls nothing of the program's.

const marks = "\u{e31}\u{e33}\u{e34}\u{e35}\u{e36}\u{e37}\u{e38}\u{e39}\u{e3a}"
  + "\u{e47}\u{e48}\u{e49}\u{e4a}\u{e4b}\u{e4c}\u{e4d}\u{e4e}"

pub fn split(text: Str) -> List<Text> {
  var found = List<Text>()
  for c in text.chars {
    if found.is_empty() or not marks.contains("{c}") { found.push("") }
    found[found.size - 1].push_char(c)
  }

  found
}

// Returns the number of the group at which each match starts.
pub fn scan(text: Str, phrase: Str) -> List<Int> {
  page = split(text)
  wanted = split(phrase)
  var found = List<Int>()
  for at in 0..=page.size - wanted.size {
    if page[at..at + wanted.size] == wanted { found.push(at) }
  }

  found
}

// Takes the steps of a loose search one after another, on tidy text.
pub fn rewrite(original: Str) -> Text {
  var folded = original.lower_ascii()
  for value, digit in "๐๑๒๓๔๕๖๗๘๙".char_list() { folded = folded.replace("{digit}", "{value}") }

  var joined = ""
  for word in folded.split(' ') {
    if joined.char_list().last() is some(before) and word.char_list().first() is some(after) {
      is_between = ["0123456789", "abcdefghijklmnopqrstuvwxyz"].any(
        kind => kind.contains("{before}") and kind.contains("{after}")
      )
      if is_between or marks.contains("{after}") { joined.push(' ') }
    }

    joined.add(word)
  }

  var spelled = ""
  for i, part in joined.replace("เเ", "แ").split_text("\u{e4d}").list() {
    next = part.chars.first_where(c => c is not '\u{e48}'..='\u{e4b}')
    if i == 0 {
      spelled.add(part)
    } else if next == 'า' and part.cut_text("า") is (before, some(after)) {
      spelled.add("{before}\u{e33}{after}")
    } else {
      spelled.add("\u{e4d}{part}")
    }
  }

  split(spelled)
    .map(group => {
      letter = group.chars.filter(c => not marks.contains("{c}"))
      attached = marks.chars.filter(c => group.contains("{c}"))
      (letter + attached).map(c => "{c}").join("")
    })
    .join("")
}

// There are so few of these that generated phrases often match, or differ only by a mark.
pub table Letter | text: Str {
  ko             | "ก"
  no             | "น"
  sara_aa        | "า"
  sara_i         | "\u{e34}"
  mai_ek         | "\u{e48}"
  latin          | "a"
}

pub fn spell(letters: [Letter]) -> Text { letters.map(letter => letter.text).join("") }

// One of each kind of character that a loose search treats in its own way.
pub table Key | text: Str {
  space       | " "
  no          | "น"
  sara_e      | "เ"
  sara_ae     | "แ"
  sara_aa     | "า"
  sara_am     | "\u{e33}"
  nikhahit    | "\u{e4d}"
  mai_ek      | "\u{e48}"
  sara_i      | "\u{e34}"
  small       | "a"
  capital     | "A"
  digit       | "2"
  thai_digit  | "๒"
}

// Returns the text as the program would tidy it.
pub fn type_out(keys: [Key]) -> Text { keys.map(key => key.text).join("").words().list().join(" ") }
