// Tidies a page's text and a phrase in the same way, so that they can be compared.
import unicode

// Makes each run of spaces and control characters one space, and drops those at either end. It also
// drops invisible characters, such as the zero-width spaces that mark where Thai lines may break.
pub fn tidy(source: Str) -> Text {
  var text = "", is_space_due = false
  for c in source.chars {
    match treatment(c) {
      :keep => {
        if is_space_due { text.push(' ') }
        is_space_due = false
        text.push_char(c)
      }
      :space => is_space_due = not text.is_empty()
      :drop => {}
    }
  }

  text
}

type Treatment = keep | space | drop

fn treatment(c: Char) -> Treatment {
  if c is '\u{0e00}'..='\u{0e7f}' | '!'..='~' { return :keep }
  if unicode.is_default_ignorable(c) { return :drop }
  if c.is_space() or c.is_unsafe_to_print() { :space } else { :keep }
}
