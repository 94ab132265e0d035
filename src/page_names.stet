// How a page's name is spelled on a terminal. A file's name may have any bytes, and one that's in
// TIS-620 isn't UTF-8. The webmaster withdraws a page by what was printed, so nothing may be lost.
import codec
import system

// Writes each backslash, and each byte that isn't safe to print, as \xHH.
pub fn printed(name: Str) -> Text {
  var text = ""
  for c in name.chars {
    if c == '\\' or c.is_unsafe_to_print() {
      for byte in system.raw_name_bytes("{c}") { text.add("\\x{byte.hex(2)}") }
    } else {
      text.push_char(c)
    }
  }

  text
}

// Reverses `printed`. What isn't an escape stands for itself, so a shell may complete a name too.
pub fn from_typed(typed: Str) -> Text {
  spelled = system.raw_name_bytes(typed)
  var name = List<u8>(), rest = spelled[..]
  while not rest.is_empty() {
    if escaped_byte(rest) is some(byte) {
      name.push(byte)
      rest = rest[4..]
    } else {
      name.push(rest[0])
      rest = rest[1..]
    }
  }

  system.decode_file_name(name)
}

// Returns HH if the text starts with \xHH.
fn escaped_byte(text: [u8]) -> u8? {
  digits = try (try text.strip_prefix(`\x`)).slice(0, 2)
  (try codec.from_hex(digits)).first()
}
