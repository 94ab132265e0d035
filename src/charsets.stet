// Chooses a file's encoding, and decodes it. An encoding is never guessed.
import html
import extra/mime
import ./formats { Format }
import ./tokens

// The byte order marks, and how an XML declaration starts in UTF-16.
const signatures: List<List<u8>> = [
  [0xef, 0xbb, 0xbf],
  [0xfe, 0xff],
  [0xff, 0xfe],
  [0, '<', 0, '?'],
  ['<', 0, '?', 0],
]

const name_edges = ascii_set(" \t\n=\"';/")

// The first of these steps that applies decides. Returns none if the file names no encoding, or
// isn't valid in the one that it names.
pub fn decode(contents: [u8], format: Format) -> Text? {
  if looks_like_thai_utf16(contents) { return none }

  // Valid UTF-8 wins over a page's own label, which often stays TIS-620 after it has been
  // converted.
  if contents.utf8() is some(text) { return text }

  // A plain file can only name its encoding by a byte order mark.
  if format is :plain {
    return mime.decode_web_page_strict(contents, "text/plain") catch _ { return none }
  }

  if signatures.any(signature => contents.starts_with(signature)) { return html_source(contents) }

  // A browser heeds a <meta> anywhere, but the library looks only before the body.
  if first_label(contents) is some(label) { return html_source(contents, label) }

  // The library may yet find a tag that an open <title> has swallowed, as a browser would, or else
  // an XML declaration.
  if html_source(contents) is some(source) { return source }

  // Or it may have stopped at charset=unknown. With <body> in front, it sees only the declaration.
  html_source(contents, "{declaration(contents)}<body>")
}

// In UTF-16, a Thai character is 0x0E and another byte below 0x80, which would pass for UTF-8.
fn looks_like_thai_utf16(contents: [u8]) -> Bool { contents.is_ascii() and contents.has(0x0e) }

// Has the library read a page, with the markup `label` ahead of it. That isn't part of the result.
fn html_source(contents: [u8], label: Str = "") -> Text? {
  labeled = concat([label, contents])
  source = mime.decode_web_page_strict(labeled, "text/html") catch _ { return none }
  copy source.trim_prefix(label)
}

// Ends the search for a label.
data Found { label: Text }

fn first_label(contents: [u8]) -> Text? {
  tokens.each_token(Text.from_latin1(contents), (token, _) => {
    if token is :start(tag) and label_of(tag) is some(label) { fail Found { label } }
  }) catch found {
    return found.label
  }

  none
}

// If a tag names a known charset, returns a <meta> that says only that.
fn label_of(tag: html.Tag) -> Text? {
  if tag.name != "meta" { return none }
  attributes = tag.attributes
    .filter(((name, _)) => name is "charset" | "http-equiv" | "content")
    .map(((name, value)) => " {name}={quoted(value)}")
  label = "<meta{attributes.join("")}>"
  if names_known_charset(label) { label } else { none }
}

fn names_known_charset(label: Str) -> Bool {
  lower = label.lower_ascii()
  (_, some(named)) = lower.cut_text("charset") else return false

  // The library takes the likes of x-unknown and 8bit, which come from mail, to mean UTF-8.
  name = named.trim_chars(name_edges).split_in(name_edges)[0]
  if name.contains("unknown") or name == "8bit" { return false }

  // Any other failure means that it knows the charset, which lacks this byte.
  _ = mime.decode_web_page_strict(concat([label, [0xff]]), "text/html") catch e {
    return e is not mime.DecodeError(:no_charset)
  }

  true
}

// A label has to read the same in any charset, so what isn't plain ASCII becomes a letter.
// Punctuation wouldn't do, since it could cut a wrong name down to a known one.
fn quoted(value: Str) -> Text {
  var text = ""
  for c in value.replace("\"", "'").chars {
    text.push_char(if c is ' '..='~' | '\t'..='\r' { c } else { 'x' })
  }

  "\"{text}\""
}

// Returns the XML declaration that the page starts with, or else "".
fn declaration(contents: [u8]) -> Text {
  start = contents.trim_start().cut('>').0
  if start.starts_with("<?xml") and start.is_ascii() { "{Text.from_latin1(start)}>" } else { "" }
}
