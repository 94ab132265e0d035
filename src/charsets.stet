// Reads an HTML page that isn't UTF-8, in the charset that it names. A browser heeds a <meta>
// anywhere, but the library looks only before the body, so the tag is found here.
import html
import extra/mime
import ./elements

// The byte order marks, and how an XML declaration starts in UTF-16.
const signatures: List<List<u8>> = [
  [0xef, 0xbb, 0xbf],
  [0xfe, 0xff],
  [0xff, 0xfe],
  [0, '<', 0, '?'],
  ['<', 0, '?', 0],
]

const name_edges = ascii_set(" \t\n=\"';/")

// A signature decides, or else the first <meta> that names a known charset, or else an XML
// declaration. Fails if there's none of those, or if the page isn't valid in that charset.
pub fn decode_html(contents: [u8]) -> Text {
  if signatures.any(signature => contents.starts_with(signature)) { return decode(contents) }
  if first_label(contents) is some(label) { return decode(contents, label) }

  // The library may yet find a tag that an open <title> has swallowed, as a browser would.
  decode(contents) catch _ {
    // Or it may have stopped at charset=unknown. With <body> in front, it sees no tag.
    decode(contents, "{declaration(contents)}<body>")
  }
}

// `label` is markup that the library is shown ahead of the page. It isn't part of the result.
fn decode(contents: [u8], label: Str = "") -> Text {
  mime.decode_web_page_strict(concat([label, contents]), "text/html").trim_prefix(label)
}

// Ends the search for a label.
data Found { label: Text }

fn first_label(contents: [u8]) -> Text? {
  elements.each_token(Text.from_latin1(contents), (token, _) => {
    if token is :start(tag) and label_of(tag) is some(label) { fail Found { label } }
  }) catch found {
    return found.label
  }

  none
}

// If a tag names a known charset, returns a <meta> that says only that.
fn label_of(tag: html.Tag) -> Text? {
  if tag.name != "meta" { return none }
  attributes = tag.attributes
    .filter(((name, _)) => name is "charset" | "http-equiv" | "content")
    .map(((name, value)) => " {name}={quoted(value)}")
  label = "<meta{attributes.join("")}>"
  if names_known_charset(label) { label } else { none }
}

fn names_known_charset(label: Str) -> Bool {
  lower = label.lower_ascii()
  (_, some(named)) = lower.cut_text("charset") else return false

  // The library takes the likes of x-unknown and 8bit, which come from mail, to mean UTF-8.
  name = named.trim_chars(name_edges).split_in(name_edges)[0]
  if name.contains("unknown") or name == "8bit" { return false }

  // Any other failure means that it knows the charset, which lacks this byte.
  _ = decode([0xff], label) catch e { return e is not mime.DecodeError(:no_charset) }
  true
}

// A label has to read the same in any charset, so what isn't plain ASCII becomes a letter.
// Punctuation wouldn't do, since it could cut a wrong name down to a known one.
fn quoted(value: Str) -> Text {
  var text = ""
  for c in value.replace("\"", "'").chars {
    text.push_char(if c is ' '..='~' | '\t'..='\r' { c } else { 'x' })
  }

  "\"{text}\""
}

// Returns the XML declaration that the page starts with, or else "".
fn declaration(contents: [u8]) -> Text {
  start = contents.trim_start().cut('>').0
  if start.starts_with("<?xml") and start.is_ascii() { "{Text.from_latin1(start)}>" } else { "" }
}
