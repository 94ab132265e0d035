// Turns a file of the site into the text that a reader sees, which is what's searched.
import html
import unicode
import extra/mime
import html/appearance
import ./segment { Page }

pub table Format | content_type: Str {
  html           | "text/html"
  plain          | "text/plain"
}

// A file isn't UTF-8, and either names no other encoding or isn't valid in the one that it names.
pub data UnknownEncoding {}

// Returns none if a file of this name isn't a page.
pub fn format_of(name: Str) -> Format? {
  (_, extension) = name.cut_last('.')
  match (try extension).lower_ascii() {
    "html" | "htm" => :html
    "txt" => :plain
    else => none
  }
}

pub fn page(contents: [u8], format: Format) -> Page {
  source = decode(contents, format)
  match format {
    :html => html_page(source)
    :plain => Page { title: "", text: tidy(source) }
  }
}

// Valid UTF-8 wins over a page's own label, which often stays TIS-620 after it has been converted.
fn decode(contents: [u8], format: Format) -> Text {
  if contents.utf8() is some(text) { return text }
  mime.decode_web_page_strict(contents, format.content_type) catch _ { fail UnknownEncoding {} }
}

fn html_page(source: Str) -> Page {
  var title = "", text = "", is_in_title = false, hidden_depth = 0
  for token in html.tokenizer(source) {
    match token {
      :start(tag) => {
        is_in_title = tag.name == "title" and not tag.foreign and title.is_empty()
        if has_contents(tag) and is_hidden(tag.name) { hidden_depth += 1 }
        if hidden_depth == 0 and separates_words(tag.name) { text.push(' ') }
      }
      :end(name) => {
        is_in_title = false
        if hidden_depth == 0 and separates_words(name) { text.push(' ') }
        if hidden_depth > 0 and is_hidden(name) { hidden_depth -= 1 }
      }
      :text(run) if hidden_depth == 0 => {
        text.add(run)
        if is_in_title { title.add(run) }
      }
      :text(_) | :comment(_) => {}
    }
  }

  Page { title: tidy(title), text: tidy(text) }
}

// HTML ignores the slash of <script/>, but SVG doesn't.
fn has_contents(tag: html.Tag) -> Bool { not (tag.foreign and tag.is_self_closing) }

// Whether a browser leaves out what's inside this element.
fn is_hidden(element: Str) -> Bool {
  element is "script" | "style" | "template" | "iframe" | "noembed" | "noframes"
}

fn separates_words(element: Str) -> Bool {
  element == "title" or appearance.separates_words(element)
}

// Makes each run of spaces and control characters one space, and drops those at either end. It also
// drops invisible characters, such as the zero-width spaces that mark where Thai lines may break.
pub fn tidy(source: Str) -> Text {
  var text = "", is_space_due = false
  for c in source.chars {
    match treatment(c) {
      :keep => {
        if is_space_due { text.push(' ') }
        is_space_due = false
        text.push_char(c)
      }
      :space => is_space_due = not text.is_empty()
      :drop => {}
    }
  }

  text
}

type Treatment = keep | space | drop

fn treatment(c: Char) -> Treatment {
  if c is '\u{0e00}'..='\u{0e7f}' | '!'..='~' { return :keep }
  if unicode.is_default_ignorable(c) { return :drop }
  if c.is_space() or c.is_unsafe_to_print() { :space } else { :keep }
}
