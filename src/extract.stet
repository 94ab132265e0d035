// Turns a file of the site into the text that a reader sees, which is what's searched.
import html
import unicode
import extra/mime
import html/appearance
import html/editing
import ./segment { Page }

pub table Format | content_type: Str {
  html           | "text/html"
  plain          | "text/plain"
}

// A file isn't UTF-8, and either names no other encoding or isn't valid in the one that it names.
pub data UnknownEncoding {}

// Returns none if a file of this name isn't a page.
pub fn format_of(name: Str) -> Format? {
  (_, extension) = name.cut_last('.')
  match (try extension).lower_ascii() {
    "html" | "htm" => :html
    "txt" => :plain
    else => none
  }
}

pub fn page(contents: [u8], format: Format) -> Page {
  source = decode(contents, format)
  match format {
    :html => html_page(source)
    :plain => Page { title: "", text: tidy(source) }
  }
}

// Valid UTF-8 wins over a page's own label, which often stays TIS-620 after it has been converted.
fn decode(contents: [u8], format: Format) -> Text {
  if contents.utf8() is some(text) { return text }
  decode_as_labeled(contents, format) catch _ { fail UnknownEncoding {} }
}

fn decode_as_labeled(contents: [u8], format: Format) -> Text {
  mime.decode_web_page_strict(contents, format.content_type) catch mime.DecodeError.no_charset {
    if format is :plain { fail UnknownEncoding {} }

    // A browser heeds a <meta> in the body too, but the library looks only before it.
    mime.decode_web_page_strict(concat([meta_tags(contents), contents]), format.content_type)
  }
}

fn meta_tags(contents: [u8]) -> Text {
  source = contents.utf8_lossy()
  tags = editing.spans_of(source).filter(span => span.is_start_tag("meta"))
  tags.map(span => source[span.lo..span.hi]).join("")
}

fn html_page(source: Str) -> Page {
  var title = "", text = "", is_in_title = false, hiding = Hiding {}
  for token in html.tokenizer(source) {
    match token {
      :start(tag) => {
        is_in_title = tag.name == "title" and not tag.foreign and title.is_empty()
        hiding.start(tag)
        if hiding.is_shown() and separates_words(tag.name) { text.push(' ') }
      }
      :end(name) => {
        is_in_title = false
        hiding.end(name)
        if hiding.is_shown() and separates_words(name) { text.push(' ') }
      }
      :text(run) if hiding.is_shown() => {
        text.add(run)
        if is_in_title { title.add(run) }
      }
      :text(_) | :comment(_) => {}
    }
  }

  Page { title: tidy(title), text: tidy(text) }
}

// The open elements whose contents a browser leaves out. Templates nest, and the others don't.
type Hiding { templates: Size = 0, element: Text? = none }

fn Hiding.is_shown(self) -> Bool { @templates == 0 and @element is none }

// In HTML, the next tag after <script> or the like is its end tag. In SVG or MathML there may be
// others, and the element also ends where the drawing does, as it does at an HTML tag.
fn Hiding.start(edit self, tag: html.Tag) {
  if not tag.foreign { @element = none }
  if not has_contents(tag) { return }
  if tag.name == "template" { @templates += 1 }
  if @element is none and is_hidden(tag.name) { @element = tag.name }
}

fn Hiding.end(edit self, name: Str) {
  if name == "template" and @templates > 0 {
    @templates -= 1
    @element = none
  }

  if @element == name or name is "svg" | "math" | "p" | "br" { @element = none }
}

// HTML ignores the slash of <script/>, but SVG doesn't.
fn has_contents(tag: html.Tag) -> Bool { not (tag.foreign and tag.is_self_closing) }

// Whether a browser leaves out what's inside this element, which isn't a template.
fn is_hidden(element: Str) -> Bool {
  element is "script" | "style" | "iframe" | "noembed" | "noframes"
}

fn separates_words(element: Str) -> Bool {
  element == "title" or appearance.separates_words(element)
}

// Makes each run of spaces and control characters one space, and drops those at either end. It also
// drops invisible characters, such as the zero-width spaces that mark where Thai lines may break.
pub fn tidy(source: Str) -> Text {
  var text = "", is_space_due = false
  for c in source.chars {
    match treatment(c) {
      :keep => {
        if is_space_due { text.push(' ') }
        is_space_due = false
        text.push_char(c)
      }
      :space => is_space_due = not text.is_empty()
      :drop => {}
    }
  }

  text
}

type Treatment = keep | space | drop

fn treatment(c: Char) -> Treatment {
  if c is '\u{0e00}'..='\u{0e7f}' | '!'..='~' { return :keep }
  if unicode.is_default_ignorable(c) { return :drop }
  if c.is_space() or c.is_unsafe_to_print() { :space } else { :keep }
}
