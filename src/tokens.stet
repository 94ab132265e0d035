// Splits a page into tokens as a browser does. The library's tokenizer doesn't know which elements
// are open, so it's given the page a stretch at a time. A stretch ends wherever the tokenizer would
// go wrong: at a drawing's tags, at a drawing's CDATA, and at a <noscript>.
import html
import html/scan
import ./elements { OpenElements }

// Passes on each token, and whether a browser shows what comes straight after it. To stop early,
// make `visit` fail.
pub fn each_token<E>(source: Str, visit: fn(html.Token, Bool) fails E) {
  var reader = Reader {}
  reader.read(source, visit)
}

type Reader {
  open: OpenElements = OpenElements(),
  is_in_noscript: Bool = false,
  can_noscript_end: Bool = true,  // If one has no end tag, nor has any after it.
}

fn Reader.read<E>(edit self, source: Str, visit: fn(html.Token, Bool) fails E) {
  var rest = source
  while not rest.is_empty() { rest = rest[@read_stretch(rest, visit)..] }
}

// Reads as much as one tokenizer can, and returns how many bytes that was.
fn Reader.read_stretch<E>(edit self, source: Str, visit: fn(html.Token, Bool) fails E) -> Size {
  var tokens = html.tokenizer(source)
  loop {
    next = source[tokens.position..]
    if @open.is_in_drawing() and next.starts_with(cdata_start) {
      return tokens.position + @read_cdata(next, visit)
    }

    var token = tokens.next() else @unfinished_tag(next) else return source.size
    @open.follow(edit token)
    visit(token, @open.is_shown())

    :start(tag) = token else continue
    if is_of_drawing(tag) { return tokens.position }
    if tag.name == "noscript" and @noscript_end(source, tokens.position) is some(end) {
      @read_noscript(source[tokens.position..end], visit)
      return end
    }
  }
}

// The tokenizer can miss a drawing's end, so a new one takes over after each tag that starts a
// drawing or is in one. It never knows that it's in one, or takes <script> there for HTML.
fn is_of_drawing(tag: html.Tag) -> Bool { tag.foreign or tag.name is "svg" | "math" }

const cdata_start = "<![CDATA["

// Passes on the CDATA section that `source` starts with as text, and returns its size.
fn Reader.read_cdata<E>(self, source: Str, visit: fn(html.Token, Bool) fails E) -> Size {
  (text, after) = source[cdata_start.size..].cut_text("]]>")
  visit(:text(text), @open.is_shown())
  source.size - (after else "").size
}

// Returns where the end tag is, of the <noscript> whose contents start at `from`. One that's inside
// another has none, since the first end tag is the outer one's.
fn Reader.noscript_end(edit self, source: Str, from: Size) -> Size? {
  if @is_in_noscript or not @can_noscript_end { return none }
  end = scan.raw_text_end(source, from, "noscript")
  @can_noscript_end = end < source.size
  if @can_noscript_end { end } else { none }
}

// The contents are read apart from the page, so whatever starts in them ends with them.
fn Reader.read_noscript<E>(edit self, contents: Str, visit: fn(html.Token, Bool) fails E) {
  @is_in_noscript = true
  @open.enter_noscript()
  @read(contents, visit)
  @open.leave_noscript()
  @is_in_noscript = false
}

// A start tag that lacks its > ends with its <noscript>, but is dropped at the end of the page.
fn Reader.unfinished_tag(self, source: Str) -> html.Token? {
  if not @is_in_noscript or scan.markup_at(source, 0) is not :start_tag { return none }
  html.tokens("{source}>").first()
}
