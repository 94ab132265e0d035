// Follows which elements of a page are open, by the HTML standard's rules for badly nested tags.
// That decides what's hidden, and where a drawing (SVG or MathML) ends. In a drawing, what's inside
// a script is markup, so to miss its end is to misread all the scripts after it.
//
// A <noscript> is the exception. A browser that runs scripts skips to its end tag, so the tags
// inside it have to leave the same elements open. tokens.stet finds that end, and says when it's
// reached.
import html

type Language = html | svg | math

// An end tag is ignored if too firm an element is open inside the one that it names. In the
// standard's terms, those from `wrapper` on are special, and the last three each limit a scope.
type Firmness = soft | wrapper | block | list | cell | whole_table

table Kind    | firmness: Firmness | stopped_by: Firmness? | ends_paragraph: Bool {
  phrase      | :soft              | :wrapper              | false
  formatting  | :soft              | :cell                 | false
  paragraph   | :wrapper           | :wrapper              | true
  wrapper     | :wrapper           | :cell                 | true
  block       | :block             | :cell                 | true
  item        | :block             | :list                 | true
  control     | :block             | :cell                 | false
  rows        | :block             | :whole_table          | false
  list        | :list              | :cell                 | true
  embedded    | :cell              | :cell                 | false
  cell        | :cell              | :whole_table          | false
  whole_table | :whole_table       | :whole_table          | true
  template    | :whole_table       | none                  | false
}

fn kind_of(name: Str) -> Kind {
  match name {
    "a" | "b" | "big" | "code" | "em" | "font" | "i" | "nobr" | "s" | "small" | "strike" | "strong"
      | "tt" | "u" => :formatting
    "p" => :paragraph
    "address" | "div" => :wrapper
    "article" | "aside" | "blockquote" | "center" | "dd" | "details" | "dialog" | "dir" | "dl"
      | "dt" | "fieldset" | "figcaption" | "figure" | "footer" | "form" | "h1" | "header" | "hgroup"
      | "hr" | "listing" | "main" | "menu" | "nav" | "pre" | "search" | "section" | "summary"
      | "xmp" => :block
    "li" => :item
    "button" | "noscript" | "select" => :control
    "colgroup" | "tbody" | "tr" => :rows
    "ol" | "ul" => :list
    "applet" | "marquee" | "object" => :embedded
    "caption" | "td" | "th" => :cell
    "table" => :whole_table
    "template" => :template
    else => :phrase
  }
}

// Headings all go by one name, and so do a table's groups of rows.
fn common_name(name: Str) -> Str {
  match name {
    "h2" | "h3" | "h4" | "h5" | "h6" => "h1"
    "tfoot" | "thead" => "tbody"
    else => name
  }
}

// Whether a browser leaves out what's inside this element.
fn hides(name: Str) -> Bool {
  name is "script" | "style" | "template" | "iframe" | "noembed" | "noframes"
}

// Whether this element of a drawing has HTML inside it.
fn holds_html(tag: html.Tag, language: Language) -> Bool {
  if language is :svg { return tag.name is "foreignobject" | "desc" | "title" }
  if tag.name != "annotation-xml" { return tag.name is "mi" | "mo" | "mn" | "ms" | "mtext" }
  (tag.get("encoding") else "").lower_ascii() is "text/html" | "application/xhtml+xml"
}

// A depth is a place in the stack of open elements, and 0 is the page itself. Each element keeps
// those that a tag asks for, so that none has to search a stack that may be very deep.
type Element {
  name: Text = "",
  kind: Kind = :phrase,
  language: Language = :html,
  holds_html: Bool = true,
  is_hidden: Bool = false,
  namesake: Size = 0,         // the next one out that has this name
  nearest_html: Size = 0,     // the innermost that isn't part of a drawing
  walls: [Size; 6] = [0; 6],  // for each Firmness, the innermost that's at least as firm
}

// Whether a start tag that's straight inside this element is read by HTML's rules.
fn Element.reads_as_html(self, name: Str) -> Bool {
  if @language is :math and name is "mglyph" | "malignmark" { return false }
  @holds_html or (@name == "annotation-xml" and name == "svg")
}

pub type OpenElements {
  stack: List<Element> = [Element {}],
  html_depths: Map<Text, Size> = Map(),  // of the innermost HTML element of each name
  drawing_depths: Map<Text, Size> = Map(),  // and the same for the elements of drawings
  to_reopen: List<Text> = [],  // formatting, such as <b>, that was closed before its own end tag
  // No tag may close this many of the outermost: the page itself, or all as far as a <noscript>.
  pinned: Size = 1,
}

pub fn OpenElements.new() -> OpenElements { OpenElements {} }

// Opens or closes what the token does, and marks a start tag that's in a drawing as foreign.
pub fn OpenElements.follow(edit self, edit token: html.Token) {
  if edit token is :start(tag) { tag.foreign = @start(tag) }
  if token is :end(name) { @end(name) }
}

// Keeps the <noscript> that has just started open, along with all that's around it.
pub fn OpenElements.enter_noscript(edit self) { @pinned = @stack.size }

// Closes whatever was left open inside the <noscript>, for good. Its own end tag comes next.
pub fn OpenElements.leave_noscript(edit self) {
  @close_from(@pinned)
  @to_reopen.clear()
  @pinned = 1
}

fn OpenElements.current(self) -> read Element { @stack[@stack.size - 1] }

pub fn OpenElements.is_shown(self) -> Bool { not @current().is_hidden }

pub fn OpenElements.is_in_drawing(self) -> Bool { @current().language is not :html }

// A template stands for a table, unless it has something other than rows or cells open.
fn OpenElements.is_in_table(self) -> Bool {
  depth = @current().walls[Int(Firmness.whole_table)]
  if @stack[depth].kind is not :template { return depth > 0 }
  @stack.get(depth + 1)?.kind is none | some(:rows | :cell)
}

// Returns whether the tag is part of a drawing that was already open.
fn OpenElements.start(edit self, tag: html.Tag) -> Bool {
  if not @current().reads_as_html(tag.name) {
    if not html.is_breakout_tag(tag) {
      @start_in_drawing(tag, @current().language)
      return true
    }

    @leave_drawing()
  }

  @start_html(tag)
  false
}

fn OpenElements.start_in_drawing(edit self, tag: html.Tag, language: Language) {
  // HTML ignores the slash of <script/>, but a drawing doesn't.
  if tag.is_self_closing { return }
  has_html = holds_html(tag, language)
  @push(tag.name, if has_html { :embedded } else { :phrase }, language, has_html)
}

fn OpenElements.start_html(edit self, tag: html.Tag) {
  name = common_name(tag.name)
  kind = kind_of(name)
  if kind is :cell | :rows {
    if @is_in_table() { @start_in_table(name) }
    return
  }

  match name {
    "a" | "button" => @end_html(name)
    "li" => @close(name, :block)
    "dd" | "dt" => for sibling in ["dd", "dt"] { @close(sibling, :block) }
    "table" => @close(name, :cell)
    else => {}
  }

  if kind.ends_paragraph { @close("p", :wrapper) }
  if name == "h1" and @current().name == name { _ = @pop() }
  while @to_reopen.pop() is some(formatting) { @push(formatting, :formatting) }
  match name {
    "svg" => @start_in_drawing(tag, :svg)
    "math" => @start_in_drawing(tag, :math)
    "html" | "head" | "body" | "form" => {}  // Their end tags leave what's inside them open.
    else => if not html.is_void(name) { @push(name, kind) }
  }
}

// A cell or a row ends the one before it, and implies the row or the group that it has to be in.
fn OpenElements.start_in_table(edit self, name: Str) {
  parent = match name {
    "td" | "th" => "tr"
    "tr" => "tbody"
    else => "table"
  }

  if @find(parent, :whole_table) is some(depth) {
    @close_from(depth + 1)
  } else if parent != "table" {
    @start_in_table(parent)
  }

  @push(name, kind_of(name))
}

fn OpenElements.end(edit self, name: Str) {
  // Nearly every end tag is the one that's due.
  if name == @current().name and @to_reopen.is_empty() {
    _ = @pop()
    return
  }

  if name is "p" | "br" { @leave_drawing() }
  if @is_in_drawing()
      and @drawing_depths.get(name) is some(depth)
      and depth > @current().nearest_html {
    @close_from(depth)
  } else {
    @end_html(common_name(name))
  }
}

fn OpenElements.end_html(edit self, name: Str) {
  kind = kind_of(name)
  if kind is not :formatting {
    @close(name, kind.stopped_by)
  } else if @to_reopen.find_where(other => other == name) is some(at) {
    _ = @to_reopen.remove(at)
  } else if @find(name, kind.stopped_by) is some(depth) {
    // A block that's inside it stays open, so it may stay in the stack, where nothing can name it.
    // But a pinned one keeps its name, since the end tag that really closes it is yet to come.
    if depth >= @pinned {
      @html_depths[name] = @stack[depth].namesake
      @stack[depth].name = ""
      @stack[depth].kind = :phrase
    }

    @close_from(max(depth, @current().walls[Int(Firmness.wrapper)] + 1))
  }
}

fn OpenElements.leave_drawing(edit self) {
  while not @current().holds_html { _ = @pop() }
}

// Returns the depth of the innermost HTML element of this name, if a tag can reach it.
fn OpenElements.find(self, name: Str, stopped_by: Firmness?) -> Size? {
  depth = try @html_depths.get(name)
  if depth == 0 or (stopped_by is some(wall) and @current().walls[Int(wall)] > depth) {
    return none
  }

  depth
}

fn OpenElements.close(edit self, name: Str, stopped_by: Firmness?) {
  if @find(name, stopped_by) is some(depth) { @close_from(depth) }
}

// Closes the element at this depth and all that's inside it, but for those that are pinned. So in a
// <noscript>, the end tag of an element around it closes just what has started in the <noscript>.
fn OpenElements.close_from(edit self, depth: Int) {
  while @stack.size > max(depth, @pinned) {
    element = @pop()

    // Formatting doesn't outlast its cell, and the standard reopens at most three alike.
    if element.language is :html and element.kind is :cell | :embedded | :template {
      @to_reopen.clear()
    }

    if element.kind is :formatting and @to_reopen.count(name => name == element.name) < 3 {
      @to_reopen.push(element.name)
    }
  }
}

fn OpenElements.push(
  edit self,
  name: Str,
  kind: Kind,
  language: Language = :html,
  has_html: Bool = true,
) {
  depth = @stack.size
  var walls = @current().walls
  for level in 0..=Int(kind.firmness) { walls[level] = depth }
  is_hidden = @current().is_hidden or hides(name)
  nearest_html = if language is :html { depth } else { @current().nearest_html }
  edit depths = if language is :html { @html_depths } else { @drawing_depths }
  namesake = replace(edit depths.get_or_insert(name, 0), depth)
  @stack.push(Element {
    name,
    kind,
    language,
    holds_html: has_html,
    is_hidden,
    namesake,
    nearest_html,
    walls,
  })
}

fn OpenElements.pop(edit self) -> Element {
  element = @stack.pop() else panic("the page itself is never closed")
  edit depths = if element.language is :html { @html_depths } else { @drawing_depths }
  depths[element.name] = element.namesake
  element
}
