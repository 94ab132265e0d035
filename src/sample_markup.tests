// Makes badly nested pages for the tests. What a browser shows of each is worked out from the HTML
// standard.

pub const noindex = `<meta name="robots" content="noindex">`

pub type Unseen = script | style | iframe | noembed | noframes

// Parts of a page. Each has ก wherever a browser shows text, and ลับ wherever it doesn't.
pub type Part =
  | words
  | unseen(Unseen)
  | stray_end(Unseen)
  | template(List<Part>)
  | drawing(DrawingCode, DrawingEnd)
  | left_open(Enclosure, Drawing, DrawingCode, next: Unseen)
  | kept_open(FalseEnd, Drawing)
  | html_in_drawing(List<Part>)
  | noscript(Unclosed)

pub table Drawing | opening: Str            | closing: Str {
  svg             | "<svg><text>"           | "</svg>"
  math            | "<math><mrow>"          | "</math>"
  nested          | "<svg><svg></svg><g>"   | "</svg>"
  with_link       | "<svg><a></a><g>"       | "</svg>"
  with_title      | "<svg><title>ก</title>" | "</svg>"
  with_cdata      | "<svg><![CDATA[ก]]>"    | "</svg>"
}

pub table DrawingCode | source: Str {
  closed              | "<style>ลับ</style>ก"
  self_closed         | "<script/>ก"
  with_child          | "<style>ลับ<g>ลับ</g></script>ลับ</style>ก"
  unclosed            | "<style>ลับ"
  end_swallowed       | "<script>ลับ i<n ลับ</script>"
  in_group            | "<g><style>ลับ</g>ก"
  with_drawing        | "<style>ลับ<svg></svg>ลับ</style>ก"
  with_cdata          | "<script><![CDATA[ลับ > <p>ลับ]]></script>ก"
}

pub table DrawingEnd | source: Str {
  end_tag            | "</svg>"
  html_start_tag     | "<div></div>"
  html_end_tag       | "</p>"
}

// In a browser, `end` ends a drawing that's left open after `opening`. `rest` closes what remains.
pub table Enclosure | opening: Str            | end: Str    | rest: Str {
  block             | "<div>"                 | "</div>"    | ""
  link              | "<a>"                   | "</a>"      | ""
  inline            | "<SPAN>"                | "</span>"   | ""
  custom            | "<x-icon/>"             | "</x-icon>" | ""
  item              | "<ul><li>"              | "</li>"     | "</ul>"
  list              | "<ul><li>ก<li>"         | "</ul>"     | ""
  heading           | "<h1>"                  | "</h2>"     | ""
  cell              | "<table><tr><td>"       | "</td>"     | "</table>"
  implied_row       | "<table><td>ก<td>"      | "</tr>"     | "</table>"
  whole_table       | "<table><tr><td><div>"  | "</table>"  | ""
  outer_of_two      | "<div><div></div>"      | "</div>"    | ""
  around_void       | "<span><hr><input>"     | "</span>"   | ""
  around_paragraphs | "<span><p>ก<p>ก</p>"    | "</span>"   | ""
  around_items      | "<span><dt>ก<dd>ก</dd>" | "</span>"   | ""
  around_stray_cell | "<div><td>"             | "</div>"    | ""
  link_around_block | "<a><div>"              | "</a>"      | "</div>"
  reopened          | "<p><b></p>"            | "</b>"      | ""
  overlapping       | "<b><div></b>"          | "</div>"    | ""
  in_paragraph      | "<p><div></p>"          | "</div>"    | ""
}

// And here it doesn't, since it closes nothing.
pub table FalseEnd    | opening: Str         | end: Str  | rest: Str {
  never_opened        | ""                   | "</div>"  | ""
  closed              | "<a></a>"            | "</a>"    | ""
  closed_by_parent    | "<div><span></div>"  | "</span>" | ""
  closed_by_sibling   | "<ul><li><li></li>"  | "</li>"   | "</ul>"
  closed_by_cell      | "<table><td><b><td>" | "</b>"    | "</table>"
  closed_around_block | "<b><div></b>"       | "</b>"    | "</div>"
  void                | "<img>"              | "</img>"  | ""
  body                | "<body>"             | "</body>" | ""
  form                | "<form>"             | "</form>" | ""
  outside_block       | "<span><div>"        | "</span>" | "</div></span>"
  outside_list        | "<li><ul>"           | "</li>"   | "</ul></li>"
  outside_cell        | "<div><table><td>"   | "</div>"  | "</table></div>"
}

// What may be left open in a <noscript>.
pub table Unclosed | source: Str {
  nothing          | ""
  frame            | "<iframe>ลับ"
  slash_frame      | "<iframe/>ลับ"
  style            | "<style>ลับ</noscripts>ลับ"
  script           | "<script><!--<script>ลับ"
  noembed          | "<noembed>ลับ"
  noframes         | "<noframes>ลับ"
  template         | "<template>ลับ"
  comment          | "<!-- ลับ"
  instruction      | "<?ลับ"
  start_tag        | "<template ลับ"
  end_tag          | "</a ลับ"
  attribute        | "<img alt='ลับ>"
  title            | "<title>ก"
  textarea         | "<textarea>ก"
  xmp              | "<xmp>ก"
  plaintext        | "<plaintext>ก"
  formatting       | "<b><a>ก"
  cell             | "<table><td>ก"
  drawing          | "<object><svg><style>ลับ"
  cdata            | "<svg><![CDATA[ก"
  in_drawing       | "<svg><foreignObject>ก"
  another          | "<noscript>ก<iframe>"
}

// If this were read as part of a drawing, the tags inside it would end it early.
pub fn Unseen.source(self) -> Text { "<{@name}>ลับ<p></template>ลับ</{@name}>" }

pub fn source_of(parts: [Part]) -> Text {
  parts
    .map(part => match part {
      :words => "ก"
      :unseen(element) => element.source()
      :stray_end(element) => "</{element.name}>"
      :template(inside) => "<template>{source_of(inside).replace("ก", "ลับ")}</template>"
      :drawing(code, end) => "<svg><text>ก{code.source}{end.source}"
      :left_open(outer, drawing, code, next) =>
        "{outer.opening}{drawing.opening}{code.source}{outer.end}ก{next.source()}{outer.rest}"
      :kept_open(outer, drawing) => "{outer.opening}{drawing.opening}<style>ลับ{outer.end}ลับ</style>"
        + "<script/>ก{drawing.closing}{outer.rest}"
      :html_in_drawing(inside) =>
        "<svg><foreignObject><main>{source_of(inside)}</main></foreignObject><script/>ก</svg>"
      :noscript(inside) => "<noscript>ก{inside.source}</noscript>"
    })
    .join("")
}

pub const tag_names =
  "svg math foreignObject mi div span p a b h1 h2 li dd ul table tr td caption form".split(' ')
    .map(name => copy name)

pub type TagName = Size where it < tag_names.size
