import ./sample_markup {
  Drawing, DrawingCode, Enclosure, FalseEnd, Part, Unclosed, Unseen, noindex, source_of,
}

pub fn page(contents: [u8], format: Format) -> Page {
  :page(found) = reading_of(contents, format) else panic("that gave no page")
  found
}

pub fn text_of(source: Str) -> Text { page(source.bytes, :html).text }

test "the title is kept, and is searched too" {
  expect page("<title> ข่าว &amp;\n ประกาศ </title>วันนี้".bytes, :html)
    == Page { title: "ข่าว & ประกาศ", text: "ข่าว & ประกาศ วันนี้" }
  expect page("<svg><title>รูป</title></svg>".bytes, :html).title == ""
  expect page("<title></title>วันนี้".bytes, :html).title == ""
}

test "blocks are kept apart, and inline markup doesn't split a word" {
  expect text_of("<p>กระ<b>ทรวง</b><wbr>การ<!-- x -->คลัง</p><p>ภาษี<br>อากร")
    == "กระทรวงการคลัง ภาษี อากร"
  expect text_of("<table><tr><td>๑<td>๒</table><ul><li>ก<li>ข</ul>") == "๑ ๒ ก ข"
  expect text_of("น<span>&#xe49;</span>ำ") == "น้ำ"
}

test "what a browser doesn't show isn't text" {
  expect text_of("ก<script>if (a<b) x('<p>ลับ')</script><style>p \{}</style>ข") == "กข"
  expect text_of("ก<template><template>ลับ</template><p>ลับ</template>ข") == "กข"
  expect text_of("</script>ก<svg><style/></svg>ข").replace(" ", "") == "กข"
  expect text_of(`<a href="ลับ">ก</a>`) == "ก"
}

test "a drawing's script that isn't closed doesn't hide the rest of the page" {
  // In SVG, the < starts a tag, which swallows </script>.
  expect text_of("<svg><script>for (i = 0; i<n; i++) draw(i)</script></svg><p>ประกาศ") == "ประกาศ"
}

test "a stray end tag doesn't show what's in a template" {
  expect text_of("ก<template></script>ลับ</template>ข") == "กข"
}

test "a script after a drawing that's left open isn't text" {
  outer = each("div", "a", "li", "span")
  drawing = each(`<svg><path d="M0"/>`, "<math><mrow>")
  unseen = each("script", "style", "iframe")
  code = `var s="<p>น้ำท่วมลับ</p>";`
  expect text_of("<{outer}>{drawing}</{outer}><{unseen}>{code}</{unseen}><p>ข่าวน้ำท่วม") == "ข่าวน้ำท่วม"
}

fn expect_what_a_browser_shows(parts: [Part]) {
  source = source_of(parts) + "ก"
  expect text_of(source).replace(" ", "") == "ก".repeat(source.count("ก"))
}

test "a page's text is all that a browser shows, however its tags are closed" (parts: List<Part>) {
  expect_what_a_browser_shows(parts)
}

test "an end tag ends a drawing just if it closes an element around it" {
  for drawing in Drawing.all {
    for outer in FalseEnd.all { expect_what_a_browser_shows([:kept_open(outer, drawing)]) }
    for outer in Enclosure.all {
      for code in DrawingCode.all {
        expect_what_a_browser_shows([:left_open(outer, drawing, code, :script)])
      }
    }
  }
}

const tag_names =
  "svg math foreignObject mi div span p a b h1 h2 li dd ul table tr td caption form".split(' ')
    .map(name => copy name)

type TagName = Size where it < tag_names.size

test "after tags in any order, a script that follows a block is hidden" (
  tags: List<(Bool, TagName)>,
) {
  opening = tags.map(((is_end, n)) => "<{if is_end { "/" } else { "" }}{tag_names[n]}>ก").join("")
  expect text_of("{opening}<div>{Unseen.script.source()}ก").replace(" ", "")
    == "ก".repeat(tags.size + 1)
}

test "what stands in for a frame isn't text" {
  element = each("iframe", "noembed", "noframes")
  expect text_of("ก<{element}>ลับ</{element}>ข").replace(" ", "") == "กข"
}

pub fn is_tagged(source: Str) -> Bool { reading_of(source.bytes, :html) is :tagged }

test "a noindex tag counts wherever a browser would show text" {
  opening = each(
    "<html><head><title>ก</title>",
    "<body><p>ก</p></body></html>",
    "<noscript>",
    "<table><tr>",
    "<div hidden>",
    "<svg><g>",
    "<div><svg></div><script>x</script>",
  )
  expect is_tagged("{opening}{noindex}")
}

test "a noindex tag doesn't count in a part that isn't searched, or where it's only text" {
  element =
    each("script", "style", "template", "iframe", "noembed", "noframes", "textarea", "title")
  expect not is_tagged("<{element}>{noindex}</{element}>")
  expect not is_tagged("<div><svg></div><{element}>{noindex}</{element}>")
  expect not is_tagged("<!-- {noindex} --><a title='{noindex}'><svg><![CDATA[{noindex}]]>")
  expect page(noindex.bytes, :plain).text == noindex
}

test "a noindex tag counts after any parts of a page, unless they're all in a template" (
  parts: List<Part>,
) {
  expect is_tagged("{source_of(parts)}{noindex}")
  expect not is_tagged("<template>{source_of(parts)}{noindex}</template>")
}

test "nothing in a <noscript> changes how the rest of the page is read" (
  outer: Enclosure,
  tags: List<(Bool, TagName)>,
  unclosed: List<Unclosed>,
  parts: List<Part>,
) {
  inside = tags.map(((is_end, n)) => "<{if is_end { "/" } else { "" }}{tag_names[n]}>").join("")
    + unclosed.map(part => part.source).join("")
  end = each("</noscript>", "</NoScript\n>", "</noscript/ a='>ลับ'>")
  opening = "{outer.opening}<noscript>{inside}{end}"

  // The drawing ends only if the element around the <noscript> is still open.
  rest = "ข<svg>{outer.end}{Unseen.script.source()}{outer.rest}{source_of(parts)}"
  expect text_of(opening + rest).replace(" ", "").cut_text("ข").1 == "ก".repeat(rest.count("ก"))
  expect is_tagged("{opening}{noindex}")
}

test "what's left open in a <noscript> ends with it, and its text and noindex tag count" {
  inside = each(Unclosed.all)
  expect_what_a_browser_shows([:noscript(inside), :unseen(:script)])
  expect is_tagged("<noscript>{inside.source}</noscript>{noindex}")
  expect is_tagged("<noscript>{noindex}{inside.source}</noscript>")
}

test "a tag that lacks its > ends with its <noscript>" {
  expect is_tagged(`<noscript><meta name="robots" content="noindex"</noscript>`)
  expect text_of("<noscript>ก<br </noscript>ข") == "ก ข"
  expect text_of("<noscript>ก</></noscript>ข") == "กข"
}

test "a tag in a <noscript> closes nothing outside it" {
  expect text_of("ก<template><noscript></template>ลับ</noscript>{noindex}ลับ</template>ข") == "กข"
  expect text_of("<div><noscript><svg></div>{Unseen.script.source()}ก</noscript>") == "ก"
}

test "only a real <noscript> that has an end tag ends what's in it" {
  expect text_of("<noscript>ก<noscript>ข<iframe>ลับ</noscript") == "กข"
  expect text_of("ก<iframe/><noscript></noscript>ลับ") == "ก"
  opening = each("", "<!--<noscript>-->", "<script><noscript></script>", "<svg><noscript>")
  expect text_of("{opening}ก<!-- </noscript>ลับ -->ข") == "กข"
}

test "a plain file has no markup" {
  expect page("\u{feff}<b>ก</b>\r\n&amp;\n".bytes, :plain)
    == Page { title: "", text: "<b>ก</b> &amp;" }
}
