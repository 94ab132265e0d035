import ./sample_markup { Part, noindex, source_of }

pub fn page(contents: [u8], format: Format) -> Page {
  :page(found) = reading_of(contents, format) else panic("that gave no page")
  found
}

pub fn text_of(source: Str) -> Text { page(source.bytes, :html).text }

pub fn is_tagged(source: Str) -> Bool { reading_of(source.bytes, :html) is :tagged }

pub fn expect_what_a_browser_shows(parts: [Part]) {
  source = source_of(parts) + "ก"
  expect text_of(source).replace(" ", "") == "ก".repeat(source.count("ก"))
}

test "the title is kept, and is searched too" {
  expect page("<title> ข่าว &amp;\n ประกาศ </title>วันนี้".bytes, :html)
    == Page { title: "ข่าว & ประกาศ", text: "ข่าว & ประกาศ วันนี้" }
  expect page("<svg><title>รูป</title></svg>".bytes, :html).title == ""
  expect page("<title></title>วันนี้".bytes, :html).title == ""
}

test "blocks are kept apart, and inline markup doesn't split a word" {
  expect text_of("<p>กระ<b>ทรวง</b><wbr>การ<!-- x -->คลัง</p><p>ภาษี<br>อากร")
    == "กระทรวงการคลัง ภาษี อากร"
  expect text_of("<table><tr><td>๑<td>๒</table><ul><li>ก<li>ข</ul>") == "๑ ๒ ก ข"
  expect text_of("น<span>&#xe49;</span>ำ") == "น้ำ"
}

test "what a browser doesn't show isn't text" {
  expect text_of("ก<script>if (a<b) x('<p>ลับ')</script><style>p \{}</style>ข") == "กข"
  expect text_of("ก<template><template>ลับ</template><p>ลับ</template>ข") == "กข"
  expect text_of("</script>ก<svg><style/></svg>ข").replace(" ", "") == "กข"
  expect text_of(`<a href="ลับ">ก</a>`) == "ก"
}

test "what stands in for a frame isn't text" {
  element = each("iframe", "noembed", "noframes")
  expect text_of("ก<{element}>ลับ</{element}>ข").replace(" ", "") == "กข"
}

test "a noindex tag counts wherever a browser would show text" {
  opening = each(
    "<html><head><title>ก</title>",
    "<body><p>ก</p></body></html>",
    "<noscript>",
    "<table><tr>",
    "<div hidden>",
    "<svg><g>",
    "<div><svg></div><script>x</script>",
  )
  expect is_tagged("{opening}{noindex}")
}

test "a noindex tag doesn't count in a part that isn't searched, or where it's only text" {
  element =
    each("script", "style", "template", "iframe", "noembed", "noframes", "textarea", "title")
  expect not is_tagged("<{element}>{noindex}</{element}>")
  expect not is_tagged("<div><svg></div><{element}>{noindex}</{element}>")
  expect not is_tagged("<!-- {noindex} --><a title='{noindex}'><svg><![CDATA[{noindex}]]>")
  expect page(noindex.bytes, :plain).text == noindex
}

test "a noindex tag counts after any parts of a page, unless they're all in a template" (
  parts: List<Part>,
) {
  expect is_tagged("{source_of(parts)}{noindex}")
  expect not is_tagged("<template>{source_of(parts)}{noindex}</template>")
}

test "a plain file has no markup" {
  expect page("\u{feff}<b>ก</b>\r\n&amp;\n".bytes, :plain)
    == Page { title: "", text: "<b>ก</b> &amp;" }
}
