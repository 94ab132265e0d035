import ./extract { expect_what_a_browser_shows, is_tagged, text_of }
import ./sample_markup { Enclosure, Part, TagName, Unclosed, Unseen, noindex, source_of, tag_names }

test "nothing in a <noscript> changes how the rest of the page is read" (
  outer: Enclosure,
  tags: List<(Bool, TagName)>,
  unclosed: List<Unclosed>,
  parts: List<Part>,
) {
  inside = tags.map(((is_end, n)) => "<{if is_end { "/" } else { "" }}{tag_names[n]}>").join("")
    + unclosed.map(part => part.source).join("")
  end = each("</noscript>", "</NoScript\n>", "</noscript/ a='>ลับ'>")
  opening = "{outer.opening}<noscript>{inside}{end}"

  // The drawing ends only if the element around the <noscript> is still open.
  rest = "ข<svg>{outer.end}{Unseen.script.source()}{outer.rest}{source_of(parts)}"
  expect text_of(opening + rest).replace(" ", "").cut_text("ข").1 == "ก".repeat(rest.count("ก"))
  expect is_tagged("{opening}{noindex}")
}

test "what's left open in a <noscript> ends with it, and its text and noindex tag count" {
  inside = each(Unclosed.all)
  expect_what_a_browser_shows([:noscript(inside), :unseen(:script)])
  expect is_tagged("<noscript>{inside.source}</noscript>{noindex}")
  expect is_tagged("<noscript>{noindex}{inside.source}</noscript>")
}

test "a tag that lacks its > ends with its <noscript>" {
  expect is_tagged(`<noscript><meta name="robots" content="noindex"</noscript>`)
  expect text_of("<noscript>ก<br </noscript>ข") == "ก ข"
  expect text_of("<noscript>ก</></noscript>ข") == "กข"
}

test "a tag in a <noscript> closes nothing outside it" {
  expect text_of("ก<template><noscript></template>ลับ</noscript>{noindex}ลับ</template>ข") == "กข"
  expect text_of("<div><noscript><svg></div>{Unseen.script.source()}ก</noscript>") == "ก"
}

test "only a real <noscript> that has an end tag ends what's in it" {
  expect text_of("<noscript>ก<noscript>ข<iframe>ลับ</noscript") == "กข"
  expect text_of("ก<iframe/><noscript></noscript>ลับ") == "ก"
  opening = each("", "<!--<noscript>-->", "<script><noscript></script>", "<svg><noscript>")
  expect text_of("{opening}ก<!-- </noscript>ลับ -->ข") == "กข"
}
