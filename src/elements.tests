import ./extract { expect_what_a_browser_shows, text_of }
import ./sample_markup {
  Drawing, DrawingCode, Enclosure, FalseEnd, Part, TagName, Unseen, tag_names,
}

test "a drawing's script that isn't closed doesn't hide the rest of the page" {
  // In SVG, the < starts a tag, which swallows </script>.
  expect text_of("<svg><script>for (i = 0; i<n; i++) draw(i)</script></svg><p>ประกาศ") == "ประกาศ"
}

test "a stray end tag doesn't show what's in a template" {
  expect text_of("ก<template></script>ลับ</template>ข") == "กข"
}

test "a script after a drawing that's left open isn't text" {
  outer = each("div", "a", "li", "span")
  drawing = each(`<svg><path d="M0"/>`, "<math><mrow>")
  unseen = each("script", "style", "iframe")
  code = `var s="<p>น้ำท่วมลับ</p>";`
  expect text_of("<{outer}>{drawing}</{outer}><{unseen}>{code}</{unseen}><p>ข่าวน้ำท่วม") == "ข่าวน้ำท่วม"
}

test "a page's text is all that a browser shows, however its tags are closed" (parts: List<Part>) {
  expect_what_a_browser_shows(parts)
}

test "an end tag ends a drawing just if it closes an element around it" {
  for drawing in Drawing.all {
    for outer in FalseEnd.all { expect_what_a_browser_shows([:kept_open(outer, drawing)]) }
    for outer in Enclosure.all {
      for code in DrawingCode.all {
        expect_what_a_browser_shows([:left_open(outer, drawing, code, :script)])
      }
    }
  }
}

test "after tags in any order, a script that follows a block is hidden" (
  tags: List<(Bool, TagName)>,
) {
  opening = tags.map(((is_end, n)) => "<{if is_end { "/" } else { "" }}{tag_names[n]}>ก").join("")
  expect text_of("{opening}<div>{Unseen.script.source()}ก").replace(" ", "")
    == "ก".repeat(tags.size + 1)
}
