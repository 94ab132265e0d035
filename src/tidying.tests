test "spaces are collapsed, and invisible characters are dropped" {
  expect tidy(" \tกรม\u{200b}ป่า\u{ad}ไม้\u{a0} \u{200b} ๒\u{1b}x\n") == "กรมป่าไม้ ๒ x"
  expect tidy("\u{200b} ") == ""
}

test "tidy text stays as it is, and is safe to print" (source: Text) {
  text = tidy(source)
  expect tidy(text) == text
  for c in text.chars { expect not c.is_unsafe_to_print() }
}
