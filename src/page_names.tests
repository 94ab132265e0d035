import ./tis_620

test "only a backslash and what's unsafe to print are escaped" {
  expect printed("ข่าว/ฝน 50%.html") == "ข่าว/ฝน 50%.html"
  expect printed(system.decode_file_name(tis_620.encode("น้ำ"))) == `\xb9\xe9\xd3`
  expect printed("a\\b\n\u{202e}") == `a\x5cb\x0a\xe2\x80\xae`
}

test "a name that has no escape is taken as it's typed" {
  name: Text =
    each("ฝน.txt", `a\b`, `a\x`, `a\x5`, `a\xyz`, system.decode_file_name(tis_620.encode("น้")))
  expect from_typed(name) == name
}

test "a printed name reads back" (bytes: List<u8>, text: Text) {
  name = system.decode_file_name(concat([bytes, text]))
  expect from_typed(printed(name)) == name
}
