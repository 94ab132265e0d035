test "pages are known by their extensions" {
  expect format_of("ข่าว/index.HTML") == :html
  expect format_of("a.htm") == :html
  expect format_of("a.txt") == :plain
  expect format_of(each("a.pdf", "html", "a.html/b", "a.html.bak")) is none
}
