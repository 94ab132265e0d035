// Makes pages in TIS-620 for the tests, with no help from the library that reads them.
pub fn encode(text: Str) -> List<u8> {
  text.char_list().map(c => u8(if c is 'ก'..='๛' { Int(c) - 0x0e00 + 0xa0 } else { Int(c) }))
}

expect encode("<p>น้ำ") == concat(["<p>", [0xb9, 0xe9, 0xd3]])
