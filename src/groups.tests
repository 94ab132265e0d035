fn split(text: Str) -> List<Str> {
  edges = boundaries(text)
  List.filled_by(edges.size - 1, i => text[edges[i]..edges[i + 1]])
}

test "a letter keeps its vowel and tone marks" {
  expect split("น้ำแข็ง") == ["น้ำ", "แ", "ข็", "ง"]
  expect split("ที่ผู้ใหญ่") == ["ที่", "ผู้", "ใ", "ห", "ญ่"]
  expect split("สิทธิ์ ๒5") == ["สิ", "ท", "ธิ์", " ", "๒", "5"]
}

test "a vowel that stands beside a letter is a group of its own" {
  expect split("เกาะ") == ["เ", "ก", "า", "ะ"]
}

test "the marks of other scripts are attached too" {
  expect split("e\u{301}ນ້") == ["e\u{301}", "ນ້"]
}

test "marks with no letter before them are one group" {
  expect split("\u{e34}\u{e48}ก") == ["\u{e34}\u{e48}", "ก"]
  expect split("").is_empty()
}

test "in Thai and ASCII, the attached characters are Unicode's marks and sara am" {
  for code in List.filled_by(0x80, i => i) + List.filled_by(0x80, i => 0xe00 + i) {
    c = Char.of(u32(code)) else panic("these are all characters")
    expect is_attached(c) == (unicode.category(c) == :nonspacing_mark or c == 'ำ')
  }
}

test "each group is paired with the next" {
  expect pairs("น้ำแข็ง") == ["น้ำแ", "แข็", "ข็ง", "ง"]
  expect pairs("ก่") == ["ก่"]
  expect pairs("").is_empty()
}

test "the groups make up the text" (text: Text) { expect split(text).join("") == text }
