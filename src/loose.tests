import ./model { Key, type_out }

fn are_alike(first: Str, second: Str) -> Bool { rewrite(first).text == rewrite(second).text }

test "A to Z and Thai digits are folded, and no other letter or digit" {
  expect rewrite("@AZ[`az\{๏๐๙๚").text == "@az[`az\{๏09๚"
  expect rewrite("ÉΩ\u{212a}Ａ໑").text == "ÉΩ\u{212a}Ａ໑"
}

test "a space stays only between digits, between letters, or under a mark" {
  expect rewrite("PM ๒.๕ ต่าง ๆ").text == "pm2.5ต่างๆ"
  expect rewrite("๒๕ 70 P m 1 a é . ,").text == "25 70p m1aé.,"
  expect rewrite("ก \u{e48} ก \u{e33} a \u{301}").text == "ก \u{e48}ก \u{e33}a \u{301}"
  expect rewrite("a\u{301} a a\u{301}").text == "a\u{301}a a\u{301}"
}

test "sara e is paired from the left, even across a space but not across a mark" {
  expect rewrite("เเกง เเเก เ เ เ เ").text == "แกงแเกแแ"
  expect rewrite("เ\u{e48}เ กเเ\u{e48}").text == "เ\u{e48}เกแ\u{e48}"
}

test "nikhahit and sara aa are sara am, if only tone marks are between them" {
  for tones in ["", "\u{e48}", "\u{e4b}", "\u{e49}\u{e4a}\u{e49}"] {
    expect are_alike("น\u{e4d}{tones}า", "น{tones}ำ")
    expect are_alike("น{tones}\u{e4d} า", "น{tones}ำ")
  }

  for other in ["\u{e34}", "\u{e47}", "\u{e4c}"] {
    expect not are_alike("น\u{e4d}{other}า", "น{other}ำ")
  }

  expect are_alike("น\u{e4d}\u{e4d}า", "น\u{e4d}ำ") and not are_alike("น\u{e4d}ำ", "นำ")
}

test "a group's marks may be in any order, and repeated" {
  expect are_alike(each("นำ้", "น้้ำ", "น้ำ้ำ", "นํา้"), "น้ำ")
  expect are_alike("ท่ี", "ที่")
  expect are_alike("e\u{323}\u{301}\u{323}", "e\u{301}\u{323}")
  expect are_alike("\u{e48}\u{e34}ก", "\u{e34}\u{e48}ก")
}

test "nothing else is forgiven" {
  (first, second) = each(("ปา", "ป่า"), ("นำ", "น้ำ"), ("นาา", "นา"), ("é", "e\u{301}"))
  expect not are_alike(first, second)
}

// Checks the text against the model's, and that each group's source is just what made it.
fn check(original: Str) {
  Rewritten { text, sources } = rewrite(original)
  expect text == model.rewrite(original)
  (own, made) = (model.split(original), model.split(text))
  expect sources.size == made.size

  var done: Size = 0
  for n, source in sources {
    expect own[done..source.start].all(group => group == " ")
    typed = own[source.start..source.end].join("")
    if made[n] == " " {
      expect typed == " "
    } else {
      expect own[source.start] != " " and own[source.end - 1] != " "
      expect model.rewrite("-{typed}") == "-{made[n]}"
    }

    done = source.end
  }

  expect done == own.size
}

test "every text of up to four keys is rewritten as the model says" {
  (first, second) = (each(Key.all), each(Key.all))
  for third in Key.all {
    for fourth in Key.all { check(type_out([first, second, third, fourth])) }
  }
}

test "longer texts are rewritten as the model says" (keys: List<Key>) { check(type_out(keys)) }
