import ./extract { is_tagged }

test "a noindex tag may be written in many ways" {
  expect is_tagged(
    each(
      `<META CONTENT='nofollow,NONE' NAME=Robots>`,
      `<meta name=robots content=NoIndex />`,
      `<meta name="robots" content="no&#105;ndex">`,
      `<meta name="robots" content="nofollow&nbsp;noindex">`,
      `<meta name=robots content=index><meta name=robots content=none><meta name=robots content=all>`,
    )
  )
}

test "other tags don't keep a page out" {
  expect not is_tagged(
    each(
      `<meta name="googlebot" content="noindex">`,
      `<meta name="robots googlebot" content="noindex">`,
      `<meta name="robots" content="noindexing nofollow">`,
      `<meta name="robots" content="max-image-preview:none">`,
      `<meta name="robots"><meta content="noindex">`,
      `<meta http-equiv="robots" content="noindex">`,
      `<meta name="robots" content="all" content="noindex">`,
      `<div name="robots" content="noindex">`,
      `&lt;meta name="robots" content="noindex">`,
    )
  )
}

type Role = letters | punctuation | space

// Pieces of an attribute's value.
table Piece  | text: Str | role: Role {
  noindex    | "noindex" | :letters
  upper      | "NONE"    | :letters
  no         | "No"      | :letters
  index      | "index"   | :letters
  colon      | ":"       | :letters
  semicolon  | ";"       | :punctuation
  comma      | ","       | :punctuation
  slash      | "/"       | :punctuation
  space      | " "       | :space
  line_break | "\r\n\t"  | :space
  no_break   | "&nbsp;"  | :space
}

fn value_of(pieces: [Piece]) -> Text { pieces.map(piece => piece.text).join("") }

fn expect_content_heeded(pieces: [Piece]) {
  var asks_to_stay_out = false, at = 0
  for word in pieces.split_where(piece => piece.role is not :letters) {
    follows_colon = pieces[..at].last_where(piece => piece.role is not :space) is some(:colon)
    if value_of(word) is "noindex" | "Noindex" or (word is [:upper] and not follows_colon) {
      asks_to_stay_out = true
    }

    at += word.size + 1
  }

  expect is_tagged("<meta name=robots content='{value_of(pieces)}'>") == asks_to_stay_out
}

test "a tag counts just if a whole word of its content is noindex, or none after no colon" (
  pieces: List<Piece>,
) {
  expect_content_heeded(pieces)
}

test "what stands around noindex or none decides whether it counts" {
  word = each(Piece.noindex, Piece.upper)
  first = each(Piece.all)
  for second in Piece.all {
    for third in Piece.all {
      for last in Piece.all { expect_content_heeded([first, second, third, word, last]) }
    }
  }
}

test "a tag counts just if its name is robots, between any spaces and slashes" {
  outer = each(Piece.all)
  inner = each(Piece.all)
  is_padding = [outer, inner].all(piece => piece is :slash or piece.role is :space)
  padding = value_of([outer, inner])
  for name in ["{padding}Robots", "robots{padding}", "{padding}ROBOTS{padding}"] {
    expect is_tagged("<meta name='{name}' content=noindex>") == is_padding
  }

  for name in [padding, "ro{padding}bots", "robots{padding}robots", "{padding}ro&shy;bots"] {
    expect not is_tagged("<meta name='{name}' content=noindex>")
  }
}
