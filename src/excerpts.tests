test "matches that are close share an excerpt" {
  expect around("น้ำมาน้ำไป", [0, 3], 1, 3) == ["[น้ำ]มา[น้ำ]ไป"]
  expect around("นานานา", [0, 2], 4, 1) == ["[นานา]นา"]
}

test "an excerpt has 24 whole groups on each side" {
  side = "ที่".repeat(24)
  expect around("{side}ก{side}", [24], 1, 3) == ["{side}[ก]{side}"]
  expect around("นี้{side}ก{side}นี้", [25], 1, 3) == ["…{side}[ก]{side}…"]
}

test "matches that are far apart have their own excerpts, up to the limit" {
  gap = "-".repeat(24)
  text = "ก{gap}{gap}ก{gap}{gap}ก"
  expect around(text, [0, 49, 98], 1, 2) == ["[ก]{gap}…", "…{gap}[ก]{gap}…"]
  expect around(text, [0, 49, 98], 1, 0) == []
}

test "a match that's outside the text is refused" { expect around("น้ำมา", [2], 2, 3) is none }
