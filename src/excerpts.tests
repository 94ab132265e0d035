fn spans(starts: [Size], length: Size) -> List<Span> {
  starts.map(start => Span { start, end: start + length })
}

test "matches that are close share an excerpt" {
  expect around("น้ำมาน้ำไป", spans([0, 3], 1), 3) == ["[น้ำ]มา[น้ำ]ไป"]
  expect around("นานานา", spans([0, 2], 4), 1) == ["[นานา]นา"]
}

test "matches may differ in length" {
  matches = [Span { start: 0, end: 3 }, Span { start: 3, end: 5 }]
  expect around("ก ขกขค", matches, 3) == ["[ก ข][กข]ค"]
}

test "an excerpt has 24 whole groups on each side" {
  side = "ที่".repeat(24)
  expect around("{side}ก{side}", spans([24], 1), 3) == ["{side}[ก]{side}"]
  expect around("นี้{side}ก{side}นี้", spans([25], 1), 3) == ["…{side}[ก]{side}…"]
}

test "matches that are far apart have their own excerpts, up to the limit" {
  gap = "-".repeat(24)
  text = "ก{gap}{gap}ก{gap}{gap}ก"
  expect around(text, spans([0, 49, 98], 1), 2) == ["[ก]{gap}…", "…{gap}[ก]{gap}…"]
  expect around(text, spans([0, 49, 98], 1), 0) == []
}

test "a match that's outside the text is refused" {
  expect around("น้ำมา", spans([2], 2), 3) is none
}
