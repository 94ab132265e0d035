// Cuts out the text around a page's matches, never in the middle of a group.
import ./groups

// How many groups are shown on each side of a match.
const context = 24

// Returns at most `limit` excerpts, in which the matches are in brackets. Each match is `length`
// groups long, and `starts` is in order. Returns none if a match isn't inside the text.
pub fn around(text: Str, starts: [Size], length: Size, limit: Size) -> List<Text>? {
  edges = groups.boundaries(text)
  size = edges.size - 1
  if starts.any(start => start + length > size) { return none }

  var found = List<Text>(), marked_to = 0
  for i, first in starts {
    if found.size == limit { break }
    if first < marked_to { continue }
    from = max(first - context, 0)
    to = min(first + length + context, size)
    var excerpt = if from > 0 { "…" } else { "" }, at = from
    for start in starts[i..] {
      if start + length > to { break }
      if start < at { continue }  // It overlaps the match before it.
      excerpt.add(text[edges[at]..edges[start]])
      at = start + length
      excerpt.add("[{text[edges[start]..edges[at]]}]")
    }

    excerpt.add(text[edges[at]..edges[to]])
    if to < size { excerpt.add("…") }
    found.push(excerpt)
    marked_to = at
  }

  found
}
