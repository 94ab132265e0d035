// Cuts out the text around a page's matches, never in the middle of a group.
import ./groups { Span }

// How many groups are shown on each side of a match.
const context = 24

// Returns at most `limit` excerpts, in which the matches are in brackets. The matches have to be in
// order. Returns none if one isn't inside the text.
pub fn around(text: Str, matches: [Span], limit: Size) -> List<Text>? {
  edges = groups.boundaries(text)
  size = edges.size - 1
  if matches.any(span => span.end > size) { return none }

  var found = List<Text>(), marked_to = 0
  for i, first in matches {
    if found.size == limit { break }
    if first.start < marked_to { continue }
    from = max(first.start - context, 0)
    to = min(first.end + context, size)
    var excerpt = if from > 0 { "…" } else { "" }, at = from
    for span in matches[i..] {
      if span.end > to { break }
      if span.start < at { continue }  // It overlaps the match before it.
      excerpt.add(text[edges[at]..edges[span.start]])
      at = span.end
      excerpt.add("[{text[edges[span.start]..edges[at]]}]")
    }

    excerpt.add(text[edges[at]..edges[to]])
    if to < size { excerpt.add("…") }
    found.push(excerpt)
    marked_to = at
  }

  found
}
