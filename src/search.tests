import system { FakeDisk }
import ./model { Key, Letter, spell, type_out }
import ./segment as segments

with Fs, Disk, FileInfo, FileControl = FakeDisk.new()

fn index_of(text: Str, spelling: loose.Spelling = :exact) -> Index {
  Index.of([segments.segment_of([copy text], spelling)])
}

// Checks the excerpts that a search prints for the index's one page, and returns how many there
// are.
fn check_excerpts(index: Index, text: Str, phrase: Str, limit: Size) -> Size {
  page = model.split(text)
  length = model.split(phrase).size
  starts = model.scan(text, phrase)
  hit = find_pages(index, phrase).first() else {
    expect starts.is_empty()
    return 0
  }

  printed = hit.describe(index, phrase, limit)
  shown = printed.lines()[1..].map(line => line.trim_prefix("  "))
  var marked_to = 0
  for excerpt in shown {
    // Without its brackets, it's a run of whole groups around the first match that's not yet shown.
    first = starts.first_where(start => start >= marked_to) else panic("every match was shown")
    (from, to) = (max(first - 24, 0), min(first + length + 24, page.size))
    run = excerpt.trim_prefix("…").trim_suffix("…")
    expect run.replace("[", "").replace("]", "") == page[from..to].join("")
    expect excerpt.starts_with("…") == (from > 0) and excerpt.ends_with("…") == (to < page.size)

    // Each bracket holds the phrase, at the next match that doesn't overlap the one before.
    parts = run.split('[').list()
    var before = copy parts[0]
    for part in parts[1..] {
      (inside, after) = part.cut(']')
      next = starts.first_where(start => start >= marked_to) else panic("every match was shown")
      expect inside == phrase and before == page[from..next].join("")
      before.add("{inside}{after else panic("a bracket isn't closed")}")
      marked_to = next + length
    }

    expect starts.all(start => start < marked_to or start + length > to)
  }

  expect shown.size == limit or (shown.size < limit and starts.all(start => start < marked_to))
  shown.size
}

// Some letters, and then a run of groups that no phrase has.
data Passage { letters: List<Letter>, gap: Gap }

type Gap = Size where it <= 50
type Limit = Size where it <= 4

test "excerpts are runs of whole groups, with the phrase in each bracket" (
  passages: List<Passage>,
  limit: Limit,
) {
  text = passages.first_items(6)
    .map(passage => spell(passage.letters) + "ที่".repeat(passage.gap))
    .join("")
  index = index_of(text)
  for passage in passages.first_items(6) {
    for size in 1..=min(passage.letters.size, 3) {
      _ = check_excerpts(index, text, spell(passage.letters[..size]), limit)
    }
  }
}

test "a match shares an excerpt only if all of it fits" {
  gap = each(20..28)
  text = "น้ำมา{"ที่".repeat(gap)}น้ำมา{"ที่".repeat(30)}"
  expect check_excerpts(index_of(text), text, "น้ำมา", 3) == if gap <= 21 { 1 } else { 2 }
}

// Returns the page's own groups that each loose match covers. A rewritten group ends with the last
// of the page's groups that leaves the count of rewritten ones the same, but for a dropped space.
fn loose_matches(text: Str, phrase: Str) -> List<Span> {
  page = model.split(text)
  var sources = List<Span>()
  for n, group in page {
    if group == " " { continue }
    count = model.split(model.rewrite(page[..n + 1].join(""))).size
    if count == sources.size + 2 { sources.push(Span { start: n - 1, end: n }) }  // a kept space
    if count > sources.size { sources.push(Span { start: n, end: n }) }
    sources[count - 1].end = n + 1
  }

  length = model.split(model.rewrite(phrase)).size
  model.scan(model.rewrite(text), model.rewrite(phrase))
    .map(at => Span { start: sources[at].start, end: sources[at + length - 1].end })
}

fn loose_excerpts(index: Index, typed: Str) -> List<Text> {
  phrase = loose.rewrite(typed).text
  hit = find_pages(index, phrase).first() else return []
  hit.describe(index, phrase, 99).lines()[1..].map(line => copy line.trim_prefix("  "))
}

test "a loose excerpt is the page's own text, with brackets around just what matched" (
  keys: List<Key>,
) {
  text = type_out(keys.first_items(20))  // This is short enough for one excerpt to have all of it.
  (page, index) = (model.split(text), index_of(text, :loose))
  for start in 0..min(keys.size, 20) {
    for size in 1..=4 {
      phrase = type_out(keys[start..].first_items(size))
      if phrase.is_empty() { continue }
      var expected = "", at: Size = 0
      for span in loose_matches(text, phrase) {
        if span.start < at { continue }
        expected.add("{page[at..span.start].join("")}[{page[span.start..span.end].join("")}]")
        at = span.end
      }

      expected.add(page[at..].join(""))
      expect loose_excerpts(index, phrase) == if at == 0 { [] } else { [expected] }
    }
  }
}

test "a loose bracket has the dropped spaces inside the match, and none at its ends" {
  index = index_of("ก เ เ ก นํ า ๆ ก", :loose)
  expect loose_excerpts(index, "แ") == ["ก [เ เ] ก นํ า ๆ ก"]
  expect loose_excerpts(index, "กนำ") == ["ก เ เ [ก นํ า] ๆ ก"]
  expect loose_excerpts(index, each("เ", "า", "นํ")).is_empty()
}

test "a loose excerpt has 24 of the page's own groups on each side" {
  (before, after) = ("เเ ".repeat(8), " นํา".repeat(8))
  (more, cut) = each(("", ""), ("-", "…"))
  index = index_of("{more}{before}ก ข{after}{more}", :loose)
  expect loose_excerpts(index, "กข") == ["{cut}{before}[ก ข]{after}{cut}"]
}
