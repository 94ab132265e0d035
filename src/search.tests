import system { FakeDisk }
import ./model { Letter, spell }
import ./segment as segments { Page }

with Fs, Disk, FileInfo, FileControl = FakeDisk.new()

fn index_of(text: Str) -> Index {
  var writer = segments.Writer.create("segment")
  writer.add_page("page", Page { title: "", text })
  Index.of([Segment.open("segment", writer.finish())], Set())
}

// Checks the excerpts that a search prints for the index's one page, and returns how many there
// are.
fn check_excerpts(index: Index, text: Str, phrase: Str, limit: Size) -> Size {
  page = model.split(text)
  length = model.split(phrase).size
  starts = model.scan(text, phrase)
  hit = find_pages(index, phrase).first() else {
    expect starts.is_empty()
    return 0
  }

  printed = hit.describe(index, phrase, limit)
  shown = printed.lines()[1..].map(line => line.trim_prefix("  "))
  var marked_to = 0
  for excerpt in shown {
    // Without its brackets, it's a run of whole groups around the first match that's not yet shown.
    first = starts.first_where(start => start >= marked_to) else panic("every match was shown")
    (from, to) = (max(first - 24, 0), min(first + length + 24, page.size))
    run = excerpt.trim_prefix("…").trim_suffix("…")
    expect run.replace("[", "").replace("]", "") == page[from..to].join("")
    expect excerpt.starts_with("…") == (from > 0) and excerpt.ends_with("…") == (to < page.size)

    // Each bracket holds the phrase, at the next match that doesn't overlap the one before.
    parts = run.split('[').list()
    var before = copy parts[0]
    for part in parts[1..] {
      (inside, after) = part.cut(']')
      next = starts.first_where(start => start >= marked_to) else panic("every match was shown")
      expect inside == phrase and before == page[from..next].join("")
      before.add("{inside}{after else panic("a bracket isn't closed")}")
      marked_to = next + length
    }

    expect starts.all(start => start < marked_to or start + length > to)
  }

  expect shown.size == limit or (shown.size < limit and starts.all(start => start < marked_to))
  shown.size
}

// Some letters, and then a run of groups that no phrase has.
data Passage { letters: List<Letter>, gap: Gap }

type Gap = Size where it <= 50
type Limit = Size where it <= 4

test "excerpts are runs of whole groups, with the phrase in each bracket" (
  passages: List<Passage>,
  limit: Limit,
) {
  text = passages.first_items(6)
    .map(passage => spell(passage.letters) + "ที่".repeat(passage.gap))
    .join("")
  index = index_of(text)
  for passage in passages.first_items(6) {
    for size in 1..=min(passage.letters.size, 3) {
      _ = check_excerpts(index, text, spell(passage.letters[..size]), limit)
    }
  }
}

test "a match shares an excerpt only if all of it fits" {
  gap = each(20..28)
  text = "น้ำมา{"ที่".repeat(gap)}น้ำมา{"ที่".repeat(30)}"
  expect check_excerpts(index_of(text), text, "น้ำมา", 3) == if gap <= 21 { 1 } else { 2 }
}
