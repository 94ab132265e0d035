// Finds the pages that have a phrase.
import printf
import ./excerpts
import ./groups
import ./phrase as phrases
import ./segment { Segment }

// A page that has the phrase. `starts` has the number of the group at which each match starts.
pub data Hit { name: Text, segment: Size, page: Size, starts: List<Size> }

// Returns the pages with the most matches first, and otherwise by name.
pub fn find_pages(segments: [Segment], phrase: Str) -> List<Hit> {
  var hits = List<Hit>()
  for number, segment in segments {
    starts = phrases.find(segment, phrase)
    for run in starts.chunks_by(start => segment.page_at(start)) {
      page = segment.page_at(run[0])
      entry = segment.pages[page]
      in_page = run.map(start => Size(start - entry.start))
      hits.push(Hit { name: entry.name, segment: number, page, starts: in_page })
    }
  }

  hits.sort_by(hit => (-hit.starts.size, hit.name[..]))
  hits
}

// Returns a line with the page's name and title, and an indented line for each excerpt.
pub fn Hit.describe(self, segments: [Segment], phrase: Str, max_excerpts: Size) -> Text {
  segment = segments[@segment]
  page = segment.read_page(@page)
  length = groups.pairs(phrase).size
  shown = excerpts.around(page.text, @starts, length, max_excerpts) else fail segment.damaged()

  var lines = "{printf.replace_control_chars(@name)} ({@starts.size.with_noun("match", "matches")})"
  if not page.title.is_empty() { lines.add(" {page.title}") }
  for excerpt in shown { lines.add("\n  {excerpt}") }
  lines
}
