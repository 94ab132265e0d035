// Finds the pages that have a phrase.
import printf
import ./excerpts
import ./groups
import ./index { Index }
import ./phrase as phrases
import ./segment { Segment }
import ./versions { Location }

// A page that has the phrase. `starts` has the number of the group at which each match starts.
pub data Hit { name: Text, location: Location, starts: List<Size> }

// Returns the pages with the most matches first, and otherwise by name.
pub fn find_pages(index: Index, phrase: Str) -> List<Hit> {
  claim if succeeds {
    every hit in result { versions.current(index.catalogs, hit.name) == hit.location }
  }

  claim Segment.read_page never called

  var hits = List<Hit>()
  for number, segment in index.segments {
    starts = phrases.find(segment, phrase)
    for run in starts.chunks_by(start => segment.page_at(start)) {
      location = Location { segment: number, page: segment.page_at(run[0]) }
      entry = segment.pages[location.page]
      if index.locate(entry.name) != location { continue }
      in_page = run.map(start => Size(start - entry.start))
      hits.push(Hit { name: entry.name, location, starts: in_page })
    }
  }

  hits.sort_by(hit => (-hit.starts.size, hit.name[..]))
  hits
}

// Returns a line with the page's name and title, and an indented line for each excerpt.
pub fn Hit.describe(self, index: Index, phrase: Str, max_excerpts: Size) -> Text {
  segment = index.segments[@location.segment]
  page = segment.read_page(@location.page)
  length = groups.pairs(phrase).size
  shown = excerpts.around(page.text, @starts, length, max_excerpts) else fail segment.damaged()

  var lines = "{printf.replace_control_chars(@name)} ({@starts.size.with_noun("match", "matches")})"
  if not page.title.is_empty() { lines.add(" {page.title}") }
  for excerpt in shown { lines.add("\n  {excerpt}") }
  lines
}
