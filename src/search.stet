// Finds the pages that have a phrase.
import ./phrase as phrases
import ./segment { Segment }

// A page that has the phrase. `starts` has the number of the group at which each match starts.
pub data Hit { name: Text, starts: List<Size> }

// Returns the pages with the most matches first, and otherwise by name.
pub fn find_pages(segments: [Segment], phrase: Str) -> List<Hit> {
  var hits = List<Hit>()
  for segment in segments {
    starts = phrases.find(segment, phrase)
    for run in starts.chunks_by(start => segment.page_at(start)) {
      entry = segment.pages[segment.page_at(run[0])]
      hits.push(Hit { name: entry.name, starts: run.map(start => start - entry.start) })
    }
  }

  hits.sort_by(hit => (-hit.starts.size, hit.name[..]))
  hits
}
