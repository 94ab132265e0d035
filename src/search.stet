// Finds the pages that have a phrase.
part proofs/search

import ./excerpts
import ./groups { Span }
import ./index as indexes { Index }
import ./loose
import ./page_names
import ./phrase as phrases
import ./plain_scan
import ./postings { is_rising }
import ./segment as segments { Contents, PageEntry, Segment }
import ./versions { Location }

// A page that has the phrase. `starts` has the number of the group at which each match starts.
pub data Hit { name: Text, location: Location, starts: List<Size> }

// Whether a plain scan of this copy of a page, in the spelling that's searched, finds the phrase at
// group `at`.
spec fn is_match(all: [Contents], location: Location, phrase: [u8], at: Int) -> Bool {
  indexes.page_in(all, location) is some(page)
    and plain_scan.is_match(loose.spelled(page.text, all[location.segment].spelling), phrase, at)
}

// Whether the hit has each of its page's matches once, in order, and nothing else.
spec fn has_its_matches(hit: Hit, all: [Contents], phrase: [u8]) -> Bool {
  not hit.starts.is_empty() and is_rising(hit.starts) and every at: Size {
    hit.starts.has(at) == is_match(all, hit.location, phrase, at)
  }
}

spec fn has_hit(hits: [Hit], name: Str) -> Bool {
  any hit in hits { hit.name == name }
}

// Returns the pages with the most matches first, and otherwise by name. The phrase has to be in the
// spelling that the index was opened for, and each hit's starts count groups in that spelling.
pub fn find_pages(index: Index, phrase: Str) -> List<Hit> {
  claim if succeeds {
    every hit in result { versions.current(index.catalogs, hit.name) == hit.location }
  }

  // Each page is listed once, with the matches that a plain scan finds in it.
  claim every all: List<Contents> {
    if succeeds and index.holds(all) {
      result.all_distinct(hit => hit.name)
        and every hit in result { has_its_matches(hit, all, phrase) }
    }
  }

  // No page is left out, if its newest copy has a match.
  claim every all: List<Contents>, name: Text, at: Size {
    if succeeds and index.holds(all) and versions.newest(index.catalogs, name) is some(location) {
      if is_match(all, location, phrase, at) { has_hit(result, name) }
    }
  }

  claim if succeeds {
    every i in 1..result.size {
      (first, next) = (result[i - 1], result[i])
      first.starts.size > next.starts.size
        or (first.starts.size == next.starts.size and first.name <= next.name)
    }
  }

  claim Segment.read_page never called

  var hits = List<Hit>()
  for number, segment in index.segments {
    invariant every hit in hits { is_newest(index, hit) and hit.location.segment < number }
    invariant every all: List<Contents> {
      if index.holds(all) { are_hits_before(hits, index, all, phrase, number) }
    }

    starts = phrases.find(segment, phrase)
    more = split_by_page(index, number, starts)
    prove every all: List<Contents> {
      if index.holds(all) { are_hits_before(hits + more, index, all, phrase, number + 1) }
    } by {
      prove segment.holds(all[number])
      pages_are_in_order(segment.pages, all[number])
      one_more_segment(hits, more, index, all, phrase, number, starts)
    }

    hits.append(more)
  }

  spec unsorted = hits
  hits.sort_by(hit => (-hit.starts.size, hit.name[..]))
  prove every all: List<Contents> {
    if index.holds(all) {
      are_hits_before(hits, index, all, phrase, index.segments.size)
    }
  } by {
    order_is_ignored(hits, unsorted, index, all, phrase, index.segments.size)
  }

  hits
}

// Makes a hit of the matches in each page of one segment, unless that copy has been replaced or
// hidden.
fn split_by_page(index: Index, number: Size, starts: [Size]) -> List<Hit> {
  require number < index.segments.size

  claim if succeeds {
    every hit in result { is_newest(index, hit) and hit.location.segment == number }
  }

  claim if succeeds and is_rising(starts) and are_in_order(index.segments[number].pages) {
    are_split(result, index, number, starts, starts.size)
  }

  segment = index.segments[number]
  var hits = List<Hit>(), from: Size = 0
  while from < starts.size {
    // The pages before `from` are done, and a new one starts there.
    invariant if is_rising(starts) and are_in_order(segment.pages) {
      are_split(hits, index, number, starts, from) and is_between_pages(segment.pages, starts, from)
    }

    location = Location { segment: number, page: segment.page_at(starts[from]) }
    entry = segment.pages[location.page]
    to = end_of_run(segment.pages, location.page, starts, from)
    spec before = hits
    if index.locate(entry.name) == location {
      in_page = starts[from..to].map(start => Size(start - entry.start))
      hits.push(Hit { name: entry.name, location, starts: in_page })
    }

    prove if is_rising(starts) and are_in_order(segment.pages) {
      are_split(hits, index, number, starts, to) and is_between_pages(segment.pages, starts, to)
    } by {
      one_more_page(before, hits, index, location, starts, from, to)
    }

    from = to
  }

  hits
}

// Returns the index of the first start that's in a later page than the one at `from`.
fn end_of_run(pages: [PageEntry], page: Size, starts: [Size], from: Size) -> Size {
  proved require from < starts.size and is_in_page(pages, page, starts[from])

  claim from < result <= starts.size
  claim if is_rising(starts) and are_in_order(pages) and is_between_pages(pages, starts, from) {
    is_run(pages, page, starts, from, result)
  }

  next = pages.get(page + 1) else return starts.size
  from + starts[from..].partition_point(start => start < next.start)
}

// Returns a line with the page's name and title, and an indented line for each excerpt.
pub fn Hit.describe(self, index: Index, phrase: Str, max_excerpts: Size) -> Text {
  segment = index.segments[@location.segment]
  page = segment.read_page(@location.page)
  length = groups.pairs(phrase).size
  runs = @starts.map(start => Span { start, end: start + length })
  matches = match segment.spelling {
    :exact => runs
    :loose => loose.rewrite(page.text).sources_of(runs) else fail segment.damaged()
  }

  shown = excerpts.around(page.text, matches, max_excerpts) else fail segment.damaged()

  var lines = "{page_names.printed(@name)} ({@starts.size.with_noun("match", "matches")})"
  if not page.title.is_empty() { lines.add(" {page.title}") }
  for excerpt in shown { lines.add("\n  {excerpt}") }
  lines
}
