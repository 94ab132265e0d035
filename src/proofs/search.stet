// Why a segment's matches, split by page, are what a plain scan of each page finds.
part of search

spec fn is_newest(index: Index, hit: Hit) -> Bool {
  versions.newest(index.catalogs, hit.name) == hit.location
}

// Whether these are the hits in the oldest `count` segments.
spec fn are_hits_before(
  hits: [Hit],
  index: Index,
  all: [Contents],
  phrase: [u8],
  count: Int,
) -> Bool {
  hits.all_distinct(hit => hit.name)
    and (every hit in hits { has_its_matches(hit, all, phrase) })
    and every name: Text, at: Size {
      if versions.newest(index.catalogs, name) is some(location) and location.segment < count {
        if is_match(all, location, phrase, at) { has_hit(hits, name) }
      }
    }
}

spec fn are_in_order(pages: [PageEntry]) -> Bool {
  every i in 0..pages.size {
    every j in i..pages.size { pages[i].start <= pages[j].start }
  }
}

spec fn is_in_page(pages: [PageEntry], page: Int, position: Int) -> Bool {
  0 <= page < pages.size
    and pages[page].start <= position
    and (page == pages.size - 1 or position < pages[page + 1].start)
}

// Whether no page has starts on both sides of index `at`.
spec fn is_between_pages(pages: [PageEntry], starts: [Size], at: Int) -> Bool {
  not 0 < at < starts.size or any entry in pages { starts[at - 1] < entry.start <= starts[at] }
}

// Whether the starts in this page are just those from index `from` up to `to`.
spec fn is_run(pages: [PageEntry], page: Int, starts: [Size], from: Int, to: Int) -> Bool {
  every i, start in starts { is_in_page(pages, page, start) == (from <= i < to) }
}

// Whether `in_page` has the starts that are in this page, counted from its first group.
spec fn are_starts_in(in_page: [Size], pages: [PageEntry], page: Int, starts: [Size]) -> Bool {
  0 <= page < pages.size and not in_page.is_empty() and is_rising(in_page) and every at: Size {
    position = pages[page].start + at
    in_page.has(at) == (is_in_page(pages, page, position) and phrases.is_listed(starts, position))
  }
}

// Whether these are the hits for the first `count` of a segment's starts.
spec fn are_split(hits: [Hit], index: Index, number: Size, starts: [Size], count: Int) -> Bool {
  if number >= index.segments.size or not 0 <= count <= starts.size { return false }
  pages = index.segments[number].pages
  hits.all_distinct(hit => hit.name)
    and (every hit in hits {
      are_starts_in(hit.starts, pages, hit.location.page, starts)
        and any i in 0..count { is_in_page(pages, hit.location.page, starts[i]) }
    })
    and every name: Text {
      if versions.newest(index.catalogs, name) is some(location) and location.segment == number {
        every i in 0..count {
          if is_in_page(pages, location.page, starts[i]) { has_hit(hits, name) }
        }
      }
    }
}

proof fn one_more_page(
  before: [Hit],
  hits: [Hit],
  index: Index,
  location: Location,
  starts: [Size],
  from: Int,
  to: Int,
) {
  require location.segment < index.segments.size, 0 <= from < to <= starts.size, is_rising(starts)
  require location.page < index.segments[location.segment].pages.size

  spec pages = index.segments[location.segment].pages
  spec name = pages[location.page].name

  require are_in_order(pages), is_run(pages, location.page, starts, from, to)
  require are_split(before, index, location.segment, starts, from)
  require every hit in before { is_newest(index, hit) }
  require if versions.newest(index.catalogs, name) == location {
    hits.last() is some(hit)
      and hits == before + [hit]
      and hit.name == name
      and hit.location == location
      and are_starts_in(hit.starts, pages, location.page, starts)
  } else {
    hits == before
  }

  claim are_split(hits, index, location.segment, starts, to) and is_between_pages(pages, starts, to)

  prove is_in_page(pages, location.page, starts[from])
    and is_in_page(pages, location.page, starts[to - 1])
  prove to == starts.size or not is_in_page(pages, location.page, starts[to])
  prove every other: Text {
    if versions.newest(index.catalogs, other) is some(found) and found.segment == location.segment {
      every i in from..to {
        if is_in_page(pages, found.page, starts[i]) { has_hit(hits, other) }
      }
    }
  } by {
    index.newest_has_its_name(other)
  }
}

proof fn pages_are_in_order(pages: [PageEntry], contents: Contents) {
  require segments.is_laid_out(pages, contents.pages, contents.pairs, contents.spelling)

  claim are_in_order(pages)
}

proof fn starts_are_a_scan(
  pages: [PageEntry],
  contents: Contents,
  phrase: [u8],
  starts: [Size],
  page: Int,
  at: Size,
) {
  require segments.is_laid_out(pages, contents.pages, contents.pairs, contents.spelling),
    contents.pairs.size <= 1 << 56
  require phrases.are_matches(starts, contents.pairs, phrase),
    phrase.size > 0,
    0 <= page < pages.size

  spec position = pages[page].start + at
  spec text = loose.spelled(contents.pages[page].text, contents.spelling)
  claim plain_scan.is_match(text, phrase, at)
    == (is_in_page(pages, page, position) and phrases.is_listed(starts, position))

  if at < groups.count(text) {
    plain_scan.pairs_match_as_a_scan(contents.pairs, pages[page].start, text, phrase, at)
  }
}

proof fn one_more_segment(
  hits: [Hit],
  more: [Hit],
  index: Index,
  all: [Contents],
  phrase: [u8],
  number: Size,
  starts: [Size],
) {
  require number < index.segments.size, number < all.size, phrase.size > 0

  spec pages = index.segments[number].pages
  spec contents = all[number]

  require segments.is_laid_out(pages, contents.pages, contents.pairs, contents.spelling),
    contents.pairs.size <= 1 << 56
  require phrases.are_matches(starts, contents.pairs, phrase)
  require are_hits_before(hits, index, all, phrase, number),
    are_split(more, index, number, starts, starts.size)
  require every hit in hits { is_newest(index, hit) and hit.location.segment < number }
  require every hit in more { is_newest(index, hit) and hit.location.segment == number }

  claim are_hits_before(hits + more, index, all, phrase, number + 1)

  prove every hit in more { has_its_matches(hit, all, phrase) } by {
    prove every at: Size {
      hit.starts.has(at) == is_match(all, hit.location, phrase, at)
    } by {
      starts_are_a_scan(pages, contents, phrase, starts, hit.location.page, at)
    }
  }

  prove every name: Text, at: Size {
    if versions.newest(index.catalogs, name) is some(location)
        and location.segment == number
        and is_match(all, location, phrase, at) {
      has_hit(more, name)
    }
  } by {
    if versions.newest(index.catalogs, name) is some(found) {
      starts_are_a_scan(pages, contents, phrase, starts, found.page, at)
    }
  }
}

proof fn order_is_ignored(
  sorted: [Hit],
  hits: [Hit],
  index: Index,
  all: [Contents],
  phrase: [u8],
  count: Int,
) {
  require is_permutation(sorted, hits), are_hits_before(hits, index, all, phrase, count)

  claim are_hits_before(sorted, index, all, phrase, count)
}
