// An index as it was at one moment: its open segments, and which of their pages count.
import ./segment { Contents, Page, Segment }
import ./versions { Catalog, Location }

pub type Index { pub readonly segments: List<Segment>, pub readonly catalogs: List<Catalog> }
  claim @catalogs.size == @segments.size
    and every number, segment in @segments { is_catalog_of(@catalogs[number], segment, number) }

// The catalog mentions just the pages that the segment stores or hides, and says which.
spec fn is_catalog_of(catalog: Catalog, segment: Segment, number: Int) -> Bool {
  every name: Text {
    match catalog.get(name) {
      some(:stored(location)) => location.segment == number
        and segment.pages.get(location.page)?.name == name
        and not segment.gone.has(name)
      some(:gone) => segment.gone.has(name)
      none => not segment.gone.has(name) and every entry in segment.pages { entry.name != name }
    }
  }
}

// Whether each segment is sound, and every read of it so far has agreed with its contents in `all`.
pub spec fn Index.holds(self, all: [Contents]) -> Bool {
  all.size == @segments.size and every number, segment in @segments { segment.holds(all[number]) }
}

pub spec fn page_in(all: [Contents], location: Location) -> Page? {
  (try all.get(location.segment)).pages.get(location.page)
}

// The segments are in order from oldest to newest.
pub fn Index.of(take segments: List<Segment>) -> Index {
  catalogs = List.filled_by(segments.size, number => catalog_of(segments[number], number))
  Index { segments, catalogs }
}

fn catalog_of(segment: Segment, number: Size) -> Catalog {
  claim is_catalog_of(result, segment, number)

  var catalog: Catalog = Map()
  for page, entry in segment.pages {
    invariant every name: Text {
      match catalog.get(name) {
        some(:stored(location)) =>
          location.segment == number and segment.pages.get(location.page)?.name == name
        some(:gone) => false
        none => every earlier in segment.pages[..page] { earlier.name != name }
      }
    }

    catalog[entry.name] = :stored(Location { segment: number, page })
  }

  spec stored = catalog
  for i, name in segment.gone {
    invariant every other: Text {
      if segment.gone[..i].has(other) {
        catalog.get(other) is some(:gone)
      } else {
        catalog.get(other) == stored.get(other)
      }
    }

    catalog[name] = :gone
  }

  catalog
}

pub fn Index.locate(self, name: Str) -> Location? {
  claim result == versions.newest(@catalogs, name)

  versions.current(@catalogs, name)
}

pub proof fn Index.newest_has_its_name(self, name: Str) {
  claim if versions.newest(@catalogs, name) is some(location) {
    @segments.get(location.segment) is some(segment)
      and segment.pages.get(location.page)?.name == name
  }

  prove versions.current(@catalogs, name) == versions.newest(@catalogs, name)
}

pub fn Index.read_page(self, location: Location) -> Page {
  claim every all: List<Contents> {
    if succeeds and @holds(all) { page_in(all, location) == result }
  }

  @segments[location.segment].read_page(location.page)
}

// Returns the names of the pages that are searched.
pub fn Index.page_names(self) -> List<Text> {
  claim every name: Text {
    if versions.newest(@catalogs, name) is not none { result.has(name) }
  }

  versions.mentioned(@catalogs).keys().filter(name => @locate(name) is not none).sorted()
}
