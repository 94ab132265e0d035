// An index as it was at one moment: its open segments, and which of their pages count.
import ./segment { Page, Segment }
import ./versions { Catalog, Location }

pub type Index {
  pub readonly segments: List<Segment>,
  pub readonly catalogs: List<Catalog>,
  pub readonly withdrawn: Set<Text>,
}

// The segments are in order from oldest to newest.
pub fn Index.of(take segments: List<Segment>, take withdrawn: Set<Text>) -> Index {
  catalogs = List.filled_by(segments.size, number => catalog_of(segments[number], number))
  Index { segments, catalogs, withdrawn }
}

fn catalog_of(segment: Segment, number: Size) -> Catalog {
  var catalog: Catalog = Map()
  for page, entry in segment.pages {
    catalog[entry.name] = :stored(Location { segment: number, page })
  }

  for name in segment.gone { catalog[name] = :gone }
  catalog
}

pub fn Index.locate(self, name: Str) -> Location? { versions.current(@catalogs, name) }

pub fn Index.read_page(self, location: Location) -> Page {
  @segments[location.segment].read_page(location.page)
}

// Returns the names of the pages that are searched.
pub fn Index.page_names(self) -> List<Text> {
  versions.mentioned(@catalogs).keys().filter(name => @locate(name) is not none).sorted()
}
