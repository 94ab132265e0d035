// Decides which copy of a page counts, when several segments mention it.

// A segment's place in the index, from oldest to newest, and a page's number in that segment.
pub data Location { segment: Size, page: Size }

// `gone` hides the copies in older segments.
pub type Entry = stored(Location) | gone

// What one segment says of each page that it mentions.
pub type Catalog = Map<Text, Entry>

spec fn newest(catalogs: [Catalog], name: Str) -> Location? {
  if catalogs.size == 0 { return none }
  match catalogs[catalogs.size - 1].get(name) {
    some(:stored(location)) => location
    some(:gone) => none
    none => newest(catalogs[..catalogs.size - 1], name)
  }
}

// Returns the copy of a page that's searched, or none if it's gone or was never there.
pub fn current(catalogs: [Catalog], name: Str) -> Location? {
  claim result == newest(catalogs, name)

  // It's never a copy that a later segment has replaced or hidden.
  claim if result is some(location) {
    any i in 0..catalogs.size {
      catalogs[i].get(name) is some(:stored(stored))
        and stored == location
        and every later in i + 1..catalogs.size { not catalogs[later].has(name) }
    }
  }

  for i in reverse 0..catalogs.size {
    invariant newest(catalogs, name) == newest(catalogs[..i], name)

    match catalogs[i].get(name) {
      some(:stored(location)) => return location
      some(:gone) => return none
      none => {}
    }
  }

  none
}

// Returns the name of each page that any of the catalogs mentions.
pub fn mentioned(catalogs: [Catalog]) -> Set<Text> {
  claim every name: Text {
    result.has(name) == any catalog in catalogs { catalog.has(name) }
  }

  var names = Set<Text>()
  for catalog in catalogs {
    for name, _ in catalog { names.add(name) }
  }

  names
}
