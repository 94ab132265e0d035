// Decides which copy of a page counts, when several segments mention it.

// A segment's place in the index, from oldest to newest, and a page's number in that segment.
pub data Location { segment: Size, page: Size }

// `gone` hides the copies in older segments.
pub type Entry = stored(Location) | gone

// What one segment says of each page that it mentions.
pub type Catalog = Map<Text, Entry>

pub spec fn newest(catalogs: [Catalog], name: Str) -> Location? {
  if catalogs.size == 0 { return none }
  match catalogs[catalogs.size - 1].get(name) {
    some(:stored(location)) => location
    some(:gone) => none
    none => newest(catalogs[..catalogs.size - 1], name)
  }
}

// Returns the copy of a page that's searched, or none if it's gone or was never there.
pub fn current(catalogs: [Catalog], name: Str) -> Location? {
  claim result == newest(catalogs, name)

  // It's never a copy that a later segment has replaced or hidden.
  claim if result is some(location) {
    any i in 0..catalogs.size {
      catalogs[i].get(name) is some(:stored(stored))
        and stored == location
        and every later in i + 1..catalogs.size { not catalogs[later].has(name) }
    }
  }

  for i in reverse 0..catalogs.size {
    match catalogs[i].get(name) {
      some(:stored(location)) => return location
      some(:gone) => return none
      none => {}
    }
  }

  none
}

// Returns the name of each page that any of the catalogs mentions.
pub fn mentioned(catalogs: [Catalog]) -> Set<Text> {
  claim every name: Text {
    result.has(name) == any catalog in catalogs { catalog.has(name) }
  }

  var names = Set<Text>()
  for catalog in catalogs {
    for name, _ in catalog { names.add(name) }
  }

  names
}

// Returns what one segment has to hold, to replace all but the oldest `kept`.
pub fn merged(catalogs: [Catalog], kept: Size) -> Catalog {
  require kept <= catalogs.size

  // Each page has the same copy as before, and one that was gone stays gone.
  claim every name: Text {
    newest(catalogs[..kept] + [result], name) == newest(catalogs, name)
  }

  // Nothing is kept of a page that's gone, but a mark where an older copy has to be hidden.
  claim every name, entry in result {
    if newest(catalogs, name) is none {
      entry is :gone and newest(catalogs[..kept], name) is not none
    }
  }

  var catalog: Catalog = Map()
  names = mentioned(catalogs[kept..])
  for name in names {
    invariant every other: Text {
      is_done = names.has(other) and not _rest.has(other)
      catalog.get(other) == if is_done { merged_entry(catalogs, kept, other) } else { none }
    }

    if current(catalogs, name) is some(location) {
      catalog[name] = :stored(location)
    } else if current(catalogs[..kept], name) is not none {
      catalog[name] = :gone
    }
  }

  prove every name: Text {
    newest(catalogs[..kept] + [catalog], name) == newest(catalogs, name)
  } by {
    if not names.has(name) { unmentioned_is_unchanged(catalogs, kept, name) }
  }

  catalog
}

spec fn merged_entry(catalogs: [Catalog], kept: Size, name: Str) -> Entry? {
  require kept <= catalogs.size

  if newest(catalogs, name) is some(location) { return :stored(location) }
  if newest(catalogs[..kept], name) is none { none } else { :gone }
}

proof fn unmentioned_is_unchanged(catalogs: [Catalog], kept: Size, name: Str) {
  require kept <= catalogs.size, every catalog in catalogs[kept..] { not catalog.has(name) }

  claim newest(catalogs, name) == newest(catalogs[..kept], name)

  if kept < catalogs.size {
    unmentioned_is_unchanged(catalogs[..catalogs.size - 1], kept, name)
  }
}
