fn stored(segment: Size) -> Entry { :stored(Location { segment, page: 0 }) }

test "the newest segment that mentions a page decides" {
  catalogs: List<Catalog> = [
    Map.of_pairs([("kept", stored(0)), ("changed", stored(0)), ("removed", stored(0))]),
    Map.of_pairs([("changed", stored(1)), ("removed", Entry.gone), ("back", Entry.gone)]),
    Map.of_pairs([("back", stored(2))]),
  ]

  expect current(catalogs, "kept")?.segment == 0
  expect current(catalogs, "changed")?.segment == 1
  expect current(catalogs, "back")?.segment == 2
  expect current(catalogs, each("removed", "unknown")) is none
}

test "a page stays marked as gone until a merge takes in its last copy" {
  catalogs: List<Catalog> = [
    Map.of_pairs([("old", stored(0)), ("kept", stored(0))]),
    Map.of_pairs([("brief", stored(1))]),
    Map.of_pairs([("old", Entry.gone), ("brief", Entry.gone)]),
  ]

  expect merged(catalogs, 1) == Map.of_pairs([("old", Entry.gone)])
  expect merged(catalogs, 0) == Map.of_pairs([("kept", stored(0))])
}
