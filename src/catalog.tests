fn catalog_of(entries: [(Audience, Hour)]) -> Catalog {
  var catalog = Catalog.new(8)
  for (audience, hour) in entries {
    for level in calendar.Level.all {
      span = Span.around(hour, level)
      catalog.put(audience, span, sha256.sha256(span.label()))
    }
  }

  catalog
}

test "each audience is covered by its own hours" {
  catalog = catalog_of([(:show("jazz"), 5), (:station, 5), (:station, 30)])
  monday = Period { start: 0, end: 24 }
  expect catalog.cover(:show("jazz"), monday)
    == [(Span.around(5, :week), sha256.sha256("0001-W01"))]
  expect catalog.cover(:station, monday) == [(Span.around(5, :day), sha256.sha256("0001-01-01"))]
  expect catalog.cover(:show("news"), monday).is_empty()
}

test "a catalog reads back, and its bytes don't depend on its history" (
  entries: List<(Audience, Hour)>,
) {
  catalog = catalog_of(entries)
  expect Catalog.decode(catalog.encode()) == catalog
  expect catalog_of(entries.reversed()).encode() == catalog.encode()
}

test "a catalog that's cut short or has a changed byte is refused" {
  contents = catalog_of([(:show("jazz"), 5)]).encode()
  for at in 0..contents.size {
    var changed = copy contents
    changed[at] ^= 1
    expect Catalog.decode(changed) is none
    expect Catalog.decode(contents[..at]) is none
  }
}
