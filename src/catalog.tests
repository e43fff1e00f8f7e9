fn catalog_of(entries: [(Scope, Hour)]) -> Catalog {
  var catalog = Catalog.new(8)
  for (scope, hour) in entries {
    spans = calendar.Level.all.map(level => Span.around(hour, level))
    catalog.put_all(Map.of(spans, span => ((scope, span), sha256.sha256(span.label()))))
  }

  catalog
}

test "each scope is covered by its own hours" {
  catalog = catalog_of([(:show("jazz"), 5), (:station, 5), (:station, 30)])
  monday = Period { start: 0, end: 24 }
  expect catalog.cover(:show("jazz"), monday)
    == [(Span.around(5, :week), sha256.sha256("0001-W01"))]
  expect catalog.cover(:station, monday) == [(Span.around(5, :day), sha256.sha256("0001-01-01"))]
  expect catalog.cover(:show("news"), monday).is_empty()
}

test "a catalog reads back, and its bytes don't depend on its history" (
  entries: List<(Scope, Hour)>,
) {
  catalog = catalog_of(entries)
  expect Catalog.decode(catalog.encode()) == catalog
  expect catalog_of(entries.reversed()).encode() == catalog.encode()
}

test "a catalog that's cut short or has a changed byte is refused" {
  contents = catalog_of([(:show("jazz"), 5)]).encode()
  for at in 0..contents.size {
    var changed = copy contents
    changed[at] ^= 1
    expect Catalog.decode(changed) is none
    expect Catalog.decode(contents[..at]) is none
  }
}

// This is saved as a Catalog is, but nothing stops it from lacking an entry.
data UncheckedCatalog { capacity: Capacity, files: Map<Scope, Map<Span, Digest>> }

UncheckedCatalog is Bytes

fn read_with_only(levels: [calendar.Level]) -> Catalog? {
  spans = Map.of(levels, level => (Span.around(30, level), sha256.sha256("")))
  files = Map.of_pairs([(Scope.station, spans)])
  body = bytes.encode(UncheckedCatalog { capacity: 8, files })
  Catalog.decode(concat([sha256.sha256(body), body]))
}

test "a catalog that lacks an hour, its day or its week is refused, despite its checksum" {
  expect read_with_only([:hour, :day, :week]) is not none
  expect read_with_only([:hour, :day]) is none
  expect read_with_only([:hour, :week]) is none
  expect read_with_only([:day, :week]) is none
  expect read_with_only([]) is none
}
