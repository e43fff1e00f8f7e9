// The catalog says which file holds the sketch of each scope and span.
import bytes { Bytes }
import sha256
import ./calendar { Hour, Period, Span }
import ./cover
import ./history { Slot }
import ./query { Scope }
import ./sketch { Capacity }
import ./truth { Facts }

const digest_size = 32

// The SHA-256 of a file, which is both its name and its checksum.
pub type Digest = [u8; digest_size]

pub type Catalog {
  pub readonly capacity: Capacity,
  pub readonly files: Map<Scope, Map<Span, Digest>>,
}
  // Each hour has its day and its week, and each scope has an hour. A saved catalog is tested
  // against these as it's read.
  claim every _, spans in @files { has_days_and_weeks(spans) and has_an_hour(spans) }

spec fn has_days_and_weeks(spans: Map<Span, Digest>) -> Bool {
  every span, _ in spans {
    if span.level is :hour {
      spans.has(Span.around(span.start, :day)) and spans.has(Span.around(span.start, :week))
    }
  }
}

spec fn has_an_hour(spans: Map<Span, Digest>) -> Bool {
  any span, _ in spans { span.level is :hour }
}

Catalog is Bytes { is_saved = true }

pub fn Catalog.new(capacity: Capacity) -> Catalog { Catalog { capacity, files: Map() } }

pub fn Catalog.get(self, scope: Scope, span: Span) -> Digest? { (try @files.get(scope)).get(span) }

// Whether every hour, day and week, of every show and of the station, has the file that it should.
pub spec fn Catalog.is_true_to(self, facts: Facts) -> Bool {
  every slot: Slot { facts.agree_with(slot, @get(slot.0, slot.1), @capacity) }
}

// Whether each hour comes with its day and week, and each scope with an hour.
pub spec fn is_whole(entries: Map<Slot, Digest>) -> Bool {
  every slot, _ in entries { is_supported(slot, entries) }
}

pub spec fn is_supported(slot: Slot, entries: Map<Slot, Digest>) -> Bool {
  (scope, span) = slot
  if span.level is :hour {
    entries.has((scope, Span.around(span.start, :day)))
      and entries.has((scope, Span.around(span.start, :week)))
  } else {
    any other, _ in entries { other.0 == scope and other.1.level is :hour }
  }
}

pub fn Catalog.put_all(edit self, entries: Map<Slot, Digest>) {
  proved require is_whole(entries)
  claim @capacity == old @capacity
  claim every slot: Slot {
    @get(slot.0, slot.1) == (entries.get(slot) else (old self).get(slot.0, slot.1))
  }

  spec before = @files
  for (scope, span), digest in entries {
    invariant every slot: Slot {
      lookup(@files, slot)
        == if entries.has(slot) and not _rest.has(slot) {
          entries.get(slot)
        } else {
          lookup(before, slot)
        }
    }

    invariant every known, _ in @files {
      before.has(known) or any slot, _ in entries { slot.0 == known }
    }

    @files.get_or_insert(scope, Map())[span] = digest
  }

  prove every scope, spans in @files { has_days_and_weeks(spans) and has_an_hour(spans) } by {
    prove every span: Span { spans.get(span) == lookup(@files, (scope, span)) }
    prove every span: Span {
      spans.has(span)
        == (entries.has((scope, span)) or (before.get(scope) is some(had) and had.has(span)))
    }

    prove every span, _ in spans {
      if span.level is :hour {
        spans.has(Span.around(span.start, :day)) and spans.has(Span.around(span.start, :week))
      }
    } by {
      if entries.has((scope, span)) {
        prove is_supported((scope, span), entries)
      } else {
        prove has_days_and_weeks(before[scope])
      }
    }

    if before.has(scope) {
      prove has_an_hour(before[scope])
    } else {
      prove any slot, _ in entries { slot.0 == scope and slot.1.level is :hour }
    }
  }
}

spec fn lookup(files: Map<Scope, Map<Span, Digest>>, slot: Slot) -> Digest? {
  (try files.get(slot.0)).get(slot.1)
}

pub fn Catalog.digests(self) -> Set<Digest> {
  claim every slot: Slot {
    if @get(slot.0, slot.1) is some(digest) { result.has(digest) }
  }

  var digests = Set<Digest>()
  for _, spans in @files { digests.extend(spans.values()) }
  digests
}

// A catalog that was read from its file has them in the order of their labels.
pub fn Catalog.shows(self) -> List<Scope> { @files.keys().filter(scope => scope is :show(_)) }

pub fn Catalog.recorded_hours(self, scope: Scope) -> List<Hour> {
  claim result.is_empty() == not @files.has(scope)
  claim every hour: Hour {
    result.has(hour) == (@get(scope, Span.around(hour, :hour)) is not none)
  }

  spans = @files.get(scope) else return []
  spans.keys().filter(span => span.level is :hour).map(span => span.start)
}

// Whether the files' spans hold every hour of the period that the scope has, and no other.
pub spec fn Catalog.is_covered_by(
  self,
  files: [(Span, Digest)],
  scope: Scope,
  period: Period,
) -> Bool {
  every hour: Hour {
    if @get(scope, Span.around(hour, :hour)) is not none {
      period.contains(hour) == any file in files { file.0.contains(hour) }
    }
  }
}

// Returns the fewest files that hold just this scope's hours in the period.
pub fn Catalog.cover(self, scope: Scope, period: Period) -> List<(Span, Digest)> {
  claim never panics
  claim @is_covered_by(result, scope, period)
  claim every file in result { @get(scope, file.0) == file.1 }
  claim result.map(file => file.0) == cover.fewest_spans(@recorded_hours(scope), period)

  cover.fewest_spans(@recorded_hours(scope), period).map(span => {
    (span, @get(scope, span) else panic("an hour is always saved with its day and week"))
  })
}

// Whether the file starts with the checksum of the rest.
spec fn is_checked(contents: [u8]) -> Bool {
  contents.size >= digest_size and contents[..digest_size] == sha256.sha256(contents[digest_size..])
}

// Entries are sorted, so that the bytes don't depend on the order of the imports.
pub fn Catalog.encode(self) -> List<u8> {
  claim is_checked(result) and bytes.spells(result[digest_size..], @sorted())

  body = bytes.encode(@sorted())
  contents = concat([sha256.sha256(body), body])
  contents
}

fn Catalog.sorted(self) -> Catalog {
  claim result.capacity == @capacity
  claim every slot: Slot { result.get(slot.0, slot.1) == @get(slot.0, slot.1) }

  var files = Map<Scope, Map<Span, Digest>>()
  scopes = @files.keys().sorted_by(scope => scope.label())
  for at, scope in scopes {
    invariant every done in scopes[..at] { files.has(done) }
    invariant every done, spans in files {
      @files.get(done) is some(had) and has_same_files(spans, had)
    }

    files[scope] = sorted_by_time(@files[scope])
  }

  Catalog { capacity: @capacity, files }
}

spec fn has_same_files(one: Map<Span, Digest>, other: Map<Span, Digest>) -> Bool {
  every span: Span { one.get(span) == other.get(span) }
}

fn sorted_by_time(spans: Map<Span, Digest>) -> Map<Span, Digest> {
  claim has_same_files(result, spans)

  Map.of_pairs(
    spans.map((span, digest) => (span, digest)).sorted_by(((span, _)) => (span.start, span.end()))
  )
}

pub fn Catalog.decode(contents: [u8]) -> Catalog? {
  claim if result is not none { is_checked(contents) }
  claim if is_checked(contents) {
    identical(result, bytes.try_decode<Catalog>(contents[digest_size..]))
  }

  body = try contents.slice(digest_size, contents.size)
  if not contents.starts_with(sha256.sha256(body)) { return none }
  bytes.try_decode<Catalog>(body)
}

pub proof fn a_saved_catalog_reads_back(saved: Catalog, slot: Slot) {
  claim if saved.encode() returns contents {
    if Catalog.decode(contents) returns loaded {
      loaded is some(again)
        and again.capacity == saved.capacity
        and again.get(slot.0, slot.1) == saved.get(slot.0, slot.1)
    }
  }

  prove every again: Catalog {
    if bytes.is_copy(again, saved.sorted()) {
      again.capacity == saved.capacity
        and again.get(slot.0, slot.1) == saved.sorted().get(slot.0, slot.1)
    }
  }
}
