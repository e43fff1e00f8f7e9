// The catalog says which file holds the sketch of each audience and span.
import bytes { Bytes }
import sha256
import ./calendar { Hour, Period, Span }
import ./cover
import ./query { Audience }
import ./sketch { Capacity }

const digest_size = 32

// The SHA-256 of a file, which is both its name and its checksum.
pub type Digest = [u8; digest_size]

pub type Catalog {
  pub readonly capacity: Capacity,
  pub readonly files: Map<Audience, Map<Span, Digest>>,
}

Catalog is Bytes { is_saved = true }

pub fn Catalog.new(capacity: Capacity) -> Catalog { Catalog { capacity, files: Map() } }

pub fn Catalog.get(self, audience: Audience, span: Span) -> Digest? {
  (try @files.get(audience)).get(span)
}

pub fn Catalog.put(edit self, audience: Audience, span: Span, digest: Digest) {
  @files.get_or_insert(audience, Map())[span] = digest
}

pub fn Catalog.digests(self) -> Set<Digest> {
  var digests = Set<Digest>()
  for _, spans in @files { digests.extend(spans.values()) }
  digests
}

pub fn Catalog.recorded_hours(self, audience: Audience) -> List<Hour> {
  spans = @files.get(audience) else return []
  spans.keys().filter(span => span.level is :hour).map(span => span.start)
}

// Returns the fewest files that hold just this audience's hours in the period.
pub fn Catalog.cover(self, audience: Audience, period: Period) -> List<(Span, Digest)> {
  cover.fewest_spans(@recorded_hours(audience), period).map(span => {
    (span, @get(audience, span) else panic("an hour is always saved with its day and week"))
  })
}

// Entries are sorted, so that the bytes don't depend on the order of the imports.
pub fn Catalog.encode(self) -> List<u8> {
  var ordered = Catalog.new(@capacity)
  for audience in @files.keys().sorted_by(audience => audience.label()) {
    entries = @files[audience].map((span, digest) => (span, digest))
    ordered.files[audience] =
      Map.of_pairs(entries.sorted_by(((span, _)) => (span.start, span.end())))
  }

  body = bytes.encode(ordered)
  concat([sha256.sha256(body), body])
}

pub fn Catalog.decode(contents: [u8]) -> Catalog? {
  body = try contents.slice(digest_size, contents.size)
  if not contents.starts_with(sha256.sha256(body)) { return none }
  bytes.try_decode<Catalog>(body)
}
