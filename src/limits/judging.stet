// Gives many hashes at once the verdicts that `verdict_on` defines.
part of limits

// Counting this many `needed` flags is taken to cost as much as one search for a hash. It only
// affects speed.
const flags_per_search = 64

// The hashes are judged together, since each show is likely to hold only a few of them. Only the
// verdicts that are `needed` have to be right.
fn judge(
  asked: Query,
  hashes: [Int],
  needed: [Bool],
  sketches: Map<Audience, Sketch>,
) -> List<Verdict> {
  proved require has_operands(sketches, asked), is_increasing(hashes), needed.size == hashes.size
  claim result.size == hashes.size
  claim every at, hash in hashes {
    if needed[at] { result[at] == verdict_on(asked, hash, sketches) }
  }

  match asked {
    :audience(station) if station.scope is :station =>
      judge_station(station, hashes, needed, sketches)
    :audience(show) => judge_show(sketches[show], hashes, needed)
    :combined(operation, first, rest) => {
      var verdicts = judge(first, hashes, needed, sketches)
      for done, operand in rest {
        invariant every at, hash in hashes {
          if needed[at] {
            verdicts[at] == chain_verdict(
              operation,
              verdict_on(first, hash, sketches),
              rest[..done].count(other => verdict_on(other, hash, sketches) is :yes),
              rest[..done].count(other => verdict_on(other, hash, sketches) is :no),
              done,
            )
          }
        }

        open = still_needed(operation, verdicts, needed)
        verdicts = join_all(operation, verdicts, judge(operand, hashes, open, sketches))
      }

      verdicts
    }
  }
}

// No later operand can change a yes in a chain of `or`, or a no in any other.
fn final_verdict(operation: Operation) -> Verdict {
  if operation is :union { :yes } else { :no }
}

simd fn still_needed(operation: Operation, so_far: [Verdict], needed: [Bool]) -> List<Bool> {
  proved require so_far.size == needed.size
  claim result.size == so_far.size
  claim every at, verdict in so_far {
    result[at] == (needed[at] and verdict != final_verdict(operation))
  }

  settled = final_verdict(operation)
  var open = copy needed
  for at, verdict in so_far { open[at] = open[at] & (verdict != settled) }
  open
}

// Whoever heard a show also heard the station, but only in the same hours.
fn judge_station(
  station: Audience,
  hashes: [Int],
  needed: [Bool],
  sketches: Map<Audience, Sketch>,
) -> List<Verdict> {
  proved require sketches.has(station), is_increasing(hashes), needed.size == hashes.size
  claim result.size == hashes.size
  claim every at, hash in hashes {
    not needed[at]
      or result[at]
        == if has_heard(hash, station.hours, sketches) {
          :yes
        } else {
          shows_verdict(sketches[station], hash)
        }
  }

  // A query only ever counts someone who's in one of its audiences. So if those all lie within the
  // station's hours, everyone who's judged has heard it, even a stranger whom no sketch holds.
  if sketches.all((audience, _) => audience.hours.lies_within(station.hours)) {
    return List.filled(hashes.size, Verdict.yes)
  }

  var verdicts = judge_show(sketches[station], hashes, needed)
  for audience, sample in sketches {
    invariant every at, hash in hashes {
      not needed[at]
        or verdicts[at]
          == if any done, kept in sketches {
            not _rest.has(done) and done.hours.lies_within(station.hours) and holds(kept, hash)
          } {
            :yes
          } else {
            shows_verdict(sketches[station], hash)
          }
    }

    // An empty sketch would confirm nobody, and the station's own has been searched already.
    if audience.hours.lies_within(station.hours)
        and not sample.hashes.is_empty()
        and audience != station {
      confirm_held(edit verdicts, sample, hashes, still_needed(:union, verdicts, needed))
    }
  }

  verdicts
}

fn judge_show(show: Sketch, hashes: [Int], needed: [Bool]) -> List<Verdict> {
  proved require is_increasing(hashes), needed.size == hashes.size
  claim result.size == hashes.size
  claim every at, hash in hashes {
    if needed[at] { result[at] == shows_verdict(show, hash) }
  }

  decided = hashes.partition_point(hash => show.is_exact() or hash < show.cutoff)
  var verdicts = List.filled(decided, Verdict.no)
  verdicts.grow_to(hashes.size, :unknown)
  confirm_held(edit verdicts, show, hashes, needed)
  verdicts
}

// Says yes of each needed hash that the sketch holds.
fn confirm_held(edit verdicts: List<Verdict>, sample: Sketch, hashes: [Int], needed: [Bool]) {
  proved require is_increasing(hashes), verdicts.size == hashes.size, needed.size == hashes.size
  claim verdicts.size == hashes.size
  claim every at, hash in hashes {
    verdicts[at] == if needed[at] and holds(sample, hash) { :yes } else { (old verdicts)[at] }
  }

  (some(first), some(last)) = (hashes.first(), hashes.last()) else return
  start = sample.hashes.partition_point(held => held < first)
  end = sample.hashes.partition_point(held => held <= last)
  held = sample.hashes[start..end]
  reach = hashes.partition_point(hash => hash < sample.cutoff)

  // Only `held` and `hashes[..reach]` can match. The side with fewer is looked up in the other.
  if is_known_to_need_fewer(needed[..reach], held.size) {
    confirm_by_searching_sketch(edit verdicts[..reach], sample, hashes[..reach], needed[..reach])
  } else {
    confirm_by_searching_hashes(edit verdicts, held, hashes, needed)
  }
}

// The flags aren't counted if that would take longer than the searches that it might save.
fn is_known_to_need_fewer(needed: [Bool], searches: Size) -> Bool {
  searches > needed.size / flags_per_search and needed.count(is_needed => is_needed) < searches
}

// Makes one search for each hash that's needed.
fn confirm_by_searching_sketch(
  edit verdicts: [Verdict],
  sample: Sketch,
  hashes: [Int],
  needed: [Bool],
) {
  proved require verdicts.size == hashes.size, needed.size == hashes.size
  claim every at, hash in hashes {
    verdicts[at] == if needed[at] and holds(sample, hash) { :yes } else { (old verdicts)[at] }
  }

  for at, is_needed in needed {
    if is_needed and sample.holds(hashes[at]) { verdicts[at] = :yes }
  }
}

// Makes one search for each hash that's held.
fn confirm_by_searching_hashes(
  edit verdicts: List<Verdict>,
  held: [Hash],
  hashes: [Int],
  needed: [Bool],
) {
  proved require is_increasing(hashes), verdicts.size == hashes.size, needed.size == hashes.size
  claim verdicts.size == hashes.size
  claim every at, hash in hashes {
    is_confirmed = needed[at] and any kept in held { kept == hash }
    verdicts[at] == if is_confirmed { :yes } else { (old verdicts)[at] }
  }

  for sought in held {
    at = hashes.partition_point(hash => hash < sought)
    if at < hashes.size and hashes[at] == sought and needed[at] { verdicts[at] = :yes }
  }
}

fn join_all(operation: Operation, take left: List<Verdict>, right: [Verdict]) -> List<Verdict> {
  proved require left.size == right.size
  claim result.size == right.size
  claim every at, other in right { result[at] == joined(operation, (old left)[at], other) }

  for at, other in right { left[at] = joined(operation, left[at], other) }
  left
}

table joined(operation: Operation, left: Verdict, right: Verdict) -> Verdict {
  :union        | :yes | _    => :yes
  :union        | _    | :yes => :yes
  :union        | :no  | :no  => :no
  :intersection | :no  | _    => :no
  :intersection | _    | :no  => :no
  :intersection | :yes | :yes => :yes
  :difference   | :no  | _    => :no
  :difference   | _    | :yes => :no
  :difference   | :yes | :no  => :yes
  _             | _    | _    => :unknown
}
