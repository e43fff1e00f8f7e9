// What the sketches make certain about a count. A sample stops at the lowest of their cutoffs, but
// the hashes that any of them holds above it are listeners too.
import ./query { Audience, Query }
import ./sketch { Operation, Sketch, hash_space }

// The fewest listeners that a query can have, and the most, if the sketches set any limit to that.
pub data Limits { floor: Int, ceiling: Int? }

// Whether a query asks for a listener, as far as the sketches can tell.
type Verdict = no | unknown | yes

// Stands for anyone whom no sketch holds. It's above every hash, so any cutoff may have hidden it.
const stranger = hash_space

// `sketches` has each audience that the query names, and no other.
pub fn Limits.of(asked: Query, sketches: Map<Audience, Sketch>) -> Limits {
  var verdicts = judge(asked, held_hashes(sketches) + [stranger], sketches)
  on_stranger = verdicts.pop()
  Limits {
    floor: verdicts.count(verdict => verdict is :yes),
    ceiling: if on_stranger == :no { verdicts.count(verdict => verdict is not :no) } else { none },
  }
}

pub fn Limits.nearest(self, listeners: Int) -> Int {
  raised = max(listeners, @floor)
  if @ceiling is some(most) { min(raised, most) } else { raised }
}

fn held_hashes(sketches: Map<Audience, Sketch>) -> List<Int> {
  var held = List<Int>()
  for _, sample in sketches { held.extend(sample.hashes) }
  held.sort()
  held.dedup()
  held
}

// All the hashes are judged together, so that each operand takes one pass and no searches.
fn judge(asked: Query, hashes: [Int], sketches: Map<Audience, Sketch>) -> List<Verdict> {
  match asked {
    :audience(:station) => List.filled(hashes.size, Verdict.yes)
    :audience(show) => judge_show(sketches[show], hashes)
    :combined(operation, first, rest) => {
      var verdicts = judge(first, hashes, sketches)
      for operand in rest {
        others = judge(operand, hashes, sketches)
        for at, other in others { verdicts[at] = joined(operation, verdicts[at], other) }
      }

      verdicts
    }
  }
}

fn judge_show(show: Sketch, hashes: [Int]) -> List<Verdict> {
  var verdicts = List<Verdict>(), next = 0
  for hash in hashes {
    if show.hashes.get(next) == hash {
      verdicts.push(:yes)
      next += 1
    } else {
      verdicts.push(if show.is_exact() or hash < show.cutoff { :no } else { :unknown })
    }
  }

  verdicts
}

table joined(operation: Operation, left: Verdict, right: Verdict) -> Verdict {
  :union        | :yes | _    => :yes
  :union        | _    | :yes => :yes
  :union        | :no  | :no  => :no
  :intersection | :no  | _    => :no
  :intersection | _    | :no  => :no
  :intersection | :yes | :yes => :yes
  :difference   | :no  | _    => :no
  :difference   | _    | :yes => :no
  :difference   | :yes | :no  => :yes
  _             | _    | _    => :unknown
}
