// Answers a query from the sketches of its audiences. `evaluate` finds its listeners from scratch.
// Once only a few candidates can matter, it has `among` ask the other operands about just those.
part of query

// Each level of a query holds its own candidates, so with more a deep one could take gigabytes.
const max_candidates = 32_768

// Whether each sketch holds just its audience's listeners, up to its cutoff.
pub spec fn are_samples(sketches: Map<Audience, Sketch>, past: [Listen]) -> Bool {
  every audience, sample in sketches {
    every hash: Hash {
      sample.hashes.has(hash) == (hash < sample.cutoff and audience.listeners(past).has(hash))
    }
  }
}

// Whether the sketch holds just the listeners that the query asks for, up to its cutoff.
pub spec fn Query.is_sampled_by(self, sample: Sketch, past: [Listen]) -> Bool {
  every hash: Hash {
    sample.hashes.has(hash) == (hash < sample.cutoff and @selects(hash, past))
  }
}

pub fn Query.evaluate(self, sketches: Map<Audience, Sketch>) -> Sketch {
  proved require every audience: Audience {
    if @names(audience) { sketches.has(audience) }
  }

  claim every facts: Facts {
    if are_samples(sketches, facts.past) { @is_sampled_by(result, facts.past) }
  }

  // It's cut off at the first hash that any of its audiences discarded.
  claim every audience, sample in sketches {
    if @names(audience) { result.cutoff <= sample.cutoff }
  }

  claim any audience, sample in sketches { @names(audience) and result.cutoff == sample.cutoff }

  match self {
    :audience(audience) => sketches[audience]
    :combined(operation, first, rest) => {
      var combined = first.evaluate(sketches)
      for at, operand in rest {
        invariant every facts: Facts {
          if are_samples(sketches, facts.past) {
            every hash: Hash {
              combined.hashes.has(hash)
                == (hash < combined.cutoff
                  and chain_selects(
                    operation,
                    first.selects(hash, facts.past),
                    rest[..at].count(done => done.selects(hash, facts.past)),
                    at,
                  ))
            }
          }
        }

        // After `and` or `except`, only the listeners who are left matter.
        next = if operation is :union or combined.hashes.size > max_candidates {
          operand.evaluate(sketches)
        } else {
          operand.among(combined, sketches)
        }

        combined = sketch.combine(operation, combined, next)
      }

      combined
    }
  }
}

// Returns the candidates whom the query asks for. Each operand is only asked about those that are
// still undecided, and in a long chain they soon become few.
fn Query.among(self, candidates: Sketch, sketches: Map<Audience, Sketch>) -> Sketch {
  proved require every audience: Audience {
    if @names(audience) { sketches.has(audience) }
  }

  claim every facts: Facts {
    if are_samples(sketches, facts.past) {
      every hash: Hash {
        result.hashes.has(hash)
          == (hash < result.cutoff and candidates.hashes.has(hash) and @selects(hash, facts.past))
      }
    }
  }

  claim result.cutoff <= candidates.cutoff and every audience, sample in sketches {
    if @names(audience) { result.cutoff <= sample.cutoff }
  }

  claim result.cutoff == candidates.cutoff
    or any audience, sample in sketches { @names(audience) and result.cutoff == sample.cutoff }

  match self {
    :audience(audience) => sketch.combine(:intersection, candidates, sketches[audience])
    :combined(operation, first, rest) => {
      // `a or b` is everyone but `candidates except a except b`.
      is_union = operation is :union
      narrowing = if is_union { Operation.difference } else { operation }
      var left = first.among(candidates, sketches)
      if is_union { left = sketch.combine(:difference, candidates, left) }
      for at, operand in rest {
        invariant every facts: Facts {
          if are_samples(sketches, facts.past) {
            every hash: Hash {
              left.hashes.has(hash)
                == (hash < left.cutoff
                  and candidates.hashes.has(hash)
                  and is_union != chain_selects(
                    operation,
                    first.selects(hash, facts.past),
                    rest[..at].count(done => done.selects(hash, facts.past)),
                    at,
                  ))
            }
          }
        }

        left = sketch.combine(narrowing, left, operand.among(left, sketches))
      }

      if is_union { sketch.combine(:difference, candidates, left) } else { left }
    }
  }
}
