// Answers a query from the sketches of its audiences. `evaluate` finds its listeners from scratch.
// Once only a few candidates can matter, it has `among` ask the other operands about just those.
part of query

// Each level of a query holds its own candidates, so with more a deep one could take gigabytes.
const max_candidates = 32_768

// Whether each sketch holds just its audience's listeners, up to its cutoff.
pub spec fn are_samples(sketches: Map<Audience, Sketch>, past: [Listen]) -> Bool {
  every audience, sample in sketches {
    every hash: Hash {
      sample.hashes.has(hash) == (hash < sample.cutoff and audience.listeners(past).has(hash))
    }
  }
}

// Whether the sketch holds just the listeners that the query asks for, up to its cutoff.
pub spec fn Query.is_sampled_by(self, sample: Sketch, past: [Listen]) -> Bool {
  every hash: Hash {
    sample.hashes.has(hash) == (hash < sample.cutoff and @selects(hash, past))
  }
}

pub fn Query.evaluate(self, sketches: Map<Audience, Sketch>) -> Sketch {
  proved require every audience: Audience {
    if @names(audience) { sketches.has(audience) }
  }

  claim every facts: Facts {
    if are_samples(sketches, facts.past) { @is_sampled_by(result, facts.past) }
  }

  // It's cut off at the first hash that any of its audiences discarded.
  claim every audience, sample in sketches {
    if @names(audience) { result.cutoff <= sample.cutoff }
  }

  claim any audience, sample in sketches { @names(audience) and result.cutoff == sample.cutoff }

  match self {
    :audience(audience) => sketches[audience]
    :combined(operation, first, rest) => {
      var combined = first.evaluate(sketches)
      for at, operand in rest {
        invariant every facts: Facts {
          if are_samples(sketches, facts.past) {
            every hash: Hash {
              combined.hashes.has(hash)
                == (hash < combined.cutoff
                  and chain_selects(
                    operation,
                    first.selects(hash, facts.past),
                    rest[..at].count(done => done.selects(hash, facts.past)),
                    at,
                  ))
            }
          }
        }

        // After `and` or `except`, only the listeners who are left matter.
        next = if operation is :union or combined.hashes.size > max_candidates {
          operand.evaluate(sketches)
        } else {
          operand.among(combined, sketches)
        }

        combined = sketch.combine(operation, combined, next)
      }

      combined
    }
  }
}

// Returns the candidates whom the query asks for.
fn Query.among(self, candidates: Sketch, sketches: Map<Audience, Sketch>) -> Sketch {
  proved require every audience: Audience {
    if @names(audience) { sketches.has(audience) }
  }

  claim every facts: Facts {
    if are_samples(sketches, facts.past) {
      every hash: Hash {
        result.hashes.has(hash)
          == (hash < result.cutoff and candidates.hashes.has(hash) and @selects(hash, facts.past))
      }
    }
  }

  claim result.cutoff <= candidates.cutoff and every audience, sample in sketches {
    if @names(audience) { result.cutoff <= sample.cutoff }
  }

  claim result.cutoff == candidates.cutoff
    or any audience, sample in sketches { @names(audience) and result.cutoff == sample.cutoff }

  match self {
    :audience(audience) => sketch.combine(:intersection, candidates, sketches[audience])
    :combined(:union, first, rest) => {
      // `a or b` is every candidate but those in `candidates except a except b`.
      not_in_first = sketch.combine(:difference, candidates, first.among(candidates, sketches))
      in_no_operand = narrowed(not_in_first, :difference, rest, sketches)
      sketch.combine(:difference, candidates, in_no_operand)
    }
    :combined(operation, first, rest) =>
      narrowed(first.among(candidates, sketches), operation, rest, sketches)
  }
}

// Returns `candidates and a and b`, or `candidates except a except b`. Each operand is only asked
// about the candidates who are left, and in a long chain they soon become few.
fn narrowed(
  take candidates: Sketch,
  operation: Operation,
  operands: [Query],
  sketches: Map<Audience, Sketch>,
) -> Sketch {
  proved require operation is not :union
  proved require every audience: Audience {
    if any_names(operands, audience) { sketches.has(audience) }
  }

  claim every facts: Facts {
    if are_samples(sketches, facts.past) {
      is_narrowed(result, old candidates, operation, operands, facts.past)
    }
  }

  claim result.cutoff <= (old candidates).cutoff and every audience, sample in sketches {
    if any_names(operands, audience) { result.cutoff <= sample.cutoff }
  }

  claim result.cutoff == (old candidates).cutoff or any audience, sample in sketches {
    any_names(operands, audience) and result.cutoff == sample.cutoff
  }

  var left = candidates
  for operand in operands {
    left = sketch.combine(operation, left, operand.among(left, sketches))
  }

  left
}

// Whether `left` holds just the candidates that the operands leave, up to its cutoff.
spec fn is_narrowed(
  left: Sketch,
  candidates: Sketch,
  operation: Operation,
  operands: [Query],
  past: [Listen],
) -> Bool {
  every hash: Hash {
    matching = operands.count(operand => operand.selects(hash, past))
    is_left = chain_selects(operation, candidates.hashes.has(hash), matching, operands.size)
    left.hashes.has(hash) == (hash < left.cutoff and is_left)
  }
}

spec fn any_names(operands: [Query], audience: Audience) -> Bool {
  any operand in operands { operand.names(audience) }
}
