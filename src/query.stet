// Questions about audiences, such as `(jazz or "Blues Hour") except news during 2026-10`.
import scan
import ./calendar { Period, When }
import ./history { Listen }
import ./sketch { Hash, Operation, Sketch }
import ./truth { Facts }

// Whose listeners a sketch counts. The whole station has sketches of its own, so that counting
// everyone takes no more files than counting one show.
pub type Scope = station | show(Text)

// A show, or the station, with its own hours. A query can name several audiences of one show.
pub data Audience { scope: Scope, hours: Period = calendar.all_time }

pub type Query =
  | audience(Audience)
  | combined(operation: Operation, first: Query, rest: List<Query>)

const station_word = "all"
const period_word = "during"

// Each level of a query holds its own candidates, so with more a deep one could take gigabytes.
const max_candidates = 32_768

table operation_named(word: Str) -> Operation? {
  "or"     => :union
  "and"    => :intersection
  "except" => :difference
  else     => none
}

pub spec fn Audience.listeners(self, past: [Listen]) -> [Hash] {
  history.listeners(past, @scope, @hours)
}

pub fn Audience.during(self, period: Period) -> Audience {
  Audience { scope: @scope, hours: @hours.overlap(period) }
}

// What a query means: whether it asks for this listener, given all the connections.
pub spec fn Query.selects(self, listener: Hash, past: [Listen]) -> Bool {
  match self {
    :audience(audience) => audience.listeners(past).has(listener)
    :combined(operation, first, rest) => {
      matching = rest.count(operand => operand.selects(listener, past))
      chain_selects(operation, first.selects(listener, past), matching, rest.size)
    }
  }
}

// The listener is in `matching` of the `others`, which are the operands after the first.
spec fn chain_selects(operation: Operation, in_first: Bool, matching: Int, others: Int) -> Bool {
  match operation {
    :union => in_first or matching > 0
    :intersection => in_first and matching == others
    :difference => in_first and matching == 0
  }
}

// Whether this lists everyone whom the query asks for, once each. Its size is then the true count.
pub spec fn Query.is_answered_by(self, people: [Hash], past: [Listen]) -> Bool {
  people.all_distinct(hash => hash)
    and every hash: Hash { people.has(hash) == @selects(hash, past) }
}

pub spec fn Query.names(self, audience: Audience) -> Bool {
  match self {
    :audience(named) => named == audience
    :combined(_, first, rest) => first.names(audience)
      or any operand in rest { operand.names(audience) }
  }
}

// Returns the audiences in the order that they're first named.
pub fn Query.audiences(self) -> Set<Audience> {
  claim every audience: Audience { result.has(audience) == @names(audience) }

  match self {
    :audience(audience) => Set.of([audience])
    :combined(_, first, rest) => {
      var named = first.audiences()
      for operand in rest { named.add_all(operand.audiences()) }

      named
    }
  }
}

pub fn Query.during(self, period: Period) -> Query {
  // It asks the same question of just the connections that were made in the period.
  claim every facts: Facts {
    every hash: Hash {
      result.selects(hash, facts.past) == @selects(hash, history.during(facts.past, period))
    }
  }

  claim every audience: Audience {
    result.names(audience)
      == any named: Audience { @names(named) and audience == named.during(period) }
  }

  match self {
    :audience(audience) => :audience(audience.during(period))
    :combined(operation, first, rest) =>
      :combined(operation, first.during(period), rest.map(operand => operand.during(period)))
  }
}

// Whether each sketch holds just its audience's listeners, up to its cutoff.
pub spec fn are_samples(sketches: Map<Audience, Sketch>, past: [Listen]) -> Bool {
  every audience, sample in sketches {
    every hash: Hash {
      sample.hashes.has(hash) == (hash < sample.cutoff and audience.listeners(past).has(hash))
    }
  }
}

// Whether the sketch holds just the listeners that the query asks for, up to its cutoff.
pub spec fn Query.is_sampled_by(self, sample: Sketch, past: [Listen]) -> Bool {
  every hash: Hash {
    sample.hashes.has(hash) == (hash < sample.cutoff and @selects(hash, past))
  }
}

pub fn Query.evaluate(self, sketches: Map<Audience, Sketch>) -> Sketch {
  proved require every audience: Audience {
    if @names(audience) { sketches.has(audience) }
  }

  claim every facts: Facts {
    if are_samples(sketches, facts.past) { @is_sampled_by(result, facts.past) }
  }

  // It's cut off at the first hash that any of its audiences discarded.
  claim every audience, sample in sketches {
    if @names(audience) { result.cutoff <= sample.cutoff }
  }

  claim any audience, sample in sketches { @names(audience) and result.cutoff == sample.cutoff }

  match self {
    :audience(audience) => sketches[audience]
    :combined(operation, first, rest) => {
      var combined = first.evaluate(sketches)
      for at, operand in rest {
        invariant every facts: Facts {
          if are_samples(sketches, facts.past) {
            every hash: Hash {
              combined.hashes.has(hash)
                == (hash < combined.cutoff
                  and chain_selects(
                    operation,
                    first.selects(hash, facts.past),
                    rest[..at].count(done => done.selects(hash, facts.past)),
                    at,
                  ))
            }
          }
        }

        // After `and` or `except`, only the listeners who are left matter.
        next = if operation is :union or combined.hashes.size > max_candidates {
          operand.evaluate(sketches)
        } else {
          operand.among(combined, sketches)
        }

        combined = sketch.combine(operation, combined, next)
      }

      combined
    }
  }
}

// Returns the candidates whom the query asks for. Each operand is only asked about those that are
// still undecided, and in a long chain they soon become few.
fn Query.among(self, candidates: Sketch, sketches: Map<Audience, Sketch>) -> Sketch {
  proved require every audience: Audience {
    if @names(audience) { sketches.has(audience) }
  }

  claim every facts: Facts {
    if are_samples(sketches, facts.past) {
      every hash: Hash {
        result.hashes.has(hash)
          == (hash < result.cutoff and candidates.hashes.has(hash) and @selects(hash, facts.past))
      }
    }
  }

  claim result.cutoff <= candidates.cutoff and every audience, sample in sketches {
    if @names(audience) { result.cutoff <= sample.cutoff }
  }

  claim result.cutoff == candidates.cutoff
    or any audience, sample in sketches { @names(audience) and result.cutoff == sample.cutoff }

  match self {
    :audience(audience) => sketch.combine(:intersection, candidates, sketches[audience])
    :combined(operation, first, rest) => {
      // `a or b` is everyone but `candidates except a except b`.
      is_union = operation is :union
      narrowing = if is_union { Operation.difference } else { operation }
      var left = first.among(candidates, sketches)
      if is_union { left = sketch.combine(:difference, candidates, left) }
      for at, operand in rest {
        invariant every facts: Facts {
          if are_samples(sketches, facts.past) {
            every hash: Hash {
              left.hashes.has(hash)
                == (hash < left.cutoff
                  and candidates.hashes.has(hash)
                  and is_union != chain_selects(
                    operation,
                    first.selects(hash, facts.past),
                    rest[..at].count(done => done.selects(hash, facts.past)),
                    at,
                  ))
            }
          }
        }

        left = sketch.combine(narrowing, left, operand.among(left, sketches))
      }

      if is_union { sketch.combine(:difference, candidates, left) } else { left }
    }
  }
}

pub fn parse(text: Str) -> Query {
  var input = scan.new(text)
  query = parse_chain(edit input) catch TooDeep(_) {
    fail input.error("too many nested parentheses")
  }

  input.expect_end()
  query
}

// People disagree on what `a or b and c` means, so a chain may only repeat one operation.
fn parse_chain(edit input: scan.Scanner) -> Query {
  max_depth 1000

  first = parse_operand(edit input)
  operation = parse_operation(edit input) else return first
  var rest: List<Query> = [parse_operand(edit input)]
  while parse_operation(edit input) is some(next) {
    if next != operation {
      fail input.error("use parentheses to mix `and`, `or` and `except`")
    }

    rest.push(parse_operand(edit input))
  }

  :combined(operation, first, rest)
}

// Returns none at the end of a chain.
fn parse_operation(edit input: scan.Scanner) -> Operation? {
  if try input.skip_to_token() == ')' { return none }
  start = input.offset()
  operation_named(input.eat_chars_while(is_word_char)) else fail input.error_at(
    start,
    "expected `and`, `or` or `except` (put double quotes around a name with spaces)",
  )
}

// `during` is only a keyword after an operand, where no name can be, so a show can have that name.
fn parse_operand(edit input: scan.Scanner) -> Query {
  operand: Query = if input.eat_token("(") {
    inner = parse_chain(edit input)
    input.expect_token(")")
    inner
  } else {
    :audience(Audience { scope: parse_scope(edit input) })
  }

  if not eat_during(edit input) { return operand }
  period = parse_period(edit input)
  if eat_during(edit input) { fail input.error("use parentheses to add a second `during`") }
  operand.during(period)
}

fn eat_during(edit input: scan.Scanner) -> Bool {
  _ = input.skip_to_token()
  var ahead = scan.new(input.rest)
  ahead.eat_chars_while(is_word_char) == period_word and input.eat(period_word)
}

fn parse_period(edit input: scan.Scanner) -> Period {
  _ = input.skip_to_token()
  start = input.offset()
  (from, through) = parse_ends(input.eat_chars_while(is_word_char)) else fail input.error_at(
    start,
    "expected a period like 2026-10, 2026-W41..2026-W43, 2026-10-05.. or ..2026-10-05T20",
  )

  Period.between(from, through) else fail input.error_at(start, "the period starts after it ends")
}

fn parse_ends(word: Str) -> (When?, When?)? {
  match word.cut_text("..") {
    (only, none) => (try When.parse(only), When.parse(only))
    ("", some(last)) => (none, try When.parse(last))
    (first, some("")) => (try When.parse(first), none)
    (first, some(last)) => (try When.parse(first), try When.parse(last))
  }
}

fn parse_scope(edit input: scan.Scanner) -> Scope {
  if input.eat_token(`"`) { return :show(parse_quoted(edit input)) }
  start = input.offset()
  word = input.eat_chars_while(is_word_char)
  if word == station_word { return :station }
  if needs_quotes(word) {
    fail input.error_at(start, "expected a show's name or `all`")
  }

  :show(word)
}

// As in CSV, a quote inside quotes is written twice.
fn parse_quoted(edit input: scan.Scanner) -> Text {
  var name = ""
  loop {
    name.add(input.eat_until('"'))
    if not input.eat(`"`) { fail input.error("expected a closing quote") }
    if not input.eat(`"`) { return name }
    name.push('"')
  }
}

fn is_word_char(char: Char) -> Bool { not char.is_space() and char is not '(' | ')' | '"' }

fn needs_quotes(name: Str) -> Bool {
  name.is_empty()
    or name == station_word
    or operation_named(name) is not none
    or not name.chars.all(is_word_char)
}

// Returns the scope as a query would name it.
pub fn Scope.label(self) -> Text {
  :show(name) = self else return station_word
  if needs_quotes(name) { `"` + name.replace(`"`, `""`) + `"` } else { name }
}
