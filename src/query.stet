// Questions about audiences, such as `(jazz or "Blues Hour") except news`.
import scan
import ./calendar { Period }
import ./history { Listen }
import ./sketch { Hash, Operation, Sketch }
import ./truth { Facts }

// Whose listeners a sketch counts. The whole station has sketches of its own, so that counting
// everyone takes no more files than counting one show.
pub type Audience = station | show(Text)

pub type Query =
  | audience(Audience)
  | combined(operation: Operation, first: Query, rest: List<Query>)

const station_word = "all"

table operation_named(word: Str) -> Operation? {
  "or"     => :union
  "and"    => :intersection
  "except" => :difference
  else     => none
}

// What a query means: whether it asks for this listener, given all the connections.
pub spec fn Query.selects(self, listener: Hash, past: [Listen], period: Period) -> Bool {
  match self {
    :audience(audience) => history.listeners(past, audience, period).has(listener)
    :combined(operation, first, rest) => {
      matching = rest.count(operand => operand.selects(listener, past, period))
      chain_selects(operation, first.selects(listener, past, period), matching, rest.size)
    }
  }
}

// The listener is in `matching` of the `others`, which are the operands after the first.
spec fn chain_selects(operation: Operation, in_first: Bool, matching: Int, others: Int) -> Bool {
  match operation {
    :union => in_first or matching > 0
    :intersection => in_first and matching == others
    :difference => in_first and matching == 0
  }
}

// Whether this lists everyone whom the query asks for, once each. Its size is then the true count.
pub spec fn Query.is_answered_by(self, people: [Hash], past: [Listen], period: Period) -> Bool {
  people.all_distinct(hash => hash)
    and every hash: Hash { people.has(hash) == @selects(hash, past, period) }
}

pub spec fn Query.names(self, audience: Audience) -> Bool {
  match self {
    :audience(named) => named == audience
    :combined(_, first, rest) => first.names(audience)
      or any operand in rest { operand.names(audience) }
  }
}

// Returns the audiences in the order that they're first named.
pub fn Query.audiences(self) -> Set<Audience> {
  claim every audience: Audience { result.has(audience) == @names(audience) }

  match self {
    :audience(audience) => Set.of([audience])
    :combined(_, first, rest) => {
      var named = first.audiences()
      for at, operand in rest {
        invariant every audience: Audience {
          named.has(audience)
            == (first.names(audience) or any done in rest[..at] { done.names(audience) })
        }

        named.add_all(operand.audiences())
      }

      named
    }
  }
}

// Whether each sketch holds just its audience's listeners, up to its cutoff.
pub spec fn are_samples(sketches: Map<Audience, Sketch>, past: [Listen], period: Period) -> Bool {
  every audience, sample in sketches {
    every hash: Hash {
      sample.hashes.has(hash)
        == (hash < sample.cutoff and history.listeners(past, audience, period).has(hash))
    }
  }
}

// Whether the sketch holds just the listeners that the query asks for, up to its cutoff.
pub spec fn Query.is_sampled_by(self, sample: Sketch, past: [Listen], period: Period) -> Bool {
  every hash: Hash {
    sample.hashes.has(hash) == (hash < sample.cutoff and @selects(hash, past, period))
  }
}

pub fn Query.evaluate(self, sketches: Map<Audience, Sketch>) -> Sketch {
  proved require every audience: Audience {
    if @names(audience) { sketches.has(audience) }
  }

  claim every facts: Facts {
    every period: Period {
      if are_samples(sketches, facts.past, period) { @is_sampled_by(result, facts.past, period) }
    }
  }

  // It's cut off at the first hash that any of its audiences discarded.
  claim every audience, sample in sketches {
    if @names(audience) { result.cutoff <= sample.cutoff }
  }

  claim any audience, sample in sketches { @names(audience) and result.cutoff == sample.cutoff }

  match self {
    :audience(audience) => sketches[audience]
    :combined(operation, first, rest) => {
      var combined = first.evaluate(sketches)
      for at, operand in rest {
        invariant every facts: Facts {
          every period: Period {
            if are_samples(sketches, facts.past, period) {
              every hash: Hash {
                combined.hashes.has(hash)
                  == (hash < combined.cutoff
                    and chain_selects(
                      operation,
                      first.selects(hash, facts.past, period),
                      rest[..at].count(done => done.selects(hash, facts.past, period)),
                      at,
                    ))
              }
            }
          }
        }

        combined = sketch.combine(operation, combined, operand.evaluate(sketches))
      }

      combined
    }
  }
}

pub fn parse(text: Str) -> Query {
  var input = scan.new(text)
  query = parse_chain(edit input) catch TooDeep(_) {
    fail input.error("too many nested parentheses")
  }

  input.expect_end()
  query
}

// People disagree on what `a or b and c` means, so a chain may only repeat one operation.
fn parse_chain(edit input: scan.Scanner) -> Query {
  max_depth 1000

  first = parse_operand(edit input)
  operation = parse_operation(edit input) else return first
  var rest: List<Query> = [parse_operand(edit input)]
  while parse_operation(edit input) is some(next) {
    if next != operation {
      fail input.error("use parentheses to mix `and`, `or` and `except`")
    }

    rest.push(parse_operand(edit input))
  }

  :combined(operation, first, rest)
}

// Returns none at the end of a chain.
fn parse_operation(edit input: scan.Scanner) -> Operation? {
  if try input.skip_to_token() == ')' { return none }
  start = input.offset()
  operation_named(input.eat_chars_while(is_word_char)) else fail input.error_at(
    start,
    "expected `and`, `or` or `except` (put double quotes around a name with spaces)",
  )
}

fn parse_operand(edit input: scan.Scanner) -> Query {
  if input.eat_token("(") {
    inner = parse_chain(edit input)
    input.expect_token(")")
    return inner
  }

  if input.eat_token(`"`) { return :audience(:show(parse_quoted(edit input))) }
  start = input.offset()
  word = input.eat_chars_while(is_word_char)
  if word == station_word { return :audience(:station) }
  if needs_quotes(word) {
    fail input.error_at(start, "expected a show's name or `all`")
  }

  :audience(:show(word))
}

// As in CSV, a quote inside quotes is written twice.
fn parse_quoted(edit input: scan.Scanner) -> Text {
  var name = ""
  loop {
    name.add(input.eat_until('"'))
    if not input.eat(`"`) { fail input.error("expected a closing quote") }
    if not input.eat(`"`) { return name }
    name.push('"')
  }
}

fn is_word_char(char: Char) -> Bool { not char.is_space() and char is not '(' | ')' | '"' }

fn needs_quotes(name: Str) -> Bool {
  name.is_empty()
    or name == station_word
    or operation_named(name) is not none
    or not name.chars.all(is_word_char)
}

// Returns the audience as a query would name it.
pub fn Audience.label(self) -> Text {
  :show(name) = self else return station_word
  if needs_quotes(name) { `"` + name.replace(`"`, `""`) + `"` } else { name }
}
