// Questions about audiences, such as `(jazz or "Blues Hour") except news`.
import scan
import ./sketch { Operation, Sketch }

// Whose listeners a sketch counts. The whole station has sketches of its own, so that counting
// everyone takes no more files than counting one show.
pub type Audience = station | show(Text)

pub type Query =
  | audience(Audience)
  | combined(operation: Operation, first: Query, rest: List<Query>)

const station_word = "all"

table operation_named(word: Str) -> Operation? {
  "or"     => :union
  "and"    => :intersection
  "except" => :difference
  else     => none
}

pub fn Query.evaluate<E>(self, sketch_of: fn(Audience) -> Sketch fails E) -> Sketch {
  match self {
    :audience(audience) => sketch_of(audience)
    :combined(operation, first, rest) => {
      var combined = first.evaluate(sketch_of)
      for operand in rest {
        combined = sketch.combine(operation, combined, operand.evaluate(sketch_of))
      }

      combined
    }
  }
}

pub fn parse(text: Str) -> Query {
  var input = scan.new(text)
  query = parse_chain(edit input) catch TooDeep(_) {
    fail input.error("too many nested parentheses")
  }

  input.expect_end()
  query
}

// People disagree on what `a or b and c` means, so a chain may only repeat one operation.
fn parse_chain(edit input: scan.Scanner) -> Query {
  max_depth 1000

  first = parse_operand(edit input)
  operation = parse_operation(edit input) else return first
  var rest: List<Query> = [parse_operand(edit input)]
  while parse_operation(edit input) is some(next) {
    if next != operation {
      fail input.error("use parentheses to mix `and`, `or` and `except`")
    }

    rest.push(parse_operand(edit input))
  }

  :combined(operation, first, rest)
}

// Returns none at the end of a chain.
fn parse_operation(edit input: scan.Scanner) -> Operation? {
  if try input.skip_to_token() == ')' { return none }
  start = input.offset()
  operation_named(input.eat_chars_while(is_word_char)) else fail input.error_at(
    start,
    "expected `and`, `or` or `except` (put double quotes around a name with spaces)",
  )
}

fn parse_operand(edit input: scan.Scanner) -> Query {
  if input.eat_token("(") {
    inner = parse_chain(edit input)
    input.expect_token(")")
    return inner
  }

  if input.eat_token(`"`) { return :audience(:show(parse_quoted(edit input))) }
  start = input.offset()
  word = input.eat_chars_while(is_word_char)
  if word == station_word { return :audience(:station) }
  if needs_quotes(word) {
    fail input.error_at(start, "expected a show's name or `all`")
  }

  :audience(:show(word))
}

// As in CSV, a quote inside quotes is written twice.
fn parse_quoted(edit input: scan.Scanner) -> Text {
  var name = ""
  loop {
    name.add(input.eat_until('"'))
    if not input.eat(`"`) { fail input.error("expected a closing quote") }
    if not input.eat(`"`) { return name }
    name.push('"')
  }
}

fn is_word_char(char: Char) -> Bool { not char.is_space() and char is not '(' | ')' | '"' }

fn needs_quotes(name: Str) -> Bool {
  name.is_empty()
    or name == station_word
    or operation_named(name) is not none
    or not name.chars.all(is_word_char)
}

// Returns the audience as a query would name it.
pub fn Audience.label(self) -> Text {
  :show(name) = self else return station_word
  if needs_quotes(name) { `"` + name.replace(`"`, `""`) + `"` } else { name }
}
