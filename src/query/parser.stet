// Reads a query from its text.
part of query

const station_word = "all"
const period_word = "during"

table operation_named(word: Str) -> Operation? {
  "or"     => :union
  "and"    => :intersection
  "except" => :difference
  else     => none
}

pub fn parse(text: Str) -> Query {
  var input = scan.new(text)
  query = parse_chain(edit input) catch TooDeep(_) {
    fail input.error("too many nested parentheses")
  }

  input.expect_end()
  query
}

// People disagree on what `a or b and c` means, so a chain may only repeat one operation.
fn parse_chain(edit input: scan.Scanner) -> Query {
  max_depth 1000

  first = parse_operand(edit input)
  operation = parse_operation(edit input) else return first
  var rest: List<Query> = [parse_operand(edit input)]
  while parse_operation(edit input) is some(next) {
    if next != operation {
      fail input.error("use parentheses to mix `and`, `or` and `except`")
    }

    rest.push(parse_operand(edit input))
  }

  :combined(operation, first, rest)
}

// Returns none at the end of a chain.
fn parse_operation(edit input: scan.Scanner) -> Operation? {
  if try input.skip_to_token() == ')' { return none }
  start = input.offset()
  operation_named(input.eat_chars_while(is_word_char)) else fail input.error_at(
    start,
    "expected `and`, `or` or `except` (put double quotes around a name with spaces)",
  )
}

// `during` is only a keyword after an operand, where no name can be, so a show can have that name.
fn parse_operand(edit input: scan.Scanner) -> Query {
  operand: Query = if input.eat_token("(") {
    inner = parse_chain(edit input)
    input.expect_token(")")
    inner
  } else {
    :audience(Audience { scope: parse_scope(edit input) })
  }

  if not eat_during(edit input) { return operand }
  period = parse_period(edit input)
  if eat_during(edit input) { fail input.error("use parentheses to add a second `during`") }
  operand.during(period)
}

fn eat_during(edit input: scan.Scanner) -> Bool {
  _ = input.skip_to_token()
  var ahead = scan.new(input.rest)
  ahead.eat_chars_while(is_word_char) == period_word and input.eat(period_word)
}

fn parse_period(edit input: scan.Scanner) -> Period {
  _ = input.skip_to_token()
  start = input.offset()
  (from, through) = parse_ends(input.eat_chars_while(is_word_char)) else fail input.error_at(
    start,
    "expected a period like 2026-10, 2026-W41..2026-W43, 2026-10-05.. or ..2026-10-05T20",
  )

  Period.between(from, through) else fail input.error_at(start, "the period starts after it ends")
}

fn parse_ends(word: Str) -> (When?, When?)? {
  match word.cut_text("..") {
    (only, none) => (try When.parse(only), When.parse(only))
    ("", some(last)) => (none, try When.parse(last))
    (first, some("")) => (try When.parse(first), none)
    (first, some(last)) => (try When.parse(first), try When.parse(last))
  }
}

fn parse_scope(edit input: scan.Scanner) -> Scope {
  if input.eat_token(`"`) { return :show(parse_quoted(edit input)) }
  start = input.offset()
  word = input.eat_chars_while(is_word_char)
  if word == station_word { return :station }
  if needs_quotes(word) {
    fail input.error_at(start, "expected a show's name or `all`")
  }

  :show(word)
}
