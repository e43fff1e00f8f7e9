// When a show's name needs quotes, and how it's written and read in them.
part of query

// Returns the scope as a query would name it.
pub fn Scope.label(self) -> Text {
  :show(name) = self else return station_word
  if needs_quotes(name) { `"` + name.replace(`"`, `""`) + `"` } else { name }
}

fn needs_quotes(name: Str) -> Bool {
  name.is_empty()
    or name == station_word
    or operation_named(name) is not none
    or not name.chars.all(is_word_char)
}

fn is_word_char(char: Char) -> Bool { not char.is_space() and char is not '(' | ')' | '"' }

// As in CSV, a quote inside quotes is written twice.
fn parse_quoted(edit input: scan.Scanner) -> Text {
  var name = ""
  loop {
    name.add(input.eat_until('"'))
    if not input.eat(`"`) { fail input.error("expected a closing quote") }
    if not input.eat(`"`) { return name }
    name.push('"')
  }
}
