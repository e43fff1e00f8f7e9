// Generated logs and queries, and a slow model of their counts that keeps every listener.
import /src/estimate
import /src/sketch
import ./commands { output_of, too_few }
import ./machine { with_machine }

// Generated logs have few shows, times and tokens, so that listeners return and sketches overflow.
pub type Show = jazz | news | poetry
pub type Token = Int where 0 <= it < 8
pub type SmallCapacity = Int where 1 <= it <= 6
pub data Row { show: Show, airtime: Airtime, token: Token }

pub table Airtime | hour: Str {
  thursday_last   | "2026-12-31T23"
  friday_first    | "2027-01-01T00"
  friday_noon     | "2027-01-01T12"
  sunday_last     | "2027-01-03T23"
  monday_first    | "2027-01-04T00"
}

pub fn log_of(rows: [Row]) -> Text {
  "time,show,token\n"
    + rows.map(row => "{row.airtime.hour}:30:00Z,{row.show.name},{row.token}\n").join("")
}

// Adds a row for each show, since a query can't name one that no log has.
pub fn plus_every_show(drawn: [Row]) -> List<Row> {
  Show.all.map(show => Row { show, airtime: :friday_noon, token: 0 }) + drawn
}

// Runs a scene on a store that has imported these rows.
pub fn with_rows(rows: [Row], capacity: Int, scene: fn()) {
  with_machine(() => {
    _ = output_of("init --hashes {capacity}")
    _ = output_of("import -", log_of(rows))
    scene()
  })
}

pub table Joiner | word: Str {
  either         | "or"
  both           | "and"
  only_first     | "except"
}

pub type Stretch = just(Airtime) | since(Airtime) | until(Airtime) | between(Airtime, Airtime)

const first_hour = "0001-01-01T00"
const last_hour = "9999-12-31T23"

pub fn Stretch.ends(self) -> List<Text> {
  match self {
    :just(only) => [only.hour, only.hour]
    :since(first) => [first.hour, last_hour]
    :until(last) => [first_hour, last.hour]
    :between(one, other) => ["{one.hour}", "{other.hour}"].sorted()
  }
}

fn Stretch.text(self) -> Text {
  match self {
    :just(only) => only.hour
    :since(first) => "{first.hour}.."
    :until(last) => "..{last.hour}"
    :between(_, _) => @ends().join("..")
  }
}

// Some hours, and the rows that count in them. It only lists hours at which a stretch can end.
pub data Heard { rows: List<Row>, hours: List<Text> }

pub fn Heard.ever(rows: [Row]) -> Heard {
  airtimes = Airtime.all.map(airtime => "{airtime.hour}")
  Heard { rows, hours: airtimes + [first_hour, last_hour] }
}

pub fn Heard.during(self, stretch: Stretch) -> Heard {
  ends = stretch.ends()
  hours = @hours.filter(hour => ends[0] <= hour <= ends[1])
  Heard { rows: @rows.filter(row => hours.has(row.airtime.hour)), hours }
}

fn Heard.lies_within(self, other: Heard) -> Bool { @hours.all(hour => other.hours.has(hour)) }

pub type Question =
  | everyone
  | show(Show)
  | during(Question, Stretch)
  | chain(Joiner, Question, Question, more: Question?)

pub fn Question.text(self) -> Text {
  match self {
    :everyone => "all"
    :show(show) => show.name
    :during(inner, stretch) => "({inner.text()} during {stretch.text()})"
    :chain(joiner, first, second, more) => {
      third = if more is some(operand) { " {joiner.word} {operand.text()}" } else { "" }
      "({first.text()} {joiner.word} {second.text()}{third})"
    }
  }
}

// The hash of everyone who should be counted, and the lowest that any audience had to discard.
data Truth { listeners: Set<Int>, first_discarded: Int }

const nothing_discarded = 1 << 62

fn Truth.of(rows: [Row], capacity: Int) -> Truth {
  listeners = Set.of(rows.map(row => Int(sketch.hash_token("{row.token}"))))
  first_discarded = listeners.keys().sorted().get(capacity) else nothing_discarded
  Truth { listeners, first_discarded }
}

fn Truth.joined(self, joiner: Joiner, other: Truth) -> Truth {
  Truth {
    listeners: match joiner {
      :either => @listeners.union(other.listeners)
      :both => @listeners.intersection(other.listeners)
      :only_first => @listeners.difference(other.listeners)
    },
    first_discarded: min(@first_discarded, other.first_discarded),
  }
}

fn Question.truth(self, heard: Heard, capacity: Int) -> Truth {
  match self {
    :everyone => Truth.of(heard.rows, capacity)
    :show(show) => Truth.of(heard.rows.filter(row => row.show == show), capacity)
    :during(inner, stretch) => inner.truth(heard.during(stretch), capacity)
    :chain(joiner, first, second, more) => {
      two = first.truth(heard, capacity).joined(joiner, second.truth(heard, capacity))
      if more is some(third) { two.joined(joiner, third.truth(heard, capacity)) } else { two }
    }
  }
}

// The hours and rows of each audience that the question names.
pub fn Question.audiences(self, heard: Heard) -> List<Heard> {
  match self {
    :everyone => [heard]
    :show(show) => [Heard { ..heard, rows: heard.rows.filter(row => row.show == show) }]
    :during(inner, stretch) => inner.audiences(heard.during(stretch))
    :chain(_, first, second, more) => first.audiences(heard)
      + second.audiences(heard)
      + (more.map(third => third.audiences(heard)) else [])
  }
}

fn Truth.kept(self) -> List<Int> { @listeners.keys().filter(hash => hash < @first_discarded) }

type Answer = yes | no | unknown

table Joiner.answer(self, left: Answer, right: Answer) -> Answer {
  :either     | :yes | _    => :yes
  :either     | _    | :yes => :yes
  :either     | :no  | :no  => :no
  :both       | :no  | _    => :no
  :both       | _    | :no  => :no
  :both       | :yes | :yes => :yes
  :only_first | :no  | _    => :no
  :only_first | _    | :yes => :no
  :only_first | :yes | :no  => :yes
  _           | _    | _    => :unknown
}

// What the sketches say of a hash, or of a stranger if it's none.
fn Question.answer(self, hash: Int?, heard: Heard, named: [Heard], capacity: Int) -> Answer {
  match self {
    :everyone => {
      inside = named.filter(audience => audience.lies_within(heard))
      is_certain = match hash {
        some(known) => inside.any(audience => Truth.of(audience.rows, capacity).kept().has(known))
        none => inside.size == named.size
      }

      if is_certain { :yes } else { @truth(heard, capacity).answer(hash) }
    }
    :show(_) => @truth(heard, capacity).answer(hash)
    :during(inner, stretch) => inner.answer(hash, heard.during(stretch), named, capacity)
    :chain(joiner, first, second, more) => {
      two = joiner.answer(
        first.answer(hash, heard, named, capacity),
        second.answer(hash, heard, named, capacity),
      )
      third = more else return two
      joiner.answer(two, third.answer(hash, heard, named, capacity))
    }
  }
}

fn Truth.answer(self, hash: Int?) -> Answer {
  if hash is some(known) and @kept().has(known) { return :yes }
  if @first_discarded == nothing_discarded { return :no }
  if hash is some(known) and known < @first_discarded { :no } else { :unknown }
}

pub fn Question.floor_and_ceiling(self, heard: Heard, capacity: Int) -> (Int, Int?) {
  named = @audiences(heard)
  held = Set.of(named.flat_map(audience => Truth.of(audience.rows, capacity).kept()))
  answers = held.keys().map(hash => @answer(hash, heard, named, capacity))
  floor = answers.count(answer => answer is :yes)
  if @answer(none, heard, named, capacity) is not :no { return (floor, none) }
  (floor, floor + answers.count(answer => answer is :unknown))
}

// The range that the kept hashes give by themselves. Its formula has tests of its own.
fn Truth.plain_range(self) -> (Int, Int) {
  tokens = List.filled_by(8, token => sketch.hash_token("{token}"))
  sample = sketch.combine(
    :intersection,
    sketch.Sketch.of(tokens, tokens.count(hash => hash < @first_discarded)),
    sketch.Sketch.of(tokens.filter(hash => @listeners.has(hash)), tokens.size),
  )
  :unreliable(plain) = estimate.count(sample) else panic("a few hashes were discarded")
  (plain.low, plain.high)
}

pub fn expect_count(output: Str, question: Question, heard: Heard, capacity: Int) {
  truth = question.truth(heard, capacity)
  if truth.first_discarded == nothing_discarded {
    expect output == "{truth.listeners.size.with_noun("listener", "listeners")} (exact)\n"
    return
  }

  (floor, ceiling) = question.floor_and_ceiling(heard, capacity)
  expect floor <= truth.listeners.size <= (ceiling else truth.listeners.size)

  kept = truth.kept().size
  scaled = kept.mul_div(nothing_discarded, truth.first_discarded, :half_even) else panic("it fits")
  (low, high) = truth.plain_range()
  shown = [scaled, low, high].map(number => min(max(number, floor), ceiling else Int.max_value()))
  listeners = shown[0].with_noun("listener", "listeners")
  range = "95% range {shown[1].with_commas()} to {shown[2].with_commas()}"
  expect output
    == "about {listeners} (estimate from {kept.with_noun("hash", "hashes")}, {range})\n{too_few}"
}
