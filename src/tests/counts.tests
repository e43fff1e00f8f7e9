// `count`: its queries, periods and refusals, and the files that it reads.
import server/scenarios { run_command }
import /src/calendar { Period, When }
import ./helpers/commands { output_of, refusal, too_few }
import ./helpers/machine { files_in, with_machine }
import ./helpers/model {
  Airtime, Heard, Joiner, Question, Row, SmallCapacity, Stretch, expect_count, log_of,
  plus_every_show, with_rows,
}
import ./helpers/samples { with_autumn, with_monday }

// An offset can carry a bound partly or wholly past either end of the calendar.
const bounds: List<Text?> = [
  none,
  "0001-01-01T00+05:00",
  "0001-01-01T00+01:00",
  "0001-W01+23:00",
  "2026-10-05",
  "2026-10-05T20",
  "9999-12-31-23:00",
  "9999-12-31T23-01:00",
  "9999-12-31T23-05:00",
]

fn hours_in(text: Str) -> Period { When.parse(text)?.period() else panic("that's a time") }

test "listeners are counted once, in the period asked for" with scenarios {
  with_monday(() => {
    _ = output_of("import later.csv")
    expect output_of("count all") == "4 listeners (exact)\n"
    expect output_of("count jazz and news") == "2 listeners (exact)\n"
    expect output_of("count 'jazz and news' --through 2026-W41") == "1 listener (exact)\n"
    expect output_of("count jazz --from 2026-10-05T21 --through 2026-10-05T21")
      == "2 listeners (exact)\n"
    expect output_of("count jazz --through 2026-10-05+03:00") == "1 listener (exact)\n"
    expect output_of("count news --from 2026-10-06") == "0 listeners (exact)\n"
    expect output_of("count all --from 2026-10 --through 2026-10-04:00") == "4 listeners (exact)\n"
    expect output_of("count all --through 2026-09") == "0 listeners (exact)\n"
  })
}

test "a query can mix periods" with scenarios {
  mixed = "jazz during 2026-09-04:00 except (jazz or news during 2026-W43) during 2026-W41.."
  with_autumn(() => {
    expect output_of("count '{mixed}' --through 2026-10-20") == "1 listener (exact)\n"
    expect output_of("count jazz during 2026-W41 except all during ..2026-W40")
      == "about 1 listener (estimate from 1 hash, 95% range 1 to 2)\n{too_few}"
    expect output_of("count all during 2026-09 --from 2026-10") == "0 listeners (exact)\n"
    expect output_of("count all during 9999-12-31T23-05:00..") == "0 listeners (exact)\n"
  })
}

test "a lone bound outside the calendar isn't blamed on the other" with scenarios {
  bound = each("--through 0001-01-01T00+05:00", "--from 9999-12-31T23-05:00")
  with_monday(() => {
    expect output_of("count all {bound}") == "0 listeners (exact)\n"
  })
}

test "a period has just the bounds that are given, and is refused if two cross" with scenarios {
  (from, through) = (each(bounds), each(bounds))
  recorded = ["0001-01-01T00", "2026-10-05T20", "9999-12-31T23"]
  var command = "count all", hours = recorded.map(name => hours_in(name).start)
  if from is some(first) {
    command.add(" --from {first}")
    hours.retain(hour => hour >= hours_in(first).start)
  }

  if through is some(last) {
    command.add(" --through {last}")
    hours.retain(hour => hour < hours_in(last).end)
  }

  log = "time,show,token\n" + recorded.map(name => "{name}:30:00Z,jazz,{name}\n").join("")
  with_machine(() => {
    _ = output_of("init")
    _ = output_of("import -", log)
    if from is some(first)
        and through is some(last)
        and hours_in(first).start >= hours_in(last).end {
      expect run_command(command) == refusal(2, "--from is after --through")
    } else {
      expect output_of(command) == "{hours.size.with_noun("listener", "listeners")} (exact)\n"
    }
  })
}

test "a mistaken query is refused, and not answered with zero" with scenarios {
  with_monday(() => {
    expect run_command("count jazz and nwes") == refusal(2, "no log has named the show nwes")
    expect run_command("count jazz and")
      == refusal(2, "query, column 9: expected a show's name or `all`")
    expect run_command("count all --from 2026-10-06 --through 2026-10-05")
      == refusal(2, "--from is after --through")
    expect run_command("count all --from May")
      == refusal(2, "expected a time like 2026-10, 2026-W41, 2026-10-05 or 2026-10-05T20, not May")
  })
}

test "a mistaken period is refused, and so is an unknown show with no hours" with scenarios {
  with_autumn(() => {
    expect run_command("count jazz during 2026-11..2026-10")
      == refusal(2, "query, column 13: the period starts after it ends")
    expect run_command("count nwes during 2026-09 --from 2026-10")
      == refusal(2, "no log has named the show nwes")
  })
}

test "a query needs no files but those of its cover" with scenarios {
  with_monday(() => {
    _ = output_of("import later.csv")
    command = "count all --from 2026-10-05T21 --explain"
    output = output_of(command)
    sources = output.lines()[1..].map(line => line.words().map(word => "{word}"))
    expect sources.map(source => source[..2].join(" ")) == ["all 2026-10-05T21", "all 2026-W42"]
    for name, _ in files_in("audience/sketches") {
      if not sources.any(source => name.starts_with(source[2])) {
        scenarios.remove_file("audience/sketches/{name}")
      }
    }

    expect output_of(command) == output
  })
}

test "an audience that's named twice is read once" with scenarios {
  with_monday(() => {
    expect output_of("count 'jazz and (news or jazz)' --explain").lines()[1..]
      == output_of("count jazz and news --explain").lines()[1..]
  })
}

test "a show's sketches are listed once for each different set of hours" with scenarios {
  asked =
    "jazz during 2026-W43 or news during 2026-W41 or jazz or jazz during 2026-10-19..2026-10-25"
  with_autumn(() => {
    output = output_of("count {asked} or jazz during 2026-09.. --from 2026-W41 --explain")
    expect output.lines()[2..].map(line => line.words().list()[..2].join(" "))
      == ["jazz 2026-W43", "news 2026-W41", "jazz 2026-W41", "jazz 2026-W43"]
  })
}

// The tests below always join two operands, and know listeners by the program's own hashes. This
// one also counts a lone audience, and would notice if two tokens were given one hash.
test "counts match a model that keeps every token" (
  drawn: List<Row>,
  one_end: Airtime,
  other_end: Airtime,
  capacity: SmallCapacity,
) with scenarios {
  rows = plus_every_show(drawn)
  (from, through) = if one_end.hour <= other_end.hour {
    (one_end.hour, other_end.hour)
  } else {
    (other_end.hour, one_end.hour)
  }

  heard = rows.filter(row => from <= row.airtime.hour <= through)
  jazz = Set.of(heard.filter(row => row.show is :jazz).map(row => row.token))
  news = Set.of(heard.filter(row => row.show is :news).map(row => row.token))
  everyone = Set.of(heard.map(row => row.token)).size
  larger = max(jazz.size, news.size)

  // Each has a query, its true count, and the size of the largest audience that it names.
  cases: List<(Text, Int, Int)> = [
    ("jazz", jazz.size, jazz.size),
    ("all", everyone, everyone),
    ("jazz or news", jazz.union(news).size, larger),
    ("jazz and news", jazz.intersection(news).size, larger),
    ("jazz except news", jazz.difference(news).size, larger),
  ]
  with_rows(rows, capacity, () => {
    for (asked, truth, largest) in cases {
      output = output_of("count {asked} --from {from} --through {through}")
      if largest <= capacity {
        expect output == "{truth.with_noun("listener", "listeners")} (exact)\n"
      } else {
        expect output.contains("(estimate from ") and output.contains("\nunreliable: ")
      }
    }
  })
}

test "nested queries match the model, whether or not hashes were discarded" (
  drawn: List<Row>,
  late: List<Row>,
  operands: (Question, Question),
  ends: (Airtime, Airtime),
  capacity: SmallCapacity,
) with scenarios {
  rows = plus_every_show(drawn)
  hours = [ends.0.hour, ends.1.hour].sorted()
  heard = Heard.ever(rows + late).during(:between(ends.0, ends.1))
  with_rows(rows, capacity, () => {
    _ = output_of("import -", log_of(late))
    for joiner in Joiner.all {
      question = Question.chain(joiner, operands.0, operands.1, none)
      output = output_of("count '{question.text()}' --from {hours[0]} --through {hours[1]}")
      expect_count(output, question, heard, capacity)
    }
  })
}

test "`all` in one period and a query in another match the model" (
  drawn: [Row; 24],
  other: Question,
  stretches: (Stretch, Stretch),
  capacity: SmallCapacity,
) with scenarios {
  rows = plus_every_show(drawn)
  operands = [Question.during(:everyone, stretches.0), Question.during(other, stretches.1)]
  with_rows(rows, capacity, () => {
    for joiner in Joiner.all {
      for first in 0..2 {
        question = Question.chain(joiner, operands[first], operands[1 - first], none)
        expect_count(output_of("count '{question.text()}'"), question, Heard.ever(rows), capacity)
      }
    }
  })
}
