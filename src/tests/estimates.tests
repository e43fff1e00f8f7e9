// Counts that are estimates, and their floors and ceilings.
import server/scenarios
import ./helpers/commands { numbers_in, output_of, too_few }
import ./helpers/machine { with_machine }
import ./helpers/model { Heard, Joiner, Question, Row, plus_every_show, with_rows }
import ./helpers/samples { Broadcast, broadcast_log }

test "a count is an estimate once hashes are discarded" with scenarios {
  with_machine(() => {
    _ = output_of("init --hashes 2")
    expect output_of("count all") == "0 listeners (exact)\n"
    _ = output_of("import monday.csv later.csv")
    expect output_of("count news") == "2 listeners (exact)\n"
    expect output_of("count jazz").contains("(estimate from 2 hashes, 95% range ")
    expect output_of("count jazz and news").contains("\nunreliable: ")
  })
}

test "an overlap with a large show is no larger than the small one" with scenarios {
  log = broadcast_log("u", [
    Broadcast { show: "music", last: 60_000 },
    Broadcast { show: "jazz", last: 4000 },
    Broadcast { show: "poetry", last: 3 },
  ])
  with_machine(() => {
    _ = output_of("init")
    _ = output_of("import -", log)
    expect output_of("count jazz") == "4,000 listeners (exact)\n"
    expect output_of("count poetry") == "3 listeners (exact)\n"
    expect output_of("count jazz and music")
      == "about 4,000 listeners (estimate from 297 hashes, 95% range 3,966 to 4,000)\n"
    expect output_of("count poetry and music")
      == "about 3 listeners (estimate from 1 hash, 95% range 1 to 3)\n{too_few}"
    expect output_of("count poetry and all")
      == "about 3 listeners (estimate from 1 hash, 95% range 3 to 3)\n{too_few}"
    expect output_of("count jazz except all")
      == "about 0 listeners (estimate from 0 hashes, 95% range 0 to 0)\n{too_few}"
  })
}

test "an estimate is kept between its floor and its ceiling" with scenarios {
  (asked, expected) = each(
    ("jazz and music", "about 4 listeners (estimate from 2 hashes, 95% range 2 to 4)"),
    ("poetry except music", "about 3 listeners (estimate from 2 hashes, 95% range 2 to 3)"),
    (
      "jazz or poetry or (music and news)",
      "about 16 listeners (estimate from 4 hashes, 95% range 7 to 39)",
    ),
    ("poetry and all", "about 3 listeners (estimate from 1 hash, 95% range 3 to 3)"),
    ("music except jazz", "about 8 listeners (estimate from 2 hashes, 95% range 2 to 28)"),
  )
  log = broadcast_log("j", [
    Broadcast { show: "music", last: 16 },
    Broadcast { show: "jazz", last: 4 },
    Broadcast { show: "poetry", first: 16, last: 18 },
    Broadcast { show: "news", first: 14, last: 21 },
  ])
  with_machine(() => {
    expect output_of("init --hashes 4") == "created a store whose sketches keep 4 hashes\n"
    expect output_of("import -", log) == "read 31 connections, which changed 15 sketches\n"
    expect output_of("count '{asked}'") == "{expected}\n{too_few}"
  })
}

test "no count contradicts an exact count of its first operand" (
  drawn: List<Row>,
  first: Question,
  second: Question,
) with scenarios {
  rows = plus_every_show(drawn)

  // The first operand only just fits, so that any larger audience overflows.
  sizes =
    first.audiences(Heard.ever(rows)).map(heard => Set.of(heard.rows.map(row => row.token)).size)
  largest = sizes.max() else panic("a question names an audience")
  with_rows(rows, max(largest, 1), () => {
    alone = output_of("count '{first.text()}'")
    expect alone.ends_with(" (exact)\n")
    exact = numbers_in(alone)[0]
    for joiner in Joiner.all {
      output = output_of("count '{first.text()} {joiner.word} {second.text()}'")
      for number in numbers_in(output) {
        expect if joiner is :either { number >= exact } else { number <= exact }
      }
    }
  })
}
