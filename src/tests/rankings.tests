// `ranking`: which shows it lists, in what order and with what numbers.
import server/scenarios { CommandResult, check_concurrent, run_command }
import ./helpers/commands { columns_of, numbers_in, output_of, state_reads, too_few }
import ./helpers/faults { Damage }
import ./helpers/machine { with_machine }
import ./helpers/model { Heard, Row, SmallCapacity, Stretch, with_rows }
import ./helpers/samples { Broadcast, broadcast_log, with_first_store, with_monday }

const term_log = """
  time,show,token
  2026-09-28T09:00:00Z,all,r1
  2026-09-29T20:00:00Z,jazz,r7
  2026-10-01T02:00:00Z,news,r8
  2026-10-05T18:05:00Z,news,r1
  2026-10-05T18:20:00Z,news,r5
  2026-10-05T20:10:00Z,jazz,r1
  2026-10-05T20:40:00Z,jazz,r2
  2026-10-05T21:15:00Z,jazz,r2
  2026-10-07T22:00:00Z,Blues Hour,r2
  2026-10-07T22:30:00Z,Blues Hour,r6
  2026-10-12T20:15:00Z,jazz,r1
  2026-10-12T20:16:00Z,jazz,r3
  2026-11-01T03:59:59Z,jazz,r4
  2026-11-01T04:00:00Z,news,r9
  2026-11-02T18:00:00Z,news,r10
  2026-11-02T18:00:00Z,news,r11
  2026-11-02T18:00:00Z,news,r1

  """

// The name, the number and any note on a line of a ranking.
fn cells_of(line: Str) -> List<Text> {
  line.split_text("  ").filter(cell => not cell.is_blank()).map(cell => "{cell.trim()}")
}

fn cells_from_count(name: Str, options: Str) -> List<Text> {
  (numbers, quality) = columns_of(output_of("count {name} {options}"))
  var cells: List<Text> = [name, numbers[0].with_commas()]
  if quality == "exact" { return cells }
  kind = if quality == "unreliable" { "unreliable estimate" } else { "estimate" }
  cells.push("({kind}, 95% range {numbers[1].with_commas()} to {numbers[2].with_commas()})")
  cells
}

test "a ranking has the shows that were heard, largest first, and then `all`" with scenarios {
  with_machine(() => {
    _ = output_of("init")
    expect output_of("ranking") == "show  listeners\nall           0\n"
    expect output_of("import -", term_log) == "read 17 connections, which changed 55 sketches\n"
    expect output_of("ranking") == """
      show          listeners
      news                  6
      jazz                  5
      "Blues Hour"          2
      "all"                 1
      all                  11

      """
    expect output_of("ranking --from 2026-10-04:00 --through 2026-10-04:00") == """
      show          listeners
      jazz                  4
      "Blues Hour"          2
      news                  2
      all                   6

      """
    expect output_of("ranking --through 2026-W40") == """
      show   listeners
      "all"          1
      jazz           1
      news           1
      all            3

      """
    expect output_of("ranking --from 2026-12") == "show  listeners\nall           0\n"
  })
}

test "a ranking labels its estimates, and only those" with scenarios {
  with_first_store(() => {
    expect output_of("ranking") == """
      show         listeners
      jazz               208  (estimate, 95% range 186 to 232)
      news               110
      "Café Hour"          5
      all                295  (estimate, 95% range 258 to 337)

      """
  })
}

test "a ranking has commas, and calls an estimate unreliable when `count` does" with scenarios {
  broadcasts = [Broadcast { show: "music", last: 5000 }, Broadcast { show: "jazz", last: 4 }]
  with_machine(() => {
    _ = output_of("init --hashes 4")
    _ = output_of("import -", broadcast_log("u", broadcasts))
    expect output_of("count music")
      == "about 6,595 listeners (estimate from 4 hashes, 95% range 2,113 to 18,133)\n{too_few}"
    expect output_of("ranking") == """
      show   listeners
      music      6,595  (unreliable estimate, 95% range 2,113 to 18,133)
      jazz           4
      all        6,595  (unreliable estimate, 95% range 2,113 to 18,133)

      """
  })
}

test "many shows with the same number stay in the order of `shows`" with scenarios {
  // A name that needs quotes is listed before those that don't.
  names = List.filled_by(60, at => if at % 3 == 0 { "show {99 - at}" } else { "s{99 - at}" })
  tied = names.map(show => Broadcast { show, last: 1 })
  later = [Broadcast { show: "top", last: 2 }, Broadcast { show: "a", last: 1 }]
  with_machine(() => {
    _ = output_of("init")
    _ = output_of("import -", broadcast_log("u", tied))
    _ = output_of("import -", broadcast_log("u", later))
    listed = output_of("shows").lines()[1..].map(line => cells_of(line)[0])
    expect output_of("ranking").lines()[1..].map(line => cells_of(line)[0])
      == ["top"] + listed.filter(name => name != "top") + ["all"]
  })
}

test "a ranking is refused as a count is, for its bounds and then for its store" with scenarios {
  (options, exit_code) = each(
    ("", 1),
    ("--from 2026-11 --through 2026-10", 2),
    ("--from May", 2),
    ("--through 2026-10..", 2),
  )
  with_machine(() => {
    ended = run_command("ranking {options}")
    expect (ended.exit_code, ended.stdout) == (exit_code, "")
    expect ended == run_command("count all {options}")
  })
}

test "a ranking that meets a damaged file prints none of its table" with scenarios {
  (damage, audience) = (each(Damage.all), each("jazz", "news", "all"))
  with_monday(() => {
    damage.apply_to_sources(audience)
    expect run_command("ranking") is CommandResult { exit_code: 3, stdout: "", .. }
    expect run_command("ranking") == run_command("count {audience}")
  })
}

test "a ranking sees all of an import or none of it" with scenarios {
  (first, second) = each(("ranking", "import later.csv"), ("import later.csv", "ranking"))
  with_monday(() => check_concurrent(first, second, reads: state_reads))
}

test "a ranking has just the shows that were heard, in order, and as `count` gives them" (
  drawn: List<Row>,
  stretch: Stretch,
  capacity: SmallCapacity,
) with scenarios {
  options = "--from {stretch.ends()[0]} --through {stretch.ends()[1]}"
  heard = Heard.ever(drawn).during(stretch).rows
  with_rows(drawn, capacity, () => {
    shows = Set.of(heard.map(row => "{row.show.name}"))
      .keys()
      .sorted_by(name => (-numbers_in(output_of("count {name} {options}"))[0], name[..]))
    expect output_of("ranking {options}").lines()[1..].map(line => cells_of(line))
      == (shows + ["all"]).map(name => cells_from_count(name, options))
  })
}
