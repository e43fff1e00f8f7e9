// The list that `shows` prints.
import server/scenarios
import ./helpers/commands { output_of }
import ./helpers/samples { with_monday }

test "shows are listed by the names that queries use" with scenarios {
  with_monday(() => {
    _ = output_of("import -", "time,show,token\n2026-10-06T09:00:00Z,all,token-eve\n")
    expect output_of("shows") == """
      show   hours  first          last
      "all"      1  2026-10-06T09  2026-10-06T09
      jazz       2  2026-10-05T20  2026-10-05T21
      news       1  2026-10-05T18  2026-10-05T18

      """
    expect output_of(`count 'all except "all"'`) == "3 listeners (exact)\n"
  })
}
