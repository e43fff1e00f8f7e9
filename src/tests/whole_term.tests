// One term from `init` to `ranking`, on a log that's as untidy as a real one.
import server/scenarios { run_command, write_file }
import ./helpers/commands { output_of, refusal }
import ./helpers/machine { with_machine }

const winter = "--store terms/winter"

const good_log = "time,show,token\n2026-12-29T09:00:00Z,polka,p1\n"
const cut_log = "time,show,token\n2026-12-29T10:00:00Z,polka,p2\n2026-12-29T10:00:00Z,polka,p"
const cut_short = "the last line has no line ending, so the log may have been cut short"

fn rows(time: Str, show: Str, first: Int, last: Int, padding: Str = "") -> Text {
  var lines = ""
  for number in first..=last {
    lines.add("{padding}v{number}{padding},web,{show},{time}\r\n")
  }

  lines
}

const winter_log = "token,player,show,time\r\n"
  + rows("2026-12-30T20:10:00Z", "music", 1, 100)
  + rows("2026-12-31T21:30:00-05:00", "music", 81, 170)
  + rows("2027-01-04T05:15:00+05:30", `"Rock, Café"`, 168, 172)
  + rows("2027-01-04T05:45:00+05:30", `"Rock, Café"`, 171, 174, padding: " ")
  + rows("2026-12-31T23:59:60Z", `"12"" Mix"`, 1, 2)
  + rows("2026-12-30T08:00:00Z", " music ", 175, 176)

test "an untidy log is listed, counted and ranked, and a refused one isn't" with scenarios {
  with_machine(() => {
    write_file("good.csv", good_log)
    write_file("cut.csv", cut_log)
    write_file("log.csv", winter_log)
    expect output_of("{winter} init --hashes 128")
      == "created a store whose sketches keep 128 hashes\n"
    expect run_command("{winter} import good.csv cut.csv")
      == refusal(2, "cut.csv, line 3: {cut_short}; nothing was imported")
    expect output_of("{winter} import log.csv")
      == "read 203 connections, which changed 28 sketches\n"

    expect output_of("{winter} shows") == """
      show          hours  first          last
      "12"" Mix"        1  2026-12-31T23  2026-12-31T23
      "Rock, Café"      2  2027-01-03T23  2027-01-04T00
      music             3  2026-12-30T08  2027-01-01T02

      """
    expect run_command("{winter} count 'music or polka'")
      == refusal(2, "no log has named the show polka")
    expect output_of(winter + ` count 'music except ("Rock, Café" or "12"" Mix")'`)
      == "about 161 listeners (estimate from 125 hashes, 95% range 147 to 175)\n"
    expect output_of("{winter} count all --from 2026-12-30T12 --explain") == """
      about 167 listeners (estimate from 128 hashes, 95% range 153 to 182)
      all  2026-12-30T20  a1d53e643527
      all  2026-12-31     d56ad6a2ef92
      all  2027-01-01     b66a9a14b1ab
      all  2027-01-03     1ed13985840f
      all  2027-W01       52405373ce47

      """
    expect output_of("{winter} ranking") == """
      show          listeners
      music               164  (estimate, 95% range 151 to 179)
      "Rock, Café"          7
      "12"" Mix"            2
      all                 170  (estimate, 95% range 155 to 186)

      """
  })
}
