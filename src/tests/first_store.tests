// The store that the first release wrote, which every later one has to read and add to.
import server/scenarios
import ./helpers/commands { output_of, too_few }
import ./helpers/machine { files_in }
import ./helpers/samples { Broadcast, broadcast_log, first_broadcasts, with_first_store }

// These add to an hour that's there, to a week that's there, and to a new week and show.
const later_broadcasts: List<Broadcast> = [
  Broadcast { hour: "2027-01-01T08", show: "news", first: 255, last: 269 },
  Broadcast { hour: "2027-01-02T20", show: "jazz", first: 190, last: 299 },
  Broadcast { hour: "2027-01-11T09", show: "polka", first: 0, last: 2 },
]

test "a store from the first release can still be counted" with scenarios {
  with_first_store(() => {
    expect output_of("verify") == "the catalog and 7 sketch files are intact\n"
    expect output_of("shows") == """
      show         hours  first          last
      "Café Hour"      1  2027-01-04T23  2027-01-04T23
      jazz             3  2026-12-31T20  2027-01-04T20
      news             1  2027-01-01T08  2027-01-01T08

      """
    expect output_of("count news") == "110 listeners (exact)\n"
    expect output_of(`count '"Café Hour"'`) == "5 listeners (exact)\n"
    expect output_of("count jazz --from 2027-W01") == "40 listeners (exact)\n"
    expect output_of("count jazz")
      == "about 208 listeners (estimate from 128 hashes, 95% range 186 to 232)\n"
    expect output_of("count jazz and news") == """
      about 52 listeners (estimate from 32 hashes, 95% range 41 to 61)
      unreliable: this rests on fewer than 100 hashes

      """
    expect output_of("count all --from 2026-12-31T21 --explain") == """
      about 283 listeners (estimate from 128 hashes, 95% range 248 to 323)
      all  2026-12-31T21  8bc3b46d23c7
      all  2027-01-01     6323b6f50205
      all  2027-W01       9a2171935f55

      """
  })
}

test "a store from the first release has floors and ceilings too" with scenarios {
  with_first_store(() => {
    expect output_of("count news and all")
      == "about 110 listeners (estimate from 56 hashes, 95% range 110 to 110)\n{too_few}"
  })
}

test "a store from the first release still knows its listeners" with scenarios {
  with_first_store(() => {
    before = files_in("audience")
    expect output_of("import -", broadcast_log("listener-", first_broadcasts))
      == "read 405 connections, which changed 0 sketches\n"
    expect files_in("audience") == before
  })
}

test "a store from the first release takes new logs as a new store would" with scenarios {
  with_first_store(() => {
    expect output_of("import -", broadcast_log("listener-", later_broadcasts))
      == "read 128 connections, which changed 17 sketches\n"
    expect output_of("count news") == "120 listeners (exact)\n"
    expect output_of("count all")
      == "about 337 listeners (estimate from 128 hashes, 95% range 293 to 387)\n"

    _ = output_of("-s direct init --hashes 128")
    _ = output_of(
      "-s direct import -",
      broadcast_log("listener-", first_broadcasts + later_broadcasts),
    )
    expect files_in("audience") == files_in("direct")
  })
}
