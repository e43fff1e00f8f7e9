// `init`: a store is created once, and whole.
import server/scenarios { check_all_or_nothing, check_concurrent, run_command }
import ./helpers/commands { refusal }
import ./helpers/machine { with_machine }
import ./helpers/samples { with_monday }

test "a store has to be created, and only once" with scenarios {
  with_monday(() => {
    expect run_command("--store typo import later.csv")
      == refusal(1, "there's no store; run `init`, or name one with --store")
    expect run_command("--store other init --hashes 0").exit_code == 2
    expect run_command("init") == refusal(1, "that folder already holds a store")
    scenarios.remove_file("audience/catalog")
    expect run_command("init") == refusal(1, "that folder already holds a store")
  })
}

test "whatever fails, a store is created completely or not at all" with scenarios {
  with_machine(() => check_all_or_nothing("init", reads: ["verify"]))
}

test "of two commands that create a store at once, one does" with scenarios {
  with_machine(() => check_concurrent("init --hashes 2", "init --hashes 3"))
}
