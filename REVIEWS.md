# Reviews

## 2027-01-08, at d55047b

### What was tried
- 200 random stores that keep 1 to 4,096 hashes, against a model that keeps every token: 6,000 nested
  counts with periods and offsets, 12,800 lines of reports, and 800 rankings, which were compared with
  `count`. No exact count, label or order was wrong, and 98% or more of the ranges held the true count.
- Odd CSV, times and names, both ends of the calendar, the deepest query, and the program's own output
  as a log.
- Pipes, links, one store inside another, files cut short, killed imports, three imports at once, too
  few open files, and a store that's replaced while in use.
- 8,760 logs in one import, a year of 4.4 million connections, and ten years of 168 shows.

### Bugs, worst first

**1. If the store's folder changes while an import saves, the import destroys the store that takes its
place, loses its own connections, and reports success.**

    (echo time,show,token; seq 50000 | sed 's/.*/2026-10-05T20:00:00Z,s&,t&/') > big.csv
    printf 'time,show,token\n2026-01-05T20:00:00Z,jazz,a\n' > small.csv
    listeners -s A init; listeners -s B init; listeners -s B import small.csv
    ln -s A audience
    listeners import big.csv &
    until [ -n "$(ls -A A/sketches)" ]; do sleep 0.01; done
    ln -sfn B audience; wait $!

- Right: the import lands whole in one store, or fails, and B keeps its jazz listener. Rule 5 of
  NOTES.md says "completely or not at all, whatever fails and whoever else is running".
- Seen: it prints `read 50,000 connections, which changed 150,003 sketches`, and exits with 0. A counts
  0 listeners. B's catalog is overwritten and B/sketches is empty, so there `count jazz` says that no
  log has named the show, and `count all` exits with 3.
- Renaming the folders does the same. So does starting a new term at that moment, by
  `mv audience last_term; listeners init`: neither store has the import, and the new one is damaged.
  README.md warns only against backing up or restoring during an import. It happened in all six tries,
  though the change has to fall within the save, which takes about a second for a year's logs.

**2. A report on a query of many shows is slow.**

- Input: every hour of 2026 has 200 connections, drawn from 30,000 tokens, and hour `i` belongs to the
  show `s{i % 168}`. Run
  `returning "$(seq -f 's%g' -s ' or ' 0 167)" --from 2026-01-01 --through 2026-12-31`.
- Right: README.md, like the report's ticket, says that a year by days for 30,000 listeners takes a few
  seconds at most.
- Seen: 17 s. It's 5.5 s for 60 of the shows, and 1.8 s for 20. With 200,000 listeners, a report of
  1,000 hours on all 168 takes 74 s.

**3. A store that has lost its folder of sketches isn't always treated as damaged.** No count was wrong.

- Input: `init`, `rmdir audience/sketches`, as a copy that skips empty folders would do, and `verify`.
- Right: exit 3, since NOTES.md calls that store damaged.
- Seen: `the catalog and 0 sketch files are intact`, and exit 0. The next `import` exits with 3.
- Also, move the folder out of a store that has sketches, and run `init`. It's refused, so it should
  change nothing. But an import of a new week, which exited with 3 before it, now succeeds, though the
  old sketches are still missing.

### For the owner to decide
These were all seen, and follow from README.md or NOTES.md, but could hurt a user.
- **Restoring only an older catalog loses the later imports for good.** If they were all for other
  weeks, `verify` passes, and counts leave them out and are called exact. The next import deletes
  their sketches, so the newer catalog no longer works.
- **A log whose writer fails is accepted,** if it's empty or stops at the end of a line.
  `false | listeners import -` exits with 0, so a script may go on to delete the real log.
- **A period that was never imported looks like one that nobody heard.** A report calls everyone from
  the period before it `lost`, and says that's exact.
- **A mistake can't be taken back.** `jazz` with a zero-width space after it is a second show, which
  looks the same in a table. A token with NUL bytes after it is one more listener.
- **A damaged sketch can't be rebuilt from its log,** even if that's still there. The import exits with 3.
- **A time can be mistaken for a month.** `2026-10-12:00` is all of October at UTC-12, and not midnight
  on the 12th.
- **A name can be mistaken for a query.** `count "Rock and Roll"`, with only the shell's quotes, counts
  the overlap of `Rock` and `Roll` if those are shows too.
- **One person can be `new` again and again.** In `returning jazz except news`, someone who has once
  heard news is new in every later week in which they hear only jazz.
- **An estimated overlap can exceed an estimated part of it.** With the tokens t1 to t10000 for jazz and
  the next 1,000 for news, `jazz` is about 9,982, and `jazz and all` is about 10,004.
- **`verify` passes a catalog that was edited and given a new checksum.** With a day and week pointed at
  one hour's file, a show with 2 listeners counts `1 listener (exact)`.
