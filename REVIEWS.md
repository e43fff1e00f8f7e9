# Reviews

Bugs 1 to 5 have since been fixed. The points for the owner to decide still stand.

## 2027-01-08, at d55047b

### What was tried
- 200 random stores that keep 1 to 4,096 hashes, against a model that keeps every token: 6,000 nested
  counts with periods and offsets, 12,800 lines of reports, and 800 rankings, which were compared with
  `count`. No exact count, label or order was wrong, and 98% or more of the ranges held the true count.
- Odd CSV, times and names, both ends of the calendar, the deepest query, and the program's own output
  as a log.
- Pipes, links, one store inside another, files cut short, killed imports, three imports at once, too
  few open files, and a store that's replaced while in use.
- 8,760 logs in one import, a year of 4.4 million connections, and ten years of 168 shows.

### Bugs, worst first

**1. If the store's folder changes while an import saves, the import destroys the store that takes its
place, loses its own connections, and reports success.**

    (echo time,show,token; seq 50000 | sed 's/.*/2026-10-05T20:00:00Z,s&,t&/') > big.csv
    printf 'time,show,token\n2026-01-05T20:00:00Z,jazz,a\n' > small.csv
    listeners -s A init; listeners -s B init; listeners -s B import small.csv
    ln -s A audience
    listeners import big.csv &
    until [ -n "$(ls -A A/sketches)" ]; do sleep 0.01; done
    ln -sfn B audience; wait $!

- Right: the import lands whole in one store, or fails, and B keeps its jazz listener. Rule 5 of
  NOTES.md says "completely or not at all, whatever fails and whoever else is running".
- Seen: it prints `read 50,000 connections, which changed 150,003 sketches`, and exits with 0. A counts
  0 listeners. B's catalog is overwritten and B/sketches is empty, so there `count jazz` says that no
  log has named the show, and `count all` exits with 3.
- Renaming the folders does the same. So does starting a new term at that moment, by
  `mv audience last_term; listeners init`: neither store has the import, and the new one is damaged.
  README.md warns only against backing up or restoring during an import. It happened in all six tries,
  though the change has to fall within the save, which takes about a second for a year's logs.

**2. A report on a query of many shows is slow.**

- Input: every hour of 2026 has 200 connections, drawn from 30,000 tokens, and hour `i` belongs to the
  show `s{i % 168}`. Run
  `returning "$(seq -f 's%g' -s ' or ' 0 167)" --from 2026-01-01 --through 2026-12-31`.
- Right: README.md, like the report's ticket, says that a year by days for 30,000 listeners takes a few
  seconds at most.
- Seen: 17 s. It's 5.5 s for 60 of the shows, and 1.8 s for 20. With 200,000 listeners, a report of
  1,000 hours on all 168 takes 74 s.

**3. A store that has lost its folder of sketches isn't always treated as damaged.** No count was wrong.

- Input: `init`, `rmdir audience/sketches`, as a copy that skips empty folders would do, and `verify`.
- Right: exit 3, since NOTES.md calls that store damaged.
- Seen: `the catalog and 0 sketch files are intact`, and exit 0. The next `import` exits with 3.
- Also, move the folder out of a store that has sketches, and run `init`. It's refused, so it should
  change nothing. But an import of a new week, which exited with 3 before it, now succeeds, though the
  old sketches are still missing.

### For the owner to decide
These were all seen, and follow from README.md or NOTES.md, but could hurt a user.
- **Restoring only an older catalog loses the later imports for good.** If they were all for other
  weeks, `verify` passes, and counts leave them out and are called exact. The next import deletes
  their sketches, so the newer catalog no longer works.
- **A log whose writer fails is accepted,** if it's empty or stops at the end of a line.
  `false | listeners import -` exits with 0, so a script may go on to delete the real log.
- **A period that was never imported looks like one that nobody heard.** A report calls everyone from
  the period before it `lost`, and says that's exact.
- **A mistake can't be taken back.** `jazz` with a zero-width space after it is a second show, which
  looks the same in a table. A token with NUL bytes after it is one more listener.
- **A damaged sketch can't be rebuilt from its log,** even if that's still there. The import exits with 3.
- **A time can be mistaken for a month.** `2026-10-12:00` is all of October at UTC-12, and not midnight
  on the 12th.
- **A name can be mistaken for a query.** `count "Rock and Roll"`, with only the shell's quotes, counts
  the overlap of `Rock` and `Roll` if those are shows too.
- **One person can be `new` again and again.** In `returning jazz except news`, someone who has once
  heard news is new in every later week in which they hear only jazz.
- **An estimated overlap can exceed an estimated part of it.** With the tokens t1 to t10000 for jazz and
  the next 1,000 for news, `jazz` is about 9,982, and `jazz and all` is about 10,004.
- **`verify` passes a catalog that was edited and given a new checksum.** With a day and week pointed at
  one hour's file, a show with 2 listeners counts `1 listener (exact)`.

## 2027-01-08, a second review, at 702101d

The code is as it was for the first review, so its three bugs are still open.

### What was tried
- 1,805 runs of `import`, `init`, `ranking` and `verify`, with one of four errors or a Ctrl-C at each
  system call on files in turn. None damaged the store, half imported a log or hid a failed sync.
- A log that's appended to, emptied, renamed over or overwritten while it's read. An import among busy
  readers, and a backup during an import.
- Hard-linked copies of a store, and links, pipes and folders in place of its files. A limit on file
  size, closed or full standard streams, and a path that isn't UTF-8.
- 34 odd logs and timestamps, and 30 odd names of shows, such as `-s`, each ranked and counted.
- Ranges for 12 hard cases, each by itself in 1,000 default stores, such as one listener more than
  fits, or 50 new among 6,050. In each case, 94% or more held the true count.
- A year's import, ranking and reports with 16,384 and 32,768 hashes, which each took under 2 s.

### Bugs, worst first

**4. A log that's overwritten in place while it's read is imported as part of one log and part of
another, with listeners and shows that neither has.**

    log() { echo time,show,token; yes "$1" | head -n 3000000; }
    log 2026-10-05T20:00:00Z,jazz,aaaaaaaa > log.csv
    log 2026-10-06T18:00:00Z,news,bbbbbbbb > tuesday.csv
    listeners init
    listeners import log.csv &
    sleep 0.1; dd if=tuesday.csv of=log.csv bs=1M conv=notrunc; wait $!
    listeners ranking

- Right: one of the logs is imported whole, or the import fails, as it does when the log is emptied.
  Rule 5 of NOTES.md says "completely or not at all, whatever fails and whoever else is running", and
  nothing can be taken back out of a sketch.
- Seen: in 37 of 40 tries it printed `read 3,000,000 connections` and exited with 0, with the start of
  the first log and the end of the second. In 9 of those, `all` was exactly 3, from two tokens. In 5, the
  ranking had a third show, such as `jaws`. With a million different tokens in each log, Monday was
  left with about 354,287 listeners.
- It takes a writer that doesn't empty the file first, or an import that's paused meanwhile. With
  `kill -STOP $!; cp tuesday.csv log.csv; kill -CONT $!` it was also 37 of 40, but a plain `cp` was
  refused all 40 times.

**5. An import waits for as long as reports keep overlapping, even those that start after it.** Nothing
is lost, but those reports leave its connections out.

- Input: every hour of 2026 has 200 connections, drawn from 30,000 tokens. Two shells each repeat
  `returning all --from 2026-01-01 --through 2026-12-31`, which takes 0.16 s, for 150 s. A second after
  they start, import a log of one row.
- Right: it waits for the reports that are under way, which is under a second. Alone it takes 0.02 s.
- Seen: 149 s, until the loops ended. Both tries with loops of 40 s took 39 s. Its message
  says to "end the run that has" the lock, though no run holds it for long, and gives advice about WASI.

Bug 2 also has a form with no shows. On that store, ask for evening listeners by
`all during 2026-01-01T18..2026-01-01T23 or …`, with one term for each day. `count` takes 0.05 s, and a
report of the year by days takes 11 s.

### For the owner to decide
These were all seen, and could hurt a user, but no rule forbids them.
- **A report can't follow daylight saving time.** Someone in New York hears a show at 23:30 on three
  Sundays, from 2026-10-25. A report by weeks at `-04:00` calls them `lost` in W44, and says that's
  exact. An offset such as `+05:30` is refused, though a log may have it.
- **The noticeboard's total can exceed the sum of its shows.** With the tokens b1 to b4000 for jazz and
  the next 4,000 for news, both are exactly 4,000, and `all` is an estimate of 8,037.
  `count jazz or news` is exactly 8,000.
- **More can be `lost` than had listened.** With u1 to u5000 on one day and the next 25,000 on the next,
  the first day has an estimated 4,977 listeners, and the second has lost 5,166.
- **Someone can be `returning` without ever being `new`.** In `returning jazz and news` by days, that's
  whoever hears jazz on Monday, news on Tuesday and both on Wednesday.
- **Anyone who can choose tokens can inflate the counts for good.** Of x1, x2 and so on, the first 4,097
  whose SHA-256 starts with a zero byte count as about 1,048,591 listeners, and `all` rises with them.
- **A log with its `show` and `token` cells swapped stores its tokens,** as names that `shows` prints.
- **A backup that's taken during an import can be damaged,** as README.md warns. `cp -a` complained in
  all three tries, and one copy failed `verify`. There's no command for a safe backup.
- **A link that leads out of the store's folder is refused,** with advice to edit package.stet. So
  `sketches` can't be a link to another disk, and `-s . import current.csv` fails if that log is a
  link to another folder. README.md doesn't say so.
- **New sketches take the importer's umask, while the catalog keeps its mode.** After an import under
  umask 077, everyone may still read the catalog, but only that user may read the new sketches.
