# listeners

`listeners` tells a radio station how many different people tuned in, how many heard both of two shows,
and how many came back. It can answer for any period, long after the connection logs are gone.

It keeps no logs or tokens. It hashes each listener's anonymous token, and stores each show's hour as a
*sketch*, which holds only the 4,096 smallest hashes. Hours are merged into days and weeks. A count is
exact while its listeners fit in their sketches, and after that it's an estimate with a range.

## Getting started

Build the program at the top of this project, and move to an empty folder to try it.

```
stet build -o tmp/listeners
export PATH="$PWD/tmp:$PATH"
cd "$(mktemp -d)"
```

A log is CSV with the columns `time` (RFC 3339), `show` and `token`. Other columns are ignored. This
example creates a store, imports a log and counts its listeners.

```
$ cat > october.csv <<END
time,show,token
2026-10-05T18:05:00Z,news,9f2c41
2026-10-05T20:10:00Z,jazz,9f2c41
2026-10-05T21:40:00Z,jazz,07be55
2026-10-12T20:15:00Z,jazz,d310a8
END
$ listeners init
created a store whose sketches keep 4,096 hashes
$ listeners import october.csv
read 4 connections, which changed 18 sketches
$ listeners count all --from 2026-09-07 --through 2026-12-18
3 listeners (exact)
$ listeners count jazz and news
1 listener (exact)
```

Importing a log twice changes nothing, so if you aren't sure that an import worked, run it again.

## Commands

| Command | What it does |
|-|-|
| `init [--hashes N]` | Creates a store. 4,096 hashes give about ±3%, and four times as many halve that. |
| `import LOG...` | Adds logs, all of them or none. `-` is standard input. |
| `count QUERY [--from WHEN] [--through WHEN] [--explain]` | Counts listeners. `--explain` lists the sketches that were read. |
| `returning QUERY --from WHEN --through WHEN` | Prints a *report* of new, returning and lost listeners, as CSV. |
| `ranking [--from WHEN] [--through WHEN]` | Ranks the shows by their listeners. |
| `shows` | Lists the shows, and when they were recorded. |
| `verify` | Checks every file of the store for damage. |

The store is the folder `audience`, or the one that `--store FOLDER` names. A command exits with 2 for a
mistake in its arguments or a log, 3 for a damaged store, and 1 for any other failure.

## Counting

- A query joins shows with `or` (heard either), `and` (heard both) or `except`, and `all` is the
  whole station. Mixing them takes parentheses, and a name with spaces takes double quotes, as in
  `'(jazz or "Blues Hour") except news'`.
- `WHEN` is a month (`2026-10`), an ISO week (`2026-W41`), a day (`2026-10-05`) or an hour
  (`2026-10-05T20`), and both ends are included. It's in UTC unless an offset of whole hours follows
  (`2026-10-05-04:00`, or for a month `2026-10-04:00`).
- A show, `all` or a query in parentheses may be followed by one `during PERIOD`, which binds tighter
  than the other words, as in `jazz during 2026-10 and jazz during 2026-11`. `PERIOD` is `WHEN`,
  `WHEN..WHEN`, `WHEN..` or `..WHEN`, without spaces.

An *audience* is a show, or `all`, in the hours that a query asks about. Those are the hours inside every
`during` around it, and inside `count`'s bounds. Once an audience outgrows its sketch, counts look like
these:

```
about 9,675 listeners (estimate from 1,348 hashes, 95% range 9,204 to 10,170)

about 43 listeners (estimate from 9 hashes, 95% range 22 to 79)
unreliable: this rests on fewer than 100 hashes
```

An estimate and its range are kept within what the sketches make certain. They're never below a
*floor*, the listeners who are known to match the query, or above a *ceiling*, if only so many could.
So if jazz has exactly 4,000 listeners, `jazz and music` is at most 4,000, and `jazz or music` at
least that. This biases an estimate that's near a limit: low at a ceiling, and high at a floor. It's
still called an estimate when the two meet. NOTES.md says how they're worked out.

## Who comes back

`returning` prints four lines for each period.

```
$ listeners returning jazz --from 2026-W41 --through 2026-W42
period,measure,count,low,high,quality
2026-W41,listeners,2,2,2,exact
2026-W41,new,2,2,2,exact
2026-W41,returning,0,0,0,exact
2026-W41,lost,0,0,0,exact
2026-W42,listeners,1,1,1,exact
2026-W42,new,1,1,1,exact
2026-W42,returning,0,0,0,exact
2026-W42,lost,2,2,2,exact
```

The bounds are two hours, days, weeks or months with the same offset, and span at most 1,000 periods.
They only choose the periods, so listening before `--from` still counts as earlier listening. In this
table, P is a period and B is the one just before it.

| Measure | What it counts |
|-|-|
| `listeners` | `(QUERY) during P` |
| `new` | `(QUERY) during P except (QUERY) during ..B` |
| `returning` | `(QUERY) during P and (QUERY) during ..B` |
| `lost` | `(QUERY) during B except (QUERY) during P` |

`low` and `high` are the 95% range, and `quality` is `exact`, `estimate` or `unreliable`. Each line is
estimated by itself, so **estimates needn't add up**: new plus returning is only sure to be listeners
when all three are exact. A number of `new` or `returning` that would be above the same column of
`listeners` is lowered to it.

A report's time grows with its periods times the audiences that its query names. It also grows with the
listeners in each period, and with the store's `--hashes`, and estimates take longer than exact counts.
For 30,000 listeners, a year by days takes about 0.3 s for `all`, under 1 s for 365 evenings, and 2 s
for 168 shows.

## Ranking the shows

```
$ listeners ranking --from 2026-10 --through 2026-10
show  listeners
jazz          3
news          1
all           3
```

Each number is the one that `count` gives with the same bounds. Shows with the same number are in the
order of `shows`, and one that nobody heard is left out. The last line is the whole station, where
someone who heard several shows counts once.

A bare number is exact. Once a show or the station outgrows its sketch, its line says so:

```
jazz        208  (estimate, 95% range 186 to 232)
```

It says `unreliable estimate` if it rests on fewer than 100 hashes. Shows are ordered by their numbers
alone, so two whose ranges overlap may really be the other way around.

## Limits that a station will meet

- Nothing that's imported can be taken back, even a misspelled show.
- A period that was never imported looks like one that nobody heard.
- A log whose writer failed is accepted, if it's empty or ends with a whole line.
- A report has one offset, so it can't follow daylight saving time.
- `new` and `returning` apply the whole query to all earlier time, so with `except` someone can be new
  repeatedly. For `jazz except news`, whoever once heard news is new whenever they later hear only jazz.
- With many past listeners, a day's `new` is usually unreliable.
- An estimated `all` can exceed the sum of its shows, and an estimated `lost` can exceed the previous
  period's listeners.
- Restoring only an older catalog loses the later imports.
- A link that leads out of the store's folder is refused, so `sketches` can't be one to another disk.

## Looking after the store

`sketches/` has a file for each different sketch, named by its SHA-256 and never changed. `catalog`
says which of them holds each hour, day and week, for each show and for the station. An import
writes new files, replaces the catalog in one step, and then removes the files that aren't needed.
So back up and restore the whole folder, while no import is running.

The folder can be renamed at any time, and a link to it can be repointed. An import lands in the store
where it began saving, and any other command stays with the one that it opened. Move the whole folder,
and not the files in it.

Commands that only read run side by side. Once an import has read its logs, it waits for those that are
under way, and later ones wait until it has saved. Before that it holds up nobody.

A token's hash is the first 62 bits of its SHA-256, with no secret. Anyone with the store can test a
token that they've guessed, so tokens should be random, and not addresses or student numbers.

## A log that changes while it's read

It's safest to write a new log under another name, and rename it when it's whole. A log that's appended
to, renamed or renamed over during an import is imported as it was when it was opened.

Each file is read twice, to notice if it was overwritten. If it no longer begins with the bytes that
were read, the import exits with 1 and adds nothing. That check has these blind spots:

- A log that's already half overwritten or half copied is accepted, if it ends with a whole line and
  none of those bytes changes between the two readings, as when its writer has stalled or died.
- If only the part that's still to be read changes, the new bytes are imported, as far as the size
  that the log had when it was opened.
- A change isn't noticed if it's undone before the second reading, or made after it. The latter does no
  harm.
- A pipe or `-` is read only once, so overwriting is never noticed there, even with `- < log.csv`.

## What's proved

A store is *true* if each hour, day and week, of each show and of the station, has the sketch that
would be built directly from its connections, and has none if it had none. The rules on counts, floors
and ceilings, reports and rankings are for a true store.

- **Imports.** A new store is true, and the catalog that an import makes keeps it true. So the sketches
  are the same however the logs were split, ordered or repeated.
- **Counts.** A count is exact just when every audience that it names fits in a sketch. It's then the
  number of different listeners that the query asks for, whatever its depth and its mix of periods.
  Any other count is an estimate. That rests on just the matching listeners whose hashes are below
  every hash that those audiences discarded, and is unreliable just when they're fewer than 100.
- **Floors and ceilings.** An estimate from `count` has the floor and ceiling that NOTES.md describes.
  The true count lies between them, and so do the estimate and both ends of its range. Keeping a range
  within them never makes it miss the true count. If a query `a` has an exact count, no count or range
  of `(a) and b` or `(a) except b` is above it, and none of `(a) or b` is below it.
- **Reports.** No count, low or high of `new` or `returning` is above that of the period's
  `listeners`. Each line that's called exact has the true count in all three columns, and new plus
  returning is listeners when those three lines are exact.
- **Rankings.** The shows that are listed are just those that had a listener in the period. None is
  listed twice, or above one with a larger number, and a show's exact number is its true count. A line
  has a note after its number just when it isn't exact, but what the note says is only tested.
- **Fewest files.** The hours, days and weeks that are read for a period hold all of its recorded hours
  and no others, and no fewer would do.
- **Files.** A sketch or a catalog reads back from its bytes, and is refused if it doesn't match its
  checksum. Working out a count writes nothing. An import replaces the catalog once, and not if saving
  its sketches failed. It removes no sketch before that, and then none that the new catalog names. It
  never reads a log from `-` while it has the store locked. It opens only one folder for changes, and
  changes no file by its path.
- **Verifying.** `verify` tries every sketch that the catalog names, whatever is wrong with the
  others. It passes only if it found the folder `sketches`, and all of them are read and match their
  checksums.
- **Creating.** `init` puts nothing in a folder until it has looked for a store there, and found none.
  What it takes for a store is only tested.

The proofs have two limits:
- They start once logs, queries and dates have been read. They end before anything is printed, or
  reaches the disk, so it's only tested that the store on disk stays true.
- They don't say that any command succeeds, or what one prints if it fails.

## What's only tested

- Logs, queries and dates are read correctly, and results are printed correctly. Each day, week, month
  and period has the right hours, and `--from` and `--through` are applied.
- A report has the right periods, and the right one before each. Its estimates and their quality are
  those that `count` gives, but for being lowered to `listeners`, which never takes them below their
  floors.
- A ranking's numbers and ranges are those that `count` gives, its ties are in order, and its last line
  is for `all`.
- A report or a ranking comes from one state of the store, and is printed whole or not at all.
- A report of a year by days, for 30,000 listeners, takes a few seconds at most. That's tested for
  `all`, for up to 168 shows and for 365 evenings.
- New sketches reach their files, and the next command opens the catalog that the last import made.
  Whole stores are compared byte for byte, and the counts of nested queries with models that keep
  every listener, on up to a million connections.
- An estimate is unbiased before its floor and ceiling are applied, and about 95% of ranges hold the
  true count.
- An import is all or nothing under kills, power cuts, disk faults and other runs, and damaged or
  missing files are named.
- Each command keeps to one store, whenever another takes its place.
- Appending to a log's file or renaming it makes no difference once it's being read. Overwriting bytes
  that have been read, or cutting the file short, stops the import, apart from the blind spots above.
- An import that's waiting for its log holds up no other command, later readers don't keep it from
  saving, and readers don't wait for each other.
- No token is stored, or printed when a log is refused.
- A store from the first release, which is kept in test/first_store, can still be counted and takes
  new logs.

## What's checked at run time, or assumed

A file's checksum is checked whenever it's read. So are the order of a sketch's hashes, and that
each hour of a catalog has its day and week. `verify` checks no more than that, so it doesn't
compare a day's sketch with those of its hours, and it passes a catalog that was edited and given a new
checksum.

It's assumed that no two sketches share a SHA-256, and that no two tokens share a hash. Among a
million listeners, the second fails about once in ten million stores. The two readings of a log are
taken to be the same if their 64-bit xxHashes are.

## Working on the code

NOTES.md has the rules that a change has to keep. Check one with `stet prove --thorough`, and then
`stet test --thorough --scripts`. Without `--thorough`, the scripts get a build that's too slow for
their time limits.

- src/main.stet is the command line. An import goes through logs.stet, batch.stet and store.stet, and
  store_folder.stet has the store's layout and locks.
- Every count goes through counts.stet. query.stet says what a query means, and limits.stet what a floor
  and a ceiling mean. The folders of the same names have the code that works them out.
- The code's words are the ones used here. It also has *scope*, for a show or `all` without any hours.
- history.stet, truth.stet, ranking.stet and proofs/returning.stet define the claims' other terms.
- A module's own tests are beside it. src/tests/ runs whole commands on a simulated machine, with a
  file for each subject, and its model and shared helpers are in src/tests/helpers/. The scripts in
  test/ run the built program.
