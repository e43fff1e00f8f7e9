# Notes

## Rules that must always hold
1. A merged sketch is identical to one built directly from the same connections. So importing a log
   twice changes nothing, and neither does the order of the logs or how they were split.
2. A count is called exact only if no hash behind it was discarded, and then it's the true count,
   whatever periods it mixes. Any other is called an estimate and comes with its uncertainty, even in
   a ranking. One that rests on fewer than 100 hashes is flagged as unreliable.
3. An audience counts each of its hours that was recorded and no other, from the fewest hours, days
   and weeks. Those that happen to share a file still count separately.
4. The true count is never below an estimate's floor or above its ceiling, and neither is the
   estimate or an end of its range, whatever periods it mixes. About 95% of ranges, or more, hold
   the true count.
5. `a and b` and `a except b` never print more than an exact count of `a`, and `a or b` never prints
   less, whatever queries `a` and `b` are.
6. No period of a report shows more new or more returning listeners than listeners. When all three
   are exact, new plus returning is listeners.
7. A ranking lists every show that had a listener in the period, once, and none is above a show with
   a larger number. Each number, even that of `all`, is the one that `count` gives with the same bounds.
8. An import adds whole logs to one store, or adds nothing, whatever fails and whoever else is
   running. It never changes another store. If it exits with 0, that store counts its connections.
9. A command that only reads answers from one state of one store, or fails. A report or a ranking is
   printed whole or not at all.
10. A command that only reads, and an `init` that's refused, leave the store just as they found it.
11. A damaged file is named, and never counted.
12. No connection token is ever written to the store.
13. A store from any earlier release can still be counted and imported into, since its logs are gone.
    So the hash, the calendar and the files in test/first_store never change.

## Other rules

### Logs
- A row has no duration, so it counts only in the hour of its time, even if that has been sealed. A
  leap second counts in the hour that it ends.
- One invalid row refuses the whole import. So does a last line with no line ending, since half a token
  would be a new listener.
- All of a log has to be valid UTF-8 and CSV, even the columns that are ignored, and no cell can span
  lines. Ignored columns may share a name, but `time`, `show` and `token` can't be repeated. An empty
  log needs no header.
- Shows and tokens are compared byte for byte, once the ASCII spaces around them are trimmed, so a
  garbled token is one more listener. Neither can be empty, and a show's name can't have control
  characters or direction marks.
- A log's file is checked for changes as soon as it has been read, and not again. One that has changed,
  or is cut shorter before its end has been read, is refused as changed even if it had an invalid line.

### Queries and periods
- A query that names a show which no log has is refused. A known show that was off the air in the
  period has 0 listeners, and so has one with no hours left.
- A show that's called `all`, `and`, `or` or `except` is named in quotes. A quote in a name is doubled.
- A query's parentheses nest less than 1,000 deep.
- An audience's hours are hours of the calendar, recorded or not, however they were written. One that a
  query names twice is read once, and `--explain` lists its sketches once.
- Only a command that gives both bounds is refused with "--from is after --through". A lone bound
  that leaves no hour of the calendar counts 0 listeners. The ends of a `during` work the same way.

### Floors and ceilings
They come from judging each hash that's held by the sketch of an audience that the query names.
- A show says *yes* if its sketch holds the hash. Otherwise it says *no* if it discarded nothing, or
  only larger hashes, and else *unknown*.
- `all` says yes if the hash is held by any named audience whose hours all lie within its own.
  Otherwise it's judged as a show is. An audience with no hours left lies within every other.
- `or` is yes if any operand is, and no if all are. `and` is no if any operand is, and yes if all
  are. `a except b` is a and not b. The rest is unknown.
- The floor is the number of hashes for which the query says yes.
- A stranger, whom no sketch holds, is no for a show that discarded nothing, and unknown for any
  other. It's yes for `all` if every named audience's hours lie within its own, and otherwise as
  for a show. If the query says no of a stranger, the ceiling is the number of hashes for which it
  says yes or unknown. Otherwise there's no ceiling.

### Reports
- A report's offsets are compared by value, so `+00:00`, `-00:00` and none are the same.
- The calendar starts at 0001-01-01T00 in UTC. West of UTC, a few of its hours come before the first
  period that can be named, and a report counts them like any other earlier hours.
- A report reads the fewest sketches for each of its periods, for the one before the first, and for
  all the time before the first. It merges the rest from those, so it may not meet a damaged file
  that `count` would, such as a week's in a report by days.

### The store
- Stored days and weeks are in UTC, and weeks start on Monday.
- The number of hashes is fixed when the store is created. So an import is refused if, while it reads
  its logs, the store is replaced by one that keeps a different number.
- Commands that are waiting for an import get their turns in no set order.
- A command that finds its store removed, or its sketches moved out from under it, exits with 1. So
  does one that meets a link inside a store that has since been renamed.
- An import that exits with 1 may have failed after taking effect. One that fails may also leave unused
  files, until the next one that succeeds removes them.
- A large import has about 200 files open at once, and fails if the system allows fewer.
- A damaged file isn't repaired, and stops the commands that need it until it's restored. A store
  that has sketches but no catalog is damaged, and so is one that has lost its folder of sketches,
  even if that was empty. `verify` and `import` then name `sketches`, the latter before it reads a log.
- `verify` names every sketch that it can't read. It exits with 3 if any other is damaged or missing,
  and otherwise with 1.
