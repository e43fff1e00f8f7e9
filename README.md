# listeners

Estimates how many different people heard a radio station, and how its shows' audiences overlap, for
any period and long after the connection logs are gone. Tokens are hashed, and each show's hour is
kept as a sketch of its 4,096 smallest hashes. Hours are merged into days and weeks.

## Using it

Build it with `stet build -o tmp/listeners`, and put that file on your PATH.

A log is CSV with the columns `time` (RFC 3339), `show` and `token`. Other columns are ignored.

    $ cat > october.csv <<END
    time,show,token
    2026-10-05T18:05:00Z,news,9f2c41
    2026-10-05T20:10:00Z,jazz,9f2c41
    2026-10-05T21:40:00Z,jazz,07be55
    2026-10-12T20:15:00Z,jazz,d310a8
    END
    $ listeners init
    created a store whose sketches keep 4,096 hashes
    $ listeners import october.csv
    read 4 connections, which changed 18 sketches
    $ listeners import october.csv
    read 4 connections, which changed 0 sketches
    $ listeners count all --from 2026-09-07 --through 2026-12-18
    3 listeners (exact)
    $ listeners count jazz and news
    1 listener (exact)

Once an audience outgrows its sketch, counts look like these:

    about 9,675 listeners (estimate from 1,348 hashes, 95% range 9,204 to 10,170)

    about 43 listeners (estimate from 9 hashes, 95% range 22 to 79)
    unreliable: this rests on fewer than 100 hashes

| Command | What it does |
|-|-|
| `init [--hashes N]` | Creates a store. 4,096 hashes give about ±3%, and four times as many halve that. |
| `import LOG...` | Adds logs, all of them or none. `-` is standard input. |
| `count QUERY [--from WHEN] [--through WHEN] [--explain]` | Counts listeners. `--explain` lists the sketches that were read. |
| `shows` | Lists the shows, and when they were recorded. |
| `verify` | Checks every file of the store for damage. |

- The store is the folder `audience`, or the one that `--store FOLDER` names.
- A query joins shows with `or` (heard either), `and` (heard both) or `except`, and `all` is the
  whole station. Mixing them takes parentheses, and a name with spaces takes double quotes, as in
  `'(jazz or "Blues Hour") except news'`.
- `WHEN` is an ISO week (`2026-W41`), a day (`2026-10-05`) or an hour (`2026-10-05T20`), and both
  ends are included. It's in UTC unless an offset of whole hours follows (`2026-10-05-04:00`).
- It exits with 2 for a mistake in the command or a log, 3 for a damaged store, and 1 for any other
  failure.

## The store

`sketches/` has a file for each different sketch, named by its SHA-256 and never changed. `catalog`
says which of them holds each hour, day and week, for each show and for the station. An import
writes new files, replaces the catalog in one step, and then removes the files that aren't needed.

A token's hash is the first 62 bits of its SHA-256, with no secret. Anyone with the store can test a
token that they've guessed, so tokens should be random, and not addresses or student numbers.

## What's proved

- Merging two sketches gives the one that's built directly from the connections of both, and merging
  in connections that a sketch has already seen changes nothing.
- A union, intersection or difference holds exactly the right hashes, up to the first hash that
  either side discarded.
- A sketch's count is classed as exact just when no hash was discarded, and it's then the number of
  different hashes. Any other is an estimate, which is unreliable just when it has under 100 hashes.
- Given the hours that were recorded, the hours, days and weeks that are chosen for a period hold all
  of those inside it and none outside, and no fewer would do.

## What's only tested

- That imports and queries pass the right sketches and hours to those functions, and print what they
  return. Whole stores are compared byte for byte, and counts with models that keep every token, on
  up to a million connections.
- That estimates are unbiased, and that about 95% of ranges hold the true count.
- That an import is all or nothing under kills, power cuts, disk faults and other runs.
- That no token is stored, and the reading of logs, queries and dates.

Each file's checksum is checked whenever it's read. It's assumed that no two tokens share a hash,
which among a million listeners fails about once in ten million stores.
