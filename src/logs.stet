// Reads connection logs, which are CSV with the columns time, show and token. A token is hashed
// here, and never leaves this module, even in a message.
import csv
import io
import streams
import system
import time
import xxh
import ./calendar { Hour }
import ./sketch { Hash }

pub data Connection { show: Str, hour: Hour, listener: Hash }

pub data InvalidLog { line: Int, problem: Problem }

pub table Problem | message: Str {
  not_csv         | "this isn't a UTF-8 CSV row with a cell for each column"
  bad_header      | "expected a header that names the columns time, show and token once each"
  bad_time        | "expected a time such as 2026-10-05T20:15:00Z, in the years 1 to 9999"
  bad_show        | "the show's name is empty, or has a control character"
  no_token        | "the token is empty"
  cut_short       | "the last line has no line ending, so the log may have been cut short"
}

// The log's file no longer begins with the bytes that were read from it.
pub data ChangedLog { name: Text }

// Passes on each connection of a log's file. They mustn't be kept unless this succeeds.
pub fn each_connection_in(file: io.File, handle: fn(Connection)) {
  var input = file.reader()

  // A pipe has no size. It can't be overwritten, or read again.
  if input.size() is none { return each_connection(() => input.next(), handle) }

  // A read says `busy` if it finds that the file has become shorter.
  read_twice(file, edit input, handle) catch io.Error { reason: :busy, .. } {
    fail ChangedLog { name: file.name }
  }
}

fn read_twice(file: io.File, edit input: io.Reader, handle: fn(Connection)) {
  var seen = xxh.Xxh64.new()
  each_connection(() => next_hashed(edit input, edit seen), handle) catch InvalidLog(invalid) {
    // The line may only be invalid because it's part of one log and part of another.
    check_begins_with(file, input.position(), seen.digest())
    fail invalid
  }

  check_begins_with(file, input.position(), seen.digest())
}

fn next_hashed(edit input: io.Reader, edit seen: xxh.Xxh64) -> List<u8>? {
  chunk = try input.next()
  seen.add(chunk)
  chunk
}

// The bytes are read again, since a file's size and time can't tell an overwrite from an append.
fn check_begins_with(file: io.File, size: Size, checksum: u64) {
  var again = xxh.Xxh64.new()
  file.read_with(max_bytes: size, chunk => again.add(chunk))
  if again.digest() != checksum { fail ChangedLog { name: file.name } }
}

// Passes on each connection of a log, whose bytes come from `next_chunk`. It fails at the first
// line that's in doubt, since a listener can never be taken back out of a sketch.
pub fn each_connection(next_chunk: fn() -> List<u8>? fails io.Error, handle: fn(Connection)) {
  var lines = streams.LineReader.new(system.no_limit)
  var rows = csv.named_line_reader_with(csv.Options {
    header_rules: csv.HeaderRules { duplicate_names: :first },
    max_row_bytes: system.no_limit,
  })

  loop {
    has_line = lines.next(() => next_chunk()) catch streams.LineTooLong(_) {
      panic("lines have no limit")
    }

    if not has_line { return }
    read_line(edit rows, lines.line_with_ending(), handle) catch problem {
      fail InvalidLog { line: lines.number, problem }
    }
  }
}

fn read_line(edit rows: csv.LineReader, line: [u8], handle: fn(Connection)) {
  // Half a token would count as one more listener.
  if not line.ends_with("\n") { fail Problem.cut_short }

  match rows.add_line(line) {
    :row => handle(read_row(rows))
    :invalid(_) => fail Problem.not_csv
    :need_input => {
      // A stray quote mustn't take the following lines into its cell.
      if rows.is_mid_row() { fail Problem.not_csv }
      has_columns =
        ["time", "show", "token"].all(column => rows.names.count(name => name == column) == 1)
      if not rows.names.is_empty() and not has_columns { fail Problem.bad_header }
    }
  }
}

fn read_row(rows: csv.LineReader) -> Connection {
  hour = parse_hour(cell(rows, "time")) else fail Problem.bad_time
  show = cell(rows, "show")
  if show.is_empty() or show.chars.any(char => char.is_unsafe_to_print()) { fail Problem.bad_show }
  token = cell(rows, "token")
  if token.is_empty() { fail Problem.no_token }
  Connection { show, hour, listener: sketch.hash_token(token) }
}

fn parse_hour(timestamp: [u8]) -> Hour? {
  moment = try time.parse(timestamp)

  // A leap second, as in 2016-12-31T23:59:60Z, is parsed as the first second of the next hour.
  is_leap_second = timestamp[17..].starts_with("60")
  calendar.hour_of(if is_leap_second { moment - 1s } else { moment })
}

fn cell(rows: csv.LineReader, column: Literal) -> Str {
  (rows.get(column) else panic("the header was checked")).trim()
}
