// Few values are drawn, so that listeners return and sketches overflow.
type Show = jazz | news
type Listener = Int where 0 <= it < 12
type SmallCapacity = Int where 1 <= it <= 5

table Airtime   | hour: Hour {
  monday_first  | 0
  monday_last   | 23
  tuesday_first | 24
  sunday_last   | 167
  next_monday   | 168
}

test "every rolled-up sketch is identical to one built directly" (
  log: List<(Show, Airtime, Listener)>,
  capacity: SmallCapacity,
) {
  var batch = Batch.new(capacity), heard = Map<(Scope, Span), List<Hash>>()
  for (show, airtime, listener) in log {
    batch.add(Connection { show: show.name, hour: airtime.hour, listener })
    for level in Level.all {
      span = Span.around(airtime.hour, level)
      heard.get_or_insert((:show(show.name), span), []).push(listener)
      heard.get_or_insert((:station, span), []).push(listener)
    }
  }

  expect batch.connections == log.size
  added = batch.added
  for _, hours in batch.seal() {
    for key, merged in roll_up(hours, capacity, added) {
      expect heard.swap_remove(key).map(listeners => Sketch.of(listeners, capacity)) == merged
    }
  }

  expect heard.is_empty()
}
