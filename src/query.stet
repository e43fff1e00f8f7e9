// Questions about audiences, such as `(jazz or "Blues Hour") except news during 2026-10`.
// This file says what one means.
part query/evaluation, query/parser, query/quoting

import scan
import ./calendar { Period, When }
import ./history { Listen }
import ./sketch { Hash, Operation, Sketch }
import ./truth { Facts }

// Whose listeners a sketch counts. The whole station has sketches of its own, so that counting
// everyone takes no more files than counting one show.
pub type Scope = station | show(Text)

// A show, or the station, with its own hours. A query can name several audiences of one show.
pub data Audience { scope: Scope, hours: Period = calendar.all_time }

pub type Query =
  | audience(Audience)
  | combined(operation: Operation, first: Query, rest: List<Query>)

pub spec fn Audience.listeners(self, past: [Listen]) -> [Hash] {
  history.listeners(past, @scope, @hours)
}

pub fn Audience.during(self, period: Period) -> Audience {
  Audience { scope: @scope, hours: @hours.overlap(period) }
}

// What a query means: whether it asks for this listener, given all the connections.
pub spec fn Query.selects(self, listener: Hash, past: [Listen]) -> Bool {
  match self {
    :audience(audience) => audience.listeners(past).has(listener)
    :combined(operation, first, rest) => {
      matching = rest.count(operand => operand.selects(listener, past))
      chain_selects(operation, first.selects(listener, past), matching, rest.size)
    }
  }
}

// The listener is in `matching` of the `others`, which are the operands after the first.
spec fn chain_selects(operation: Operation, in_first: Bool, matching: Int, others: Int) -> Bool {
  match operation {
    :union => in_first or matching > 0
    :intersection => in_first and matching == others
    :difference => in_first and matching == 0
  }
}

// Whether this lists everyone whom the query asks for, once each. Its size is then the true count.
pub spec fn Query.is_answered_by(self, people: [Hash], past: [Listen]) -> Bool {
  people.all_distinct(hash => hash)
    and every hash: Hash { people.has(hash) == @selects(hash, past) }
}

pub spec fn Query.names(self, audience: Audience) -> Bool {
  match self {
    :audience(named) => named == audience
    :combined(_, first, rest) => first.names(audience)
      or any operand in rest { operand.names(audience) }
  }
}

// Returns the audiences in the order that they're first named.
pub fn Query.audiences(self) -> Set<Audience> {
  claim every audience: Audience { result.has(audience) == @names(audience) }

  match self {
    :audience(audience) => Set.of([audience])
    :combined(_, first, rest) => {
      var named = first.audiences()
      for operand in rest { named.add_all(operand.audiences()) }

      named
    }
  }
}

pub fn Query.during(self, period: Period) -> Query {
  // It asks the same question of just the connections that were made in the period.
  claim every facts: Facts {
    every hash: Hash {
      result.selects(hash, facts.past) == @selects(hash, history.during(facts.past, period))
    }
  }

  claim every audience: Audience {
    result.names(audience)
      == any named: Audience { @names(named) and audience == named.during(period) }
  }

  match self {
    :audience(audience) => :audience(audience.during(period))
    :combined(operation, first, rest) =>
      :combined(operation, first.during(period), rest.map(operand => operand.during(period)))
  }
}
