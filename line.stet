// The waiting proposals that name one key, sorted by what they ask of it. When the key's range or
// its limits move, those that it matters to are found without looking at the rest.

import sorted { Iter, SortedMap }
import ./ids { ProposalId }
import ./peak { Peak, trim }
import ./tally { Amount, Span }

// What a key is to a waiting proposal.
internal type Role =
  // It's the key that the proposal is waiting for. It's in doubt, though others may be too.
  | blocking
  // It may or may not be in doubt. That doesn't matter until the blocking key no longer is.
  | unchecked
  // It's sure to have room, so it needn't be checked again until some of that is taken.
  | cleared

internal data Ask { role: Role, amount: Amount }

// The amounts and the proposals' numbers of the asks that have one role.
type Order = SortedMap<(Amount, Int), ()>

internal type Line {
  internal readonly asks: Map<ProposalId, Ask>,
  by_role: [Order; 3],
  most_asks: Peak,
}
  claim every order in @by_role { order.is_valid() }
  claim @asks.size == @by_role[0].size + @by_role[1].size + @by_role[2].size
  claim every role: Role {
    every amount: Amount {
      every id: ProposalId {
        @by_role[Int(role)].has((amount, id.number)) == (@asks.get(id) == Ask { role, amount })
      }
    }
  }

internal fn Line.new() -> Line {
  claim result.asks.is_empty()

  Line { asks: Map(), by_role: [Order.new(), Order.new(), Order.new()], most_asks: Peak.new() }
}

// Adds a proposal's ask, or replaces the one that it has.
internal fn Line.put(edit self, id: ProposalId, ask: Ask) {
  claim never panics
  claim every each: ProposalId {
    @asks.get(each) == if each == id { some(ask) } else { (old @asks).get(each) }
  }

  if @asks.put(id, ask) is some(earlier) {
    prove @by_role[Int(earlier.role)].has((earlier.amount, id.number))
    _ = @by_role[Int(earlier.role)].remove((earlier.amount, id.number))
  }

  prove @asks.size == @by_role[0].size + @by_role[1].size + @by_role[2].size + 1
  prove @by_role[Int(ask.role)].size < @asks.size
  prove not @by_role[Int(ask.role)].has((ask.amount, id.number))
  add_place(edit @by_role[Int(ask.role)], (ask.amount, id.number))
}

// A full SortedMap panics. Only a plain `require` here lets the prover see that this one isn't
// full.
fn add_place(edit order: Order, place: (Amount, Int)) {
  require order.size < 1 << 32

  _ = order.put(place, ())
}

internal fn Line.remove(edit self, id: ProposalId) {
  proved require @asks.has(id)
  claim every each: ProposalId {
    @asks.get(each) == if each == id { none } else { (old @asks).get(each) }
  }

  ask = @asks.swap_remove(id) else never
  _ = @by_role[Int(ask.role)].remove((ask.amount, id.number))

  // A SortedMap has no `shrink_to_fit`, but a copy has no spare capacity.
  if trim(edit @asks, edit @most_asks) { @by_role = copy @by_role }
}

// Returns the proposals with this role whose amounts are in a span.
internal fn Line.inside(self, role: Role, span: Span) -> List<ProposalId> {
  claim every id: ProposalId {
    result.has(id) == (@asks.get(id) is some(ask) and ask.role == role and span.has(ask.amount))
  }

  proof entries_are_asks(self, role)
  ids_in(
    @by_role[Int(role)].iter()
      .at_least((span.least, Int.min_value()))
      .at_most((span.most, Int.max_value()))
  )
}

// Returns the proposals with this role whose amounts aren't in a span.
internal fn Line.outside(self, role: Role, span: Span) -> List<ProposalId> {
  claim every id: ProposalId {
    result.has(id) == (@asks.get(id) is some(ask) and ask.role == role and not span.has(ask.amount))
  }

  proof entries_are_asks(self, role)
  all = @by_role[Int(role)].iter()
  ids_in(all.less_than((span.least, Int.min_value())))
    + ids_in(all.greater_than((span.most, Int.max_value())))
}

fn ids_in(places: Iter<(Amount, Int), ()>) -> List<ProposalId> {
  proved require places.is_valid()
  claim every id: ProposalId {
    result.has(id) == any entry in places.entries() { entry.key.1 == id.number }
  }

  places.map((place, _) => ProposalId { number: place.1 })
}

proof fn entries_are_asks(line: Line, role: Role) {
  claim every entry in line.by_role[Int(role)].entries() {
    line.asks.get(ProposalId { number: entry.key.1 }) == Ask { role, amount: entry.key.0 }
  }

  claim every id, ask in line.asks {
    ask.role != role
      or any entry in line.by_role[Int(role)].entries() { entry.key == (ask.amount, id.number) }
  }

  order = line.by_role[Int(role)]
  prove every entry in order.entries() {
    order.has((entry.key.0, ProposalId { number: entry.key.1 }.number))
  }

  prove every id, ask in line.asks { ask.role != role or order.has((ask.amount, id.number)) }
}
