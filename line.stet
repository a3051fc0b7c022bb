// The waiting proposals that name one key, sorted by what they ask of it. When the key's range or
// its limits move, those that it matters to are found without looking at the rest.

import sorted { Iter, SortedMap }
import ./ids { ProposalId }
import ./peak { Peak, trim }
import ./tally { Amount, Span }

// What a key is to a waiting proposal.
internal type Role =
  // It's the key that the proposal is waiting for. It's in doubt, though others may be too.
  | blocking
  // It may or may not be in doubt. That doesn't matter until the blocking key no longer is.
  | unchecked
  // It's sure to have room, so it needn't be checked again until some of that is taken.
  | cleared

internal data Ask { role: Role, amount: Amount }

// The amounts and the proposals' numbers of the asks that have one role.
type Order = SortedMap<(Amount, Int), ()>

internal type Line {
  internal readonly asks: Map<ProposalId, Ask>,
  by_role: [Order; 3],
  most_asks: Peak,
}
  claim every order in @by_role { order.is_valid() }
  claim @asks.size == @by_role[0].size + @by_role[1].size + @by_role[2].size
  claim every role: Role {
    every amount: Amount {
      every id: ProposalId {
        @by_role[Int(role)].has((amount, id.number)) == (@asks.get(id) == Ask { role, amount })
      }
    }
  }

internal fn Line.new() -> Line {
  claim result.asks.is_empty()

  Line { asks: Map(), by_role: [Order.new(), Order.new(), Order.new()], most_asks: Peak.new() }
}

// Adds a proposal's ask, or replaces the one that it has.
internal fn Line.put(edit self, id: ProposalId, ask: Ask) {
  claim every each: ProposalId {
    @asks.get(each) == if each == id { some(ask) } else { (old @asks).get(each) }
  }

  if @asks.put(id, ask) is some(earlier) {
    _ = @by_role[Int(earlier.role)].remove((earlier.amount, id.number))
  }

  _ = @by_role[Int(ask.role)].put((ask.amount, id.number), ())
}

internal fn Line.remove(edit self, id: ProposalId) {
  proved require @asks.has(id)
  claim every each: ProposalId {
    @asks.get(each) == if each == id { none } else { (old @asks).get(each) }
  }

  ask = @asks.swap_remove(id) else never
  _ = @by_role[Int(ask.role)].remove((ask.amount, id.number))

  // A SortedMap has no `shrink_to_fit`, but a copy has no spare capacity.
  if trim(edit @asks, edit @most_asks) { @by_role = copy @by_role }
}

// Returns the proposals with this role whose amounts are in a span.
internal fn Line.inside(self, role: Role, span: Span) -> List<ProposalId> {
  claim every id: ProposalId {
    result.has(id) == (@asks.get(id) is some(ask) and ask.role == role and span.has(ask.amount))
  }

  ids_in(
    @by_role[Int(role)].iter()
      .at_least((span.least, Int.min_value()))
      .at_most((span.most, Int.max_value()))
  )
}

// Returns the proposals with this role whose amounts aren't in a span.
internal fn Line.outside(self, role: Role, span: Span) -> List<ProposalId> {
  claim every id: ProposalId {
    result.has(id) == (@asks.get(id) is some(ask) and ask.role == role and not span.has(ask.amount))
  }

  all = @by_role[Int(role)].iter()
  ids_in(all.less_than((span.least, Int.min_value())))
    + ids_in(all.greater_than((span.most, Int.max_value())))
}

fn ids_in(places: Iter<(Amount, Int), ()>) -> List<ProposalId> {
  places.map((place, _) => ProposalId { number: place.1 })
}
