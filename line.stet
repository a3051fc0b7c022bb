// The waiting proposals that name one key, sorted by what they ask of it. When the key's range or
// its limits move, those that it matters to are found without looking at the rest.

import sorted { SortedMap }
import ./ids { ProposalId }
import ./tally { Amount, Span }

// What a key is to a waiting proposal.
internal type Role =
  // It's the key that the proposal is waiting for. It's in doubt, though others may be too.
  | blocking
  // It may or may not be in doubt. That doesn't matter until the blocking key no longer is.
  | unchecked

internal data Ask { role: Role, amount: Amount }

// An ask's role, its amount and its proposal's number.
type Place = (Int, Amount, Int)

fn Ask.place(self, id: ProposalId) -> Place { (Int(@role), @amount, id.number) }

internal type Line { internal readonly asks: Map<ProposalId, Ask>, order: SortedMap<Place, ()> }
  claim @order.is_valid() and @order.size == @asks.size
  claim every id, ask in @asks { @order.has(ask.place(id)) }
  claim every entry in @order.entries() {
    id = ProposalId { number: entry.key.2 }
    @asks.has(id) and @asks[id].place(id) == entry.key
  }

internal fn Line.new() -> Line {
  claim result.asks.is_empty()

  Line { asks: Map(), order: SortedMap.new() }
}

// Adds a proposal's ask, or replaces the one that it has.
internal fn Line.put(edit self, id: ProposalId, ask: Ask) {
  claim every each: ProposalId {
    @asks.get(each) == if each == id { some(ask) } else { (old @asks).get(each) }
  }

  if @asks.put(id, ask) is some(earlier) { _ = @order.remove(earlier.place(id)) }
  _ = @order.put(ask.place(id), ())
}

internal fn Line.remove(edit self, id: ProposalId) {
  proved require @asks.has(id)
  claim every each: ProposalId {
    @asks.get(each) == if each == id { none } else { (old @asks).get(each) }
  }

  ask = @asks.swap_remove(id) else never
  _ = @order.remove(ask.place(id))
}

// Returns the proposals with this role whose amounts are in a span.
internal fn Line.inside(self, role: Role, span: Span) -> List<ProposalId> {
  claim every id: ProposalId {
    result.has(id) == (@asks.get(id) is some(ask) and ask.role == role and span.has(ask.amount))
  }

  @order.iter()
    .at_least((Int(role), span.least, Int.min_value()))
    .at_most((Int(role), span.most, Int.max_value()))
    .map((place, _) => ProposalId { number: place.2 })
}

// Returns the proposals with this role whose amounts aren't in a span.
internal fn Line.outside(self, role: Role, span: Span) -> List<ProposalId> {
  proved require Amount.min_value() < span.least and span.most < Amount.max_value()
  claim every id: ProposalId {
    result.has(id) == (@asks.get(id) is some(ask) and ask.role == role and not span.has(ask.amount))
  }

  @inside(role, Span { least: Amount.min_value(), most: span.least - 1 })
    + @inside(role, Span { least: span.most + 1, most: Amount.max_value() })
}
