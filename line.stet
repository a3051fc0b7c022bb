// The waiting proposals that name one key, sorted by what they ask of it. When the key's room
// changes, those that it matters to are found without looking at the rest.

part proofs/line

import sorted { Iter, SortedMap }
import ./ids { ProposalId }
import ./peak { Peak, trim }
import ./tally { Amount, Room, Span }

// The most entries that Stet's Map has room for (`stet doc PROVE-MORE.grows`). So it's also the
// most asks in a line, and the most keys in a proposal.
internal const max_map_size = (1 << 32) - 1

// An amount, and the number of the proposal that asks for it.
type Place = (Amount, Int)

internal type Line {
  // The key's room when the waitlist last followed it.
  internal room: Room,
  internal readonly asks: Map<ProposalId, Amount>,
  order: SortedMap<Place, ()>,
  most_asks: Peak,
}
  // The order has each ask, and nothing else.
  claim @order.is_valid() and @order.size == @asks.size
  claim every amount: Amount {
    every id: ProposalId { @order.has((amount, id.number)) == (@asks.get(id) == amount) }
  }

internal fn Line.new(room: Room) -> Line {
  claim result.room == room and result.asks.is_empty()

  Line { room, asks: Map(), order: SortedMap.new(), most_asks: Peak.new() }
}

internal fn Line.add(edit self, id: ProposalId, amount: Amount) {
  proved require not @asks.has(id)
  claim never panics
  claim @room == old @room and every each: ProposalId {
    @asks.get(each) == if each == id { some(amount) } else { (old @asks).get(each) }
  }

  prove not @order.has((amount, id.number))
  @asks[id] = amount
  add_place(edit @order, (amount, id.number))
}

// A full SortedMap panics. Only a plain `require` lets the prover see that this one isn't full.
fn add_place(edit order: SortedMap<Place, ()>, place: Place) {
  require order.size <= max_map_size

  _ = order.put(place, ())
}

internal fn Line.remove(edit self, id: ProposalId) {
  proved require @asks.has(id)
  claim @room == old @room and every each: ProposalId {
    @asks.get(each) == if each == id { none } else { (old @asks).get(each) }
  }

  amount = @asks.swap_remove(id) else never
  prove @order.has((amount, id.number))
  _ = @order.remove((amount, id.number))

  // A SortedMap has no `shrink_to_fit`, but a copy has no spare capacity.
  if trim(edit @asks, edit @most_asks) { @order = copy @order }
}

// Returns the proposals whose amounts are in one span and not in the other, once each. Every span
// holds 0, so two always overlap, and one can only reach past the other at its ends. What it adds
// at the low end are withdrawals, and at the high end additions.
internal fn Line.only_in(self, span: Span, other: Span) -> List<ProposalId> {
  claim every id: ProposalId {
    result.has(id) == (@asks.get(id) is some(amount) and span.has(amount) and not other.has(amount))
  }

  claim result.all_distinct(id => id)

  @withdrawals(span.least, other.least) + @additions(other.most, span.most)
}

// Returns the proposals that ask for at least `low`, but less than `high`. Those amounts are all
// negative, since `high` is the low end of a span.
fn Line.withdrawals(self, low: Amount, high: Amount) -> List<ProposalId> {
  proved require high <= 0
  claim every id: ProposalId {
    result.has(id) == (@asks.get(id) is some(amount) and low <= amount < high)
  }

  claim result.all_distinct(id => id)

  if low >= high { return [] }
  proof places_are_asks(self)
  ids_in(@order.iter().at_least((low, Int.min_value())).less_than((high, Int.min_value())))
}

// Returns the proposals that ask for more than `low`, but at most `high`. Those amounts are all
// positive, since `low` is the high end of a span.
fn Line.additions(self, low: Amount, high: Amount) -> List<ProposalId> {
  proved require low >= 0
  claim every id: ProposalId {
    result.has(id) == (@asks.get(id) is some(amount) and low < amount <= high)
  }

  claim result.all_distinct(id => id)

  if low >= high { return [] }
  proof places_are_asks(self)
  ids_in(@order.iter().greater_than((low, Int.max_value())).at_most((high, Int.max_value())))
}

fn ids_in(places: Iter<Place, ()>) -> List<ProposalId> {
  proved require places.is_valid() and not places.is_reversed()
  claim result == places.entries().map(entry => ProposalId { number: entry.key.1 })

  places.map((place, _) => ProposalId { number: place.1 })
}
