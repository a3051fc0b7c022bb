// A lemma for the proof that a line finds just the asks in a range.
part of line

proof fn places_are_asks(line: Line) {
  claim every entry in line.order.entries() {
    line.asks.get(ProposalId { number: entry.key.1 }) == entry.key.0
  }

  claim every id, amount in line.asks {
    any entry in line.order.entries() { entry.key == (amount, id.number) }
  }

  prove every entry in line.order.entries() {
    line.order.has((entry.key.0, ProposalId { number: entry.key.1 }.number))
  }

  prove every id, amount in line.asks { line.order.has((amount, id.number)) }
}
