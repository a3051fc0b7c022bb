const order = ProposalId { number: 1 }

// There are 5 nuts and 5 bolts, with room for 10 of each. An open order swaps 3 nuts for 2 bolts.
fn busy_ledger() -> Ledger<Text> {
  var ledger = Ledger<Text>.new()
  for key in ["nuts", "bolts"] {
    ledger.add_key(key, Tally.of(5, Limits { max: 10 }) else panic("5 is within the limits"))
  }

  ledger.accept(order, changes(-3, 2))
  ledger
}

fn changes(nuts: Amount, bolts: Amount) -> Changes<Text> {
  Map.of_pairs([("nuts", nuts), ("bolts", bolts)])
}

fn ranges(ledger: Ledger<Text>) -> List<(Int, Int, Int)> {
  ledger.tallies.map((_, tally) => (tally.lowest, tally.count, tally.highest))
}

test "an accepted proposal holds an amount in each of its keys" {
  expect ranges(busy_ledger()) == [(2, 5, 5), (5, 5, 7)]
}

test "a proposal fits as badly as its worst key" {
  ledger = busy_ledger()
  expect ledger.fit(changes(-2, 3), :as_new) == :certain
  expect ledger.fit(changes(-3, 3), :as_new) == :doubtful
    and ledger.fit(changes(-2, 4), :as_new) == :doubtful
  expect ledger.fit(changes(-6, 4), :as_new) == :hopeless
    and ledger.fit(changes(-3, 6), :as_new) == :hopeless
}

test "confirming changes every key" {
  var ledger = busy_ledger()
  ledger.settle(order, :confirmed)
  expect ranges(ledger) == [(2, 2, 2), (7, 7, 7)] and ledger.open.is_empty()
}

test "canceling releases every key" {
  var ledger = busy_ledger()
  ledger.settle(order, :canceled)
  expect ranges(ledger) == [(5, 5, 5), (5, 5, 5)] and ledger.open.is_empty()
}

test "a proposal isn't in the way of its own revision" {
  var ledger = busy_ledger()
  other = ProposalId { number: 2 }
  ledger.accept(other, changes(-1, 0))
  expect ledger.fit(changes(-4, 5), :in_place_of(order)) == :certain
  expect ledger.deciders(changes(-5, 5), :in_place_of(order)) == [other]
  expect ledger.hopeless_keys(changes(-5, -6), :in_place_of(order)) == ["bolts"]
}
