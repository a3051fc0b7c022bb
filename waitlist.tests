import ./tally { Limits }

fn id(number: Int) -> ProposalId { ProposalId { number } }

fn naming(keys: [Str]) -> Changes<Text> { Map.of(keys, key => (copy key, i128(1))) }

fn three_waiting() -> Waitlist<Text> {
  var waitlist = Waitlist<Text>.new()
  waitlist.add(id(1), naming(["nuts"]))
  waitlist.add(id(2), naming(["nuts", "bolts"]))
  waitlist.add(id(3), naming(["nuts", "pins"]))
  waitlist
}

// Returns those that compete with an open proposal which takes all the room in these keys.
fn competing_for(waitlist: Waitlist<Text>, keys: [Str]) -> List<ProposalId> {
  var ledger = Ledger<Text>.new()
  for key in ["nuts", "bolts", "pins", "nails"] {
    ledger.add_key(key, Tally.of(0, Limits { max: 1 }) else panic("0 is within the limits"))
  }

  ledger.accept(id(9), naming(keys))
  waitlist.competing_with(naming(keys), ledger)
}

test "proposals are found by any of their keys, once each" {
  waitlist = three_waiting()
  expect competing_for(waitlist, ["pins", "bolts"]) == [id(2), id(3)]
  expect competing_for(waitlist, ["pins", "nuts"]) == [id(1), id(2), id(3)]
  expect competing_for(waitlist, ["nails"]).is_empty()
}

test "amounts are grouped by the next power of two, on their own side of 0" {
  amounts: List<Amount> = [0, 1, 2, 3, 4, 5, -1, -3, -4, -5, (1 << 64) - 1]
  expect amounts.map(amount => rounded(amount)) == [0, 1, 2, 4, 4, 8, -1, -4, -4, -8, 1 << 64]
}

test "removing a proposal keeps the others in order" {
  var waitlist = three_waiting()
  expect waitlist.remove(id(1)) == naming(["nuts"])
  expect competing_for(waitlist, ["nuts"]) == [id(2), id(3)]
}

test "an emptied list keeps nothing" {
  var waitlist = three_waiting()
  for number in 1..=3 { _ = waitlist.remove(id(number)) }
  expect waitlist.proposals.is_empty() and waitlist.by_key.is_empty()
}
