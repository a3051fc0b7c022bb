fn id(number: Int) -> ProposalId { ProposalId { number } }

fn naming(keys: [Str]) -> Changes<Text> { Map.of(keys, key => (copy key, i128(1))) }

fn three_waiting() -> Waitlist<Text> {
  var waitlist = Waitlist<Text>.new()
  waitlist.add(id(1), naming(["nuts"]))
  waitlist.add(id(2), naming(["nuts", "bolts"]))
  waitlist.add(id(3), naming(["nuts", "pins"]))
  waitlist
}

test "proposals are found by any of their keys, once each" {
  waitlist = three_waiting()
  expect waitlist.sharing_a_key(naming(["pins", "bolts"])) == [id(2), id(3)]
  expect waitlist.sharing_a_key(naming(["pins", "nuts"])) == [id(1), id(2), id(3)]
  expect waitlist.sharing_a_key(naming(["nails"])).is_empty()
}

test "removing a proposal keeps the others in order" {
  var waitlist = three_waiting()
  expect waitlist.remove(id(1)) == naming(["nuts"])
  expect waitlist.sharing_a_key(naming(["nuts"])) == [id(2), id(3)]
}

test "an emptied list keeps nothing" {
  var waitlist = three_waiting()
  for number in 1..=3 { _ = waitlist.remove(id(number)) }
  expect waitlist.proposals.is_empty() and waitlist.by_key.is_empty()
}
