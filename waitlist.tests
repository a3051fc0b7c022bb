import ./tally { Limits, Tally }

const holder = ProposalId { number: 9 }

fn id(number: Int) -> ProposalId { ProposalId { number } }

fn naming(keys: [Str]) -> Changes<Text> { Map.of(keys, key => (copy key, i128(1))) }

// An open proposal takes all the room in every key.
fn full_ledger() -> Ledger<Text> {
  var ledger = Ledger<Text>.new()
  for key in ["nuts", "bolts", "pins", "nails"] {
    ledger.add_key(key, Tally.of(0, Limits { max: 1 }) else panic("0 is within the limits"))
  }

  ledger.accept(holder, naming(["nuts", "bolts", "pins", "nails"]))
  ledger
}

fn three_waiting() -> Waitlist<Text> {
  var waitlist = Waitlist<Text>.new()
  waitlist.add(id(1), naming(["nuts"]), full_ledger())
  waitlist.add(id(2), naming(["nuts", "bolts"]), full_ledger())
  waitlist.add(id(3), naming(["nuts", "pins"]), full_ledger())
  waitlist
}

// Returns those whose fit changes once these keys have been filled for good.
fn competing_for(take waitlist: Waitlist<Text>, keys: [Str]) -> List<ProposalId> {
  var ledger = full_ledger()
  ledger.confirm_part(holder, naming(keys))
  changed = waitlist.contested(naming(keys))
  ids.oldest_first(waitlist.follow(changed, ledger))
}

test "proposals are found by any of their keys, once each" {
  waitlist = three_waiting()
  expect competing_for(waitlist, ["pins", "bolts"]) == [id(2), id(3)]
  expect competing_for(waitlist, ["pins", "nuts"]) == [id(1), id(2), id(3)]
  expect competing_for(waitlist, ["nails"]).is_empty()
}

test "a proposal isn't visited while its keys stay in doubt" {
  var waitlist = three_waiting()
  expect waitlist.follow(["nuts", "bolts", "pins"], full_ledger()).is_empty()
}

test "a proposal is safe once its last key is, and hopeless once any is" {
  var waitlist = three_waiting(), ledger = full_ledger()
  ledger.set_limits("nuts", Limits { max: 2 })
  ledger.confirm_part(holder, naming(["pins"]))
  waitlist.follow(["nuts", "pins"], ledger)
  expect [1, 2, 3].map(number => waitlist.fit(id(number))) == [:certain, :doubtful, :hopeless]
}

test "removing a proposal keeps the others in order" {
  var waitlist = three_waiting()
  expect waitlist.remove(id(1)) == naming(["nuts"])
  expect competing_for(waitlist, ["nuts"]) == [id(2), id(3)]
}

test "an emptied list keeps nothing" {
  var waitlist = three_waiting()
  for number in 1..=3 { _ = waitlist.remove(id(number)) }
  expect waitlist.proposals.is_empty() and waitlist.lines.is_empty()
  expect waitlist.not_certain.is_empty() and waitlist.hopeless.is_empty()
}
