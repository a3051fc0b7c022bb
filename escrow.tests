// There are 5 nuts and 5 bolts, with room for 10 of each.
fn hardware() -> Bag<Text> {
  var bag = Bag<Text>.new()
  for key in ["nuts", "bolts"] { bag.add_key(key, 5, Limits { max: 10 }) }
  bag
}

fn Bag.range(self, key: K) -> (Int, Int, Int) {
  counts = @counts(key) else panic("the key was added")
  (counts.lowest, counts.count, counts.highest)
}

fn Bag.accepted(edit self, amounts: [(K, Int)]) -> ProposalId {
  :accepted(id) = @propose(amounts) else panic("the proposal should have been accepted")
  id
}

test "a key is added once, with a count that's within its limits" {
  var bag = hardware()
  expect bag.add_key("nuts", 1) fails :already_added
  expect bag.add_key("pins", -1) fails :outside_limits
  expect bag.add_key("pins", 3, Limits { min: 4, max: 2 }) fails :outside_limits
  expect bag.counts("pins") is none and bag.limits("pins") is none
  expect bag.range("nuts") == (5, 5, 5) and bag.limits("nuts") == Limits { min: 0, max: 10 }
}

test "counts only change when a proposal is confirmed" {
  var bag = hardware()
  trade = bag.accepted([("nuts", -3), ("bolts", 2)])
  sale = bag.accepted([("nuts", -2)])
  expect bag.range("nuts") == (0, 5, 5) and bag.range("bolts") == (5, 5, 7)
  bag.confirm(trade)
  bag.cancel(sale)
  expect bag.range("nuts") == (2, 2, 2) and bag.range("bolts") == (7, 7, 7)
}

test "an addition can't be spent, nor a withdrawal's room filled, until it's confirmed" {
  var bag = hardware()
  _ = bag.accepted([("nuts", 5), ("bolts", -5)])
  expect bag.propose([("nuts", -6)]) is :undecided(_)
  expect bag.propose([("bolts", 6)]) is :undecided(_)
}

test "an undecided answer names only the proposals that change a key that's in doubt" {
  var bag = hardware()
  sale = bag.accepted([("nuts", -3)])
  delivery = bag.accepted([("bolts", 2)])
  _ = bag.accepted([("nuts", 0), ("bolts", 1), ("bolts", -1)])
  expect bag.propose([("nuts", -3), ("bolts", -1)]) == :undecided([sale])
  expect bag.propose([("nuts", -1), ("bolts", -6)]) == :undecided([delivery])
}

test "an undecided answer names each proposal once, oldest first" {
  var bag = hardware()
  gone = bag.accepted([("nuts", -1)])
  both = bag.accepted([("nuts", -1), ("bolts", -1)])
  nuts = bag.accepted([("nuts", 1)])
  bolts = bag.accepted([("bolts", -1)])
  bag.cancel(gone)
  expect bag.propose([("bolts", -5), ("nuts", -5)]) == :undecided([both, nuts, bolts])
}

test "a proposal that fails on one key holds nothing in the others" {
  var bag = hardware()
  expect bag.propose([("nuts", -1), ("bolts", 6)]) == :impossible(["bolts"])
  expect bag.propose([("bolts", 6), ("nuts", -6)]) == :impossible(["bolts", "nuts"])
  expect bag.propose([("nuts", -1), ("pins", 0)]) fails UnknownKey { key: "pins" }
  expect bag.range("nuts") == (5, 5, 5)
}

test "a key that's listed twice is judged by its total" {
  var bag = hardware()
  expect bag.propose([("nuts", -3), ("nuts", -3)]) == :impossible(["nuts"])
  _ = bag.accepted([("nuts", -100), ("nuts", 99)])
  expect bag.range("nuts") == (4, 5, 5)
}

test "an empty proposal is accepted" {
  var bag = hardware()
  bag.confirm(bag.accepted([]))
}

test "a proposal is only settled once" {
  var bag = hardware()
  sale = bag.accepted([("nuts", -2)])
  if each(true, false) { bag.confirm(sale) } else { bag.cancel(sale) }
  expect bag.accepted([("nuts", -2)]) != sale
  expect bag.confirm(sale) fails :unknown_proposal
  expect bag.cancel(sale) fails :unknown_proposal
}

test "a count can cross the whole range of an Int, and no further" {
  (least, most) = (Int.min_value(), Int.max_value())
  var bag = Bag<Text>.new()
  bag.add_key("debt", least, Limits { min: least })
  expect bag.propose([("debt", least)]) == :impossible(["debt"])
  expect bag.propose([("debt", most), ("debt", most), ("debt", 2)]) == :impossible(["debt"])
  rise = bag.accepted([("debt", most), ("debt", most), ("debt", 1)])
  expect bag.range("debt") == (least, least, most)
  bag.confirm(rise)
  expect bag.range("debt") == (most, most, most)
}
