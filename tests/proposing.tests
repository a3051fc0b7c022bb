// Adding keys, the three answers to a proposal, and settling one that's open.
import escrow { Bag, Limits, UnknownKey }
import ./helpers { accepted, deciders, hardware, range, stocked, waiting }

test "a key is added once, with a count that's within its limits" {
  var bag = hardware()
  expect bag.add_key("nuts", 1) fails :already_added
  expect bag.add_key("pins", -1) fails :outside_limits
  expect bag.add_key("pins", 3, Limits { min: 4, max: 2 }) fails :outside_limits
  expect bag.counts("pins") is none and bag.limits("pins") is none
  expect range(bag, "nuts") == (5, 5, 5) and bag.limits("nuts") == Limits { min: 0, max: 10 }
}

test "counts only change when a proposal is confirmed" {
  var bag = hardware()
  trade = accepted(edit bag, [("nuts", -3), ("bolts", 2)])
  sale = accepted(edit bag, [("nuts", -2)])
  expect range(bag, "nuts") == (0, 5, 5) and range(bag, "bolts") == (5, 5, 7)
  _ = bag.confirm(trade)
  _ = bag.cancel(sale)
  expect range(bag, "nuts") == (2, 2, 2) and range(bag, "bolts") == (7, 7, 7)
}

test "an addition can't be spent, nor a withdrawal's room filled, until it's confirmed" {
  var bag = hardware()
  _ = accepted(edit bag, [("nuts", 5), ("bolts", -5)])
  expect bag.propose([("nuts", -6)]) is :undecided(_, _)
  expect bag.propose([("bolts", 6)]) is :undecided(_, _)
}

test "a proposal that fails on one key holds nothing in the others" {
  var bag = hardware()
  expect bag.propose([("nuts", -1), ("bolts", 6)]) == :impossible(["bolts"])
  expect bag.propose([("bolts", 6), ("nuts", -6)]) == :impossible(["bolts", "nuts"])
  expect bag.propose([("nuts", -1), ("pins", 0)]) fails UnknownKey { position: 1 }
  expect range(bag, "nuts") == (5, 5, 5)
}

test "a key that's listed twice is judged by its total" {
  var bag = hardware()
  expect bag.propose([("nuts", -3), ("nuts", -3)]) == :impossible(["nuts"])
  _ = accepted(edit bag, [("nuts", -100), ("nuts", 99)])
  expect range(bag, "nuts") == (4, 5, 5)
}

test "an empty proposal is accepted" {
  var bag = hardware()
  _ = bag.confirm(accepted(edit bag, []))
}

test "an undecided answer names only the proposals that change a key that's in doubt" {
  var bag = hardware()
  sale = accepted(edit bag, [("nuts", -3)])
  delivery = accepted(edit bag, [("bolts", 2)])
  _ = accepted(edit bag, [("nuts", 0), ("bolts", 1), ("bolts", -1)])
  expect deciders(edit bag, [("nuts", -3), ("bolts", -1)]) == [sale]
  expect deciders(edit bag, [("nuts", -1), ("bolts", -6)]) == [delivery]
}

test "an undecided answer names each proposal once, oldest first" {
  var bag = hardware()
  gone = accepted(edit bag, [("nuts", -1)])
  both = accepted(edit bag, [("nuts", -1), ("bolts", -1)])
  nuts = accepted(edit bag, [("nuts", 1)])
  bolts = accepted(edit bag, [("bolts", -1)])
  _ = bag.cancel(gone)
  expect deciders(edit bag, [("bolts", -5), ("nuts", -5)]) == [both, nuts, bolts]
}

test "a proposal is named even if it's too small to tip the answer" {
  var bag = hardware()
  large = accepted(edit bag, [("nuts", -4)])
  small = accepted(edit bag, [("nuts", -1)])
  expect deciders(edit bag, [("nuts", -3)]) == [large, small]
}

test "a proposal is only settled once" {
  var bag = hardware()
  sale = accepted(edit bag, [("nuts", -2)])
  _ = if each(true, false) { bag.confirm(sale) } else { bag.cancel(sale) }
  expect accepted(edit bag, [("nuts", -2)]) != sale
  expect bag.confirm(sale) fails :unknown_proposal
  expect bag.cancel(sale) fails :unknown_proposal
}

test "a count can cross the whole range of an Int, and no further" {
  (least, most) = (Int.min_value(), Int.max_value())
  var bag = Bag<Text>.new()
  bag.add_key("debt", least, Limits { min: least })
  expect bag.propose([("debt", least)]) == :impossible(["debt"])
  expect bag.propose([("debt", most), ("debt", most), ("debt", 2)]) == :impossible(["debt"])
  rise = accepted(edit bag, [("debt", most), ("debt", most), ("debt", 1)])
  expect range(bag, "debt") == (least, least, most)
  _ = bag.confirm(rise)
  expect range(bag, "debt") == (most, most, most)
}

fn take_one_from_each(edit parts: Bag<Text>, edit seats: Bag<Int>) {
  _ = parts.propose([("nuts", -1)])
  _ = seats.propose([(7, -1)])
}

test "one function can pass on failures from bags with different types of key" {
  var parts = hardware(), seats = Bag<Int>.new()
  expect take_one_from_each(edit parts, edit seats) fails UnknownKey { position: 0 }
}

test "a bag takes another's id for its own proposal of that number" {
  var shop = stocked([("mugs", 4)]), quota = stocked([("disk", 100)])
  cart = accepted(edit shop, [("mugs", -1)])
  cleanup = accepted(edit quota, [("disk", -90)])
  expect cart.number == 1 and cleanup.number == 1
  expect quota.confirm(cart).is_empty()
  expect range(quota, "disk") == (10, 10, 10) and range(shop, "mugs") == (3, 4, 4)
}

test "a copy of a bag is settled apart from it, and gives out the same ids" {
  var bag = stocked([("mugs", 4)])
  ann = accepted(edit bag, [("mugs", -3)])
  bob = waiting(edit bag, [("mugs", -3)])
  var twin = copy bag
  expect twin.cancel(ann) == [:admitted(bob)] and range(twin, "mugs") == (1, 4, 4)
  expect bag.confirm(ann) == [:refused(bob, ["mugs"])] and range(bag, "mugs") == (1, 1, 1)
  expect accepted(edit twin, [("mugs", -1)]).number == 3
  expect accepted(edit bag, [("mugs", -1)]).number == 3
}
