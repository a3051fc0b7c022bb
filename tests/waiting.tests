// How waiting proposals are admitted or refused as the open ones are settled.
import escrow { Bag, Limits, ProposalId }
import ./helpers { accepted, hardware, range, stocked, waiting }

test "a waiting proposal holds nothing, and can't be confirmed" {
  var bag = hardware()
  _ = accepted(edit bag, [("nuts", -3)])
  late = waiting(edit bag, [("nuts", -3), ("bolts", -5)])
  expect bag.is_waiting(late) and not bag.is_open(late)
  expect bag.confirm(late) fails :still_waiting
  expect range(bag, "nuts") == (2, 5, 5) and range(bag, "bolts") == (5, 5, 5)
}

test "a proposal that's canceled as it waits is never admitted" {
  var bag = hardware()
  sale = accepted(edit bag, [("nuts", -5)])
  late = waiting(edit bag, [("nuts", -5)])
  expect bag.cancel(late).is_empty() and not bag.is_waiting(late)
  expect bag.cancel(sale).is_empty()
}

test "confirming a delivery admits what was waiting for it" {
  var bag = hardware()
  delivery = accepted(edit bag, [("nuts", 5)])
  sale = waiting(edit bag, [("nuts", -10)])
  expect bag.confirm(delivery) == [:admitted(sale)]
  expect bag.confirm(sale).is_empty() and range(bag, "nuts") == (0, 0, 0)
}

test "the first to wait is the first to be admitted, and the next then waits on it" {
  var bag = hardware()
  ann = accepted(edit bag, [("nuts", -5)])
  bob = waiting(edit bag, [("nuts", -4)])
  cyd = waiting(edit bag, [("nuts", -4)])
  expect bag.waiting_on(cyd) == [ann]
  expect bag.cancel(ann) == [:admitted(bob)]
  expect bag.waiting_on(cyd) == [bob] and bag.waiting_on(bob) is none
  expect bag.confirm(bob) == [:refused(cyd, ["nuts"])]
  expect bag.cancel(cyd) fails :unknown_proposal
}

test "arrival order holds across keys" {
  var bag = hardware()
  both = accepted(edit bag, [("nuts", -5), ("bolts", -5)])
  first = waiting(edit bag, [("bolts", -1)])
  second = waiting(edit bag, [("nuts", -1)])
  third = waiting(edit bag, [("bolts", -1), ("nuts", -1)])
  expect bag.cancel(both) == [:admitted(first), :admitted(second), :admitted(third)]
}

test "a proposal that's still undecided doesn't hold up later ones" {
  var bag = hardware()
  _ = accepted(edit bag, [("nuts", -2)])
  sale = accepted(edit bag, [("nuts", -2)])
  large = waiting(edit bag, [("nuts", -5)])
  small = waiting(edit bag, [("nuts", -2)])
  expect bag.cancel(sale) == [:admitted(small)]
  _ = accepted(edit bag, [("nuts", -1)])
  expect bag.is_waiting(large)
}

test "later proposals can keep a waiting one waiting, and then take what it needed" {
  var bag = hardware()
  var cart = accepted(edit bag, [("nuts", -1)])
  all = waiting(edit bag, [("nuts", -5)])
  for _ in 0..100 {
    next = accepted(edit bag, [("nuts", -1)])
    expect bag.cancel(cart).is_empty()
    cart = next
  }

  expect bag.confirm(cart) == [:refused(all, ["nuts"])]
}

test "a proposal that needs another both confirmed and canceled is refused when that's settled" {
  var bag = hardware()
  trade = accepted(edit bag, [("nuts", -5), ("bolts", 5)])
  greedy = waiting(edit bag, [("nuts", -5), ("bolts", -10)])
  if each(true, false) {
    expect bag.confirm(trade) == [:refused(greedy, ["nuts"])]
  } else {
    expect bag.cancel(trade) == [:refused(greedy, ["bolts"])]
  }
}

test "an addition that's only waiting doesn't make a withdrawal possible" {
  var bag = hardware()
  sale = accepted(edit bag, [("nuts", -5), ("bolts", 5)])
  withdrawal = waiting(edit bag, [("bolts", -6)])
  addition = waiting(edit bag, [("bolts", 5)])
  expect bag.propose([("bolts", -11)]) == :impossible(["bolts"])
  expect bag.cancel(sale) == [:refused(withdrawal, ["bolts"]), :admitted(addition)]
}

test "an open proposal that wasn't named can come to matter, and waiting_on then names it" {
  var bag = hardware()
  nuts = accepted(edit bag, [("nuts", -5)])
  bolts = accepted(edit bag, [("bolts", -2)])
  both = waiting(edit bag, [("nuts", -1), ("bolts", -3)])
  expect bag.waiting_on(both) == [nuts]
  _ = bag.confirm(accepted(edit bag, [("bolts", -1)]))
  expect bag.waiting_on(both) == [nuts, bolts]
  expect bag.confirm(bolts) == [:refused(both, ["bolts"])]
}

test "a key that had room for a waiting proposal is checked again once that room is taken" {
  var bag = hardware()
  nuts = accepted(edit bag, [("nuts", -5)])
  both = waiting(edit bag, [("nuts", -1), ("bolts", -1)])
  bolts = accepted(edit bag, [("bolts", -5)])
  expect bag.cancel(nuts).is_empty() and bag.waiting_on(both) == [bolts]
  more_nuts = accepted(edit bag, [("nuts", -5)])
  expect bag.cancel(bolts).is_empty() and bag.waiting_on(both) == [more_nuts]
  expect bag.cancel(more_nuts) == [:admitted(both)]
}

test "a total that's wider than an Int waits, and is then admitted or refused" {
  (least, most) = (Int.min_value(), Int.max_value())
  var bag = Bag<Text>.new()
  bag.add_key("debt", least, Limits { min: least })
  rise = accepted(edit bag, [("debt", most), ("debt", most), ("debt", 1)])
  fall = waiting(edit bag, [("debt", least), ("debt", least + 1)])
  nudge = waiting(edit bag, [("debt", 1)])
  if each(true, false) {
    expect bag.confirm(rise) == [:admitted(fall)] and range(bag, "debt") == (least, most, most)
    expect bag.confirm(fall) == [:admitted(nudge)]
  } else {
    expect bag.cancel(rise) == [:refused(fall, ["debt"]), :admitted(nudge)]
  }

  expect range(bag, "debt") == (least, least, least + 1)
}

test "the few that are left of a long queue are still served in order" {
  var bag = stocked([("seats", 1)])
  holder = accepted(edit bag, [("seats", -1)])
  queue = List.filled_by(100, _ => waiting(edit bag, [("seats", -1)]))
  [ann, bob, cyd] = [10, 50, 101].map(number => ProposalId { number }) else never
  for id in queue {
    if not [ann, bob, cyd].has(id) { expect bag.cancel(id).is_empty() }
  }

  expect bag.cancel(holder) == [:admitted(ann)]
  expect bag.cancel(ann) == [:admitted(bob)]
  expect bag.confirm(bob) == [:refused(cyd, ["seats"])] and range(bag, "seats") == (0, 0, 0)
}

test "a refusal names its keys in the proposal's order, and none that's only in doubt" {
  var bag = stocked([("a", 1), ("b", 1), ("c", 1)])
  both = accepted(edit bag, [("a", -1), ("b", -1)])
  other = accepted(edit bag, [("c", -1)])
  late = ProposalId { number: 3 }
  expect bag.propose([("c", -1), ("b", -1), ("a", -1)]) == :undecided(late, [both, other])
  expect bag.confirm(both) == [:refused(late, ["b", "a"])] and range(bag, "c") == (0, 1, 1)
}

test "a proposal that's passed over waits on those admitted before it and after it" {
  var bag = stocked([("a", 2), ("b", 1)])
  holder = accepted(edit bag, [("a", -2)])
  ann = waiting(edit bag, [("a", -1), ("b", -1)])
  bob = waiting(edit bag, [("a", -1), ("b", -1)])
  cyd = waiting(edit bag, [("a", -1)])
  expect bag.cancel(holder) == [:admitted(ann), :admitted(cyd)]
  expect bag.waiting_on(bob) == [ann, cyd]
  expect bag.confirm(ann) == [:refused(bob, ["b"])]
}
