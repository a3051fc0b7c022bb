// Confirming a part of an open proposal.
import escrow { Bag, Limits, NotHeld, ProposalId, UnknownKey }
import ./helpers { accepted, hardware, range, stocked, waiting }

test "a short delivery admits the order that it covers" {
  var bag = Bag<Text>.new()
  bag.add_key("bolts", 0, Limits { max: 20 })
  delivery = accepted(edit bag, [("bolts", 10)])
  small = waiting(edit bag, [("bolts", -4)])
  large = waiting(edit bag, [("bolts", -8)])
  expect bag.waiting_on(each(small, large)) == [delivery]
  expect bag.confirm_part(delivery, [("bolts", 6)]) == [:admitted(small)]
  expect range(bag, "bolts") == (2, 6, 10) and bag.remaining(delivery) == some([("bolts", 4)])
  expect bag.cancel(delivery) == [:refused(large, ["bolts"])]
  expect range(bag, "bolts") == (2, 6, 6)
}

test "confirming applies just what the parts have left" {
  var bag = hardware()
  trade = accepted(edit bag, [("nuts", -3), ("bolts", 4)])
  expect bag.confirm_part(trade, []).is_empty()
  expect bag.confirm_part(trade, [("bolts", 1), ("nuts", -1)]).is_empty()
  expect bag.remaining(trade) == some([("nuts", -2), ("bolts", 3)])
  expect bag.confirm_part(trade, [("nuts", -2)]).is_empty()
  expect bag.confirm_part(trade, [("nuts", -1)]) fails NotHeld { position: 0 }
  _ = bag.confirm(trade)
  expect range(bag, "nuts") == (2, 2, 2) and range(bag, "bolts") == (9, 9, 9)
}

test "a proposal stops mattering to a key once it has nothing left for it" {
  var bag = hardware()
  done = accepted(edit bag, [("nuts", -1), ("bolts", -1)])
  sale = accepted(edit bag, [("nuts", -3)])
  late = waiting(edit bag, [("nuts", -3)])
  expect bag.confirm_part(done, [("nuts", -1)]).is_empty() and bag.waiting_on(late) == [sale]
}

test "a part that fails gives the first reason that applies, and changes nothing" {
  var bag = stocked([("a", 5), ("b", 5)])
  first = accepted(edit bag, [("a", -3)])
  second = waiting(edit bag, [("a", -3)])
  expect bag.confirm_part(first, [("a", each(-4, 1))]) fails NotHeld { position: 0 }
  expect bag.confirm_part(first, [("a", -1), ("b", -1)]) fails NotHeld { position: 1 }
  expect bag.confirm_part(first, [("a", -4), ("c", -1)]) fails UnknownKey { position: 1 }
  expect bag.confirm_part(second, [("c", -1)]) fails :still_waiting
  expect bag.confirm_part(ProposalId { number: 9 }, [("c", -1)]) fails :unknown_proposal
  expect range(bag, "a") == (2, 5, 5)
  expect bag.confirm_part(first, [("a", -4), ("a", 2)]).is_empty()
  expect range(bag, "a") == (2, 3, 3) and bag.remaining(first) == some([("a", -1)])
}

test "a part is judged by each key's total, and a failure gives the key's first position" {
  var bag = hardware()
  sale = accepted(edit bag, [("nuts", -3)])
  expect bag.confirm_part(sale, [
    ("bolts", 1),
    ("bolts", -1),
    ("nuts", -2),
    ("nuts", -2),
  ]) fails NotHeld { position: 2 }
  expect bag.confirm_part(sale, [("pins", 0)]) fails UnknownKey { position: 0 }
  expect bag.confirm_part(sale, [("bolts", 1), ("bolts", -1)]).is_empty()
  expect bag.remaining(sale) == some([("nuts", -3)]) and range(bag, "bolts") == (5, 5, 5)
}
