// Changing a key's limits.
import escrow { Limits, SetLimitsError }
import ./helpers { accepted, hardware, limited, range, stocked, waiting }

test "a larger quota makes room for what was impossible, and uses no id" {
  var bag = limited("disk", 80, 0, 100)
  expect bag.propose([("disk", 50)]) == :impossible(["disk"])
  expect bag.set_limits("disk", Limits { max: 200 }).is_empty()
  expect bag.limits("disk") == Limits { min: 0, max: 200 } and range(bag, "disk") == (80, 80, 80)
  upload = accepted(edit bag, [("disk", 50)])
  _ = bag.confirm(upload)
  expect upload.number == 1 and range(bag, "disk") == (130, 130, 130)
}

test "limits can close in on the count, and can be given again" {
  var bag = limited("mugs", 4, 0, 12)
  expect bag.set_limits("mugs", Limits { max: 4 }).is_empty()
  expect bag.propose([("mugs", 1)]) == :impossible(["mugs"])
  for _ in 0..2 {
    expect bag.set_limits("mugs", Limits { min: 2, max: 4 }).is_empty()
  }

  expect bag.propose([("mugs", -3)]) == :impossible(["mugs"])
  expect accepted(edit bag, [("mugs", -2)]).number == 1 and range(bag, "mugs") == (2, 4, 4)
}

test "an overdraft can't be taken away while it's in use" {
  var bag = limited("credit", 0, 0, 500)
  expect bag.set_limits("credit", Limits { min: -100, max: 500 }).is_empty()
  loan = accepted(edit bag, [("credit", -100)])
  _ = bag.confirm(loan)
  expect loan.number == 1 and range(bag, "credit") == (-100, -100, -100)
  expect bag.set_limits("credit", Limits { max: 500 }) fails :count_outside
  expect bag.set_limits("credit", Limits { min: -100, max: -100 }).is_empty()
}

test "a revision is judged by the new limits, and other keys keep theirs" {
  var bag = limited("mugs", 4, 0, 12)
  bag.add_key("kettles", 2, Limits { max: 12 })
  cart = accepted(edit bag, [("mugs", -3), ("kettles", -1)])
  expect cart.number == 1 and bag.revise(cart, [("mugs", 16)]) == :impossible(["mugs"])
  expect bag.set_limits("mugs", Limits { max: 20 }).is_empty()
  expect range(bag, "mugs") == (1, 4, 4) and bag.limits("kettles") == Limits { min: 0, max: 12 }
  expect bag.revise(cart, [("mugs", 16)]) == :accepted([]) and range(bag, "mugs") == (4, 4, 20)
}

test "limits can be moved to the ends of an Int" {
  (least, most) = (Int.min_value(), Int.max_value())
  var bag = limited("x", 0, 0, 0)
  expect bag.set_limits("x", Limits { min: least, max: most }).is_empty()
  fall = accepted(edit bag, [("x", least)])
  expect fall.number == 1 and bag.confirm(fall).is_empty()
  expect bag.set_limits("x", Limits { min: least, max: least }).is_empty()
  expect bag.propose([("x", 1)]) == :impossible(["x"])
}

test "a change of limits fails for an unknown key, or else for a count that's outside them" {
  var bag = limited("mugs", 4, 0, 12)
  for (min, max) in [(0, 3), (5, 12), (9, 1)] {
    expect bag.set_limits("mugs", Limits { min, max }) fails :count_outside
  }

  expect bag.limits("mugs") == Limits { min: 0, max: 12 }
  expect bag.set_limits("cups", Limits { max: 5 }) fails :unknown_key
  expect bag.set_limits("cups", Limits { min: 9, max: 1 }) fails :unknown_key
  expect bag.add_key("cups", 0) succeeds
}

test "limits can't shut out a count that open proposals could reach" {
  var bag = hardware()
  gone = accepted(edit bag, [("nuts", 1)])
  sale = accepted(edit bag, [("nuts", -3)])
  _ = accepted(edit bag, [("nuts", 0), ("bolts", 1)])
  delivery = accepted(edit bag, [("nuts", 4)])
  _ = bag.cancel(gone)
  expect bag.set_limits("nuts", each(Limits { max: 8 }, Limits { min: 3 })) fails :not_now(open)
    and open == [sale, delivery]
  expect bag.set_limits("nuts", Limits { max: 4 }) fails :count_outside
  expect bag.limits("nuts") == Limits { min: 0, max: 10 } and range(bag, "nuts") == (2, 5, 9)
  expect bag.set_limits("nuts", Limits { min: 2, max: 9 }).is_empty()
  expect bag.cancel(delivery).is_empty() and bag.set_limits("nuts", Limits { max: 5 }).is_empty()
  expect bag.confirm(sale).is_empty() and range(bag, "nuts") == (2, 2, 2)
}

test "a change of limits that fails for now isn't kept, and can be asked for again" {
  var bag = limited("disk", 80, 0, 100)
  upload = accepted(edit bag, [("disk", 20)])
  cleanup = accepted(edit bag, [("disk", -5)])
  expect bag.set_limits("disk", Limits { max: 90 }) fails :not_now(open)
    and open == [upload, cleanup]
  expect bag.cancel(upload).is_empty() and bag.limits("disk") == Limits { min: 0, max: 100 }
  expect bag.set_limits("disk", Limits { max: 90 }).is_empty()
    and range(bag, "disk") == (75, 80, 80)
}

test "each failure to change limits has its own message" {
  expect "{SetLimitsError.unknown_key}" == "the key hasn't been added"
  expect "{SetLimitsError.count_outside}" == "the count is outside the new limits"
  expect "{SetLimitsError.not_now([])}"
    == "open proposals could take the count outside the new limits"
}

test "wider limits admit waiting proposals in arrival order, as far as the room goes" {
  var bag = hardware()
  ann = accepted(edit bag, [("nuts", 5)])
  bob = waiting(edit bag, [("nuts", 4), ("bolts", -1)])
  cyd = waiting(edit bag, [("nuts", 4)])
  dee = waiting(edit bag, [("nuts", 1)])
  expect bag.set_limits("nuts", Limits { max: 10 }).is_empty()
  expect bag.set_limits("nuts", Limits { max: 15 }) == [:admitted(bob), :admitted(dee)]
  expect bag.waiting_on(cyd) == [ann, bob, dee]
  expect range(bag, "nuts") == (5, 5, 15) and range(bag, "bolts") == (4, 5, 5)
}

test "narrower limits refuse a waiting proposal, even one that had plenty of room in that key" {
  var bag = hardware()
  _ = accepted(edit bag, [("bolts", -5)])
  late = waiting(edit bag, [("nuts", 1), ("bolts", -1)])
  expect bag.set_limits("nuts", Limits { max: 5 }) == [:refused(late, ["nuts"])]
  expect bag.set_limits("nuts", Limits { max: 10 }).is_empty() and bag.remaining(late) is none
}

test "limits that shift can refuse one waiting proposal and admit the next" {
  var bag = hardware()
  _ = accepted(edit bag, [("nuts", -2)])
  _ = accepted(edit bag, [("nuts", 2)])
  rise = waiting(edit bag, [("nuts", 5)])
  fall = waiting(edit bag, [("nuts", -4)])
  expect bag.set_limits("nuts", Limits { min: -1, max: 7 })
    == [:refused(rise, ["nuts"]), :admitted(fall)]
}

test "new limits can change which open proposals a waiting one depends on" {
  var bag = hardware()
  nuts = accepted(edit bag, [("nuts", -5)])
  bolts = accepted(edit bag, [("bolts", 2)])
  both = waiting(edit bag, [("nuts", -1), ("bolts", 1)])
  expect bag.set_limits("bolts", Limits { max: 7 }).is_empty()
  expect bag.waiting_on(both) == [nuts, bolts]
  expect bag.set_limits("nuts", Limits { min: -1 }).is_empty() and bag.waiting_on(both) == [bolts]
  expect bag.cancel(bolts) == [:admitted(both)]
}

test "limits can close in on a key for which a waiting proposal's total is 0" {
  var bag = stocked([("a", 1)])
  bag.add_key("b", 5, Limits { max: 10 })
  holder = accepted(edit bag, [("a", -1)])
  late = waiting(edit bag, [("a", -1), ("b", 3), ("b", -3)])
  expect bag.waiting_on(late) == [holder]
  expect bag.set_limits("b", Limits { min: 5, max: 5 }).is_empty()
  expect bag.remaining(late) == some([("a", -1)])
  expect bag.cancel(holder) == [:admitted(late)] and range(bag, "b") == (5, 5, 5)
}
