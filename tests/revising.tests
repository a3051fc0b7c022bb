// Revising an open or waiting proposal.
import escrow { Bag, Limits, ProposalId, UnknownKey }
import ./helpers { accepted, hardware, range, stocked, waiting }

test "a cart that shrinks keeps the rest, and admits a waiting one once there's room" {
  var bag = stocked([("mugs", 4)])
  ann = accepted(edit bag, [("mugs", -3)])
  bob = waiting(edit bag, [("mugs", -3)])
  expect bag.revise(ann, [("mugs", -2)]) == :accepted([]) and bag.waiting_on(bob) == [ann]
  expect bag.revise(ann, [("mugs", -1)]) == :accepted([:admitted(bob)])
  expect range(bag, "mugs") == (0, 4, 4)
  _ = bag.confirm(ann)
  expect range(bag, "mugs") == (0, 3, 3)
}

test "an open proposal's revision that's in doubt or impossible changes nothing, and isn't kept" {
  var bag = stocked([("mugs", 5), ("kettles", 1)])
  ann = accepted(edit bag, [("mugs", -2)])
  bob = accepted(edit bag, [("mugs", -2)])
  expect bag.revise(ann, [("mugs", -4), ("kettles", -1)]) == :not_now([bob])
  expect range(bag, "kettles") == (1, 1, 1)
  expect bag.revise(ann, [("mugs", -6)]) == :impossible(["mugs"])
  expect bag.remaining(ann) == some([("mugs", -2)])
  expect bag.revise(ann, [("mugs", -3), ("kettles", -1)]) == :accepted([])
  expect bag.cancel(bob).is_empty() and bag.remaining(ann) == some([("mugs", -3), ("kettles", -1)])
}

test "a revision holds its new key before anyone is reconsidered for the one that it drops" {
  var bag = stocked([("small", 1), ("large", 1)])
  ann = accepted(edit bag, [("small", -1)])
  bob = waiting(edit bag, [("small", -1), ("large", -1)])
  cyd = waiting(edit bag, [("small", -1)])
  expect bag.waiting_on(each(bob, cyd)) == [ann]
  expect bag.revise(ann, [("large", -1)]) == :accepted([:admitted(cyd)])
  expect bag.waiting_on(bob) == [ann, cyd]
}

test "a revision that changes a sign refuses what counted on the old one" {
  var bag = hardware()
  delivery = accepted(edit bag, [("nuts", 5)])
  sale = waiting(edit bag, [("nuts", -6)])
  refill = waiting(edit bag, [("nuts", 5)])
  expect bag.revise(delivery, [("nuts", -5)])
    == :accepted([:refused(sale, ["nuts"]), :admitted(refill)])
}

test "a revision sets the order of the keys, and may be empty" {
  var bag = hardware()
  sale = accepted(edit bag, [("nuts", -1), ("bolts", -1)])
  expect bag.revise(sale, [("bolts", -9), ("nuts", -1), ("bolts", 8)]) == :accepted([])
  expect bag.remaining(sale) == some([("bolts", -1), ("nuts", -1)])
  expect bag.revise(sale, []) == :accepted([]) and bag.remaining(sale) == some([])
  expect bag.is_open(sale) and range(bag, "nuts") == (5, 5, 5)
}

test "a revision doesn't undo a confirmed part, and a proposal with nothing left stays open" {
  var bag = Bag<Text>.new()
  bag.add_key("disk", 0, Limits { max: 100 })
  upload = accepted(edit bag, [("disk", 80)])
  small = waiting(edit bag, [("disk", 50)])
  large = waiting(edit bag, [("disk", 70)])
  expect bag.confirm_part(upload, [("disk", 40)]) == [:refused(large, ["disk"])]
  expect bag.is_waiting(small)
  expect bag.revise(upload, [("disk", 10)]) == :accepted([:admitted(small)])
  expect bag.confirm_part(upload, [("disk", 10)]).is_empty()
  expect bag.is_open(upload) and bag.remaining(upload) == some([])
  _ = bag.confirm(upload)
  expect range(bag, "disk") == (50, 50, 100) and bag.remaining(upload) is none
}

test "a waiting proposal that's revised keeps its place in line, unless it's now safe" {
  var bag = stocked([("seats", 4)])
  ann = accepted(edit bag, [("seats", -3)])
  bob = waiting(edit bag, [("seats", -2)])
  cyd = waiting(edit bag, [("seats", -3)])
  dee = waiting(edit bag, [("seats", -2)])
  expect bag.revise(bob, [("seats", -5)]) == :impossible(["seats"])
  expect bag.is_waiting(bob) and bag.remaining(bob) == some([("seats", -2)])
  expect bag.revise(bob, [("seats", -3)]) == :undecided([ann])
  expect bag.revise(dee, [("seats", -1)]) == :accepted([])
  expect bag.cancel(ann) == [:admitted(bob)] and bag.waiting_on(cyd) == [bob, dee]
}

test "a waiting proposal that's revised to another key is admitted when that key has room" {
  var bag = hardware()
  nuts = accepted(edit bag, [("nuts", -5)])
  bolts = accepted(edit bag, [("bolts", -5)])
  late = waiting(edit bag, [("nuts", -1)])
  expect bag.revise(late, [("bolts", -1)]) == :undecided([bolts])
  expect bag.cancel(nuts).is_empty() and bag.cancel(bolts) == [:admitted(late)]
}

test "a revision that fails gives the first reason that applies, and changes nothing" {
  var bag = stocked([("a", 5), ("b", 5)])
  first = accepted(edit bag, [("a", -3)])
  second = waiting(edit bag, [("a", -3)])
  id = each(first, second)
  expect bag.revise(id, [("a", -4), ("c", -1)]) fails UnknownKey { position: 1 }
  expect bag.revise(ProposalId { number: 9 }, [("c", -1)]) fails :unknown_proposal
  expect range(bag, "a") == (2, 5, 5) and bag.remaining(id) == some([("a", -3)])
}

test "a waiting proposal that's revised to an empty list is open, and changes nothing" {
  var bag = stocked([("mugs", 4)])
  _ = accepted(edit bag, [("mugs", -4)])
  late = waiting(edit bag, [("mugs", -1)])
  expect bag.revise(late, []) == :accepted([])
  expect bag.is_open(late) and bag.remaining(late) == some([])
  expect bag.confirm(late).is_empty() and range(bag, "mugs") == (0, 4, 4)
}
