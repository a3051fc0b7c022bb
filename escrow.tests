import sim
import tasks
import ./tests/helpers { accepted, deciders, hardware, limited, range, stocked, waiting }

test "a key is added once, with a count that's within its limits" {
  var bag = hardware()
  expect bag.add_key("nuts", 1) fails :already_added
  expect bag.add_key("pins", -1) fails :outside_limits
  expect bag.add_key("pins", 3, Limits { min: 4, max: 2 }) fails :outside_limits
  expect bag.counts("pins") is none and bag.limits("pins") is none
  expect range(bag, "nuts") == (5, 5, 5) and bag.limits("nuts") == Limits { min: 0, max: 10 }
}

test "counts only change when a proposal is confirmed" {
  var bag = hardware()
  trade = accepted(edit bag, [("nuts", -3), ("bolts", 2)])
  sale = accepted(edit bag, [("nuts", -2)])
  expect range(bag, "nuts") == (0, 5, 5) and range(bag, "bolts") == (5, 5, 7)
  _ = bag.confirm(trade)
  _ = bag.cancel(sale)
  expect range(bag, "nuts") == (2, 2, 2) and range(bag, "bolts") == (7, 7, 7)
}

test "an addition can't be spent, nor a withdrawal's room filled, until it's confirmed" {
  var bag = hardware()
  _ = accepted(edit bag, [("nuts", 5), ("bolts", -5)])
  expect bag.propose([("nuts", -6)]) is :undecided(_, _)
  expect bag.propose([("bolts", 6)]) is :undecided(_, _)
}

test "an undecided answer names only the proposals that change a key that's in doubt" {
  var bag = hardware()
  sale = accepted(edit bag, [("nuts", -3)])
  delivery = accepted(edit bag, [("bolts", 2)])
  _ = accepted(edit bag, [("nuts", 0), ("bolts", 1), ("bolts", -1)])
  expect deciders(edit bag, [("nuts", -3), ("bolts", -1)]) == [sale]
  expect deciders(edit bag, [("nuts", -1), ("bolts", -6)]) == [delivery]
}

test "an undecided answer names each proposal once, oldest first" {
  var bag = hardware()
  gone = accepted(edit bag, [("nuts", -1)])
  both = accepted(edit bag, [("nuts", -1), ("bolts", -1)])
  nuts = accepted(edit bag, [("nuts", 1)])
  bolts = accepted(edit bag, [("bolts", -1)])
  _ = bag.cancel(gone)
  expect deciders(edit bag, [("bolts", -5), ("nuts", -5)]) == [both, nuts, bolts]
}

test "a proposal that fails on one key holds nothing in the others" {
  var bag = hardware()
  expect bag.propose([("nuts", -1), ("bolts", 6)]) == :impossible(["bolts"])
  expect bag.propose([("bolts", 6), ("nuts", -6)]) == :impossible(["bolts", "nuts"])
  expect bag.propose([("nuts", -1), ("pins", 0)]) fails UnknownKey { position: 1 }
  expect range(bag, "nuts") == (5, 5, 5)
}

test "a key that's listed twice is judged by its total" {
  var bag = hardware()
  expect bag.propose([("nuts", -3), ("nuts", -3)]) == :impossible(["nuts"])
  _ = accepted(edit bag, [("nuts", -100), ("nuts", 99)])
  expect range(bag, "nuts") == (4, 5, 5)
}

test "an empty proposal is accepted" {
  var bag = hardware()
  _ = bag.confirm(accepted(edit bag, []))
}

test "a proposal is only settled once" {
  var bag = hardware()
  sale = accepted(edit bag, [("nuts", -2)])
  _ = if each(true, false) { bag.confirm(sale) } else { bag.cancel(sale) }
  expect accepted(edit bag, [("nuts", -2)]) != sale
  expect bag.confirm(sale) fails :unknown_proposal
  expect bag.cancel(sale) fails :unknown_proposal
}

test "a count can cross the whole range of an Int, and no further" {
  (least, most) = (Int.min_value(), Int.max_value())
  var bag = Bag<Text>.new()
  bag.add_key("debt", least, Limits { min: least })
  expect bag.propose([("debt", least)]) == :impossible(["debt"])
  expect bag.propose([("debt", most), ("debt", most), ("debt", 2)]) == :impossible(["debt"])
  rise = accepted(edit bag, [("debt", most), ("debt", most), ("debt", 1)])
  expect range(bag, "debt") == (least, least, most)
  _ = bag.confirm(rise)
  expect range(bag, "debt") == (most, most, most)
}

test "a total that's wider than an Int waits, and is then admitted or refused" {
  (least, most) = (Int.min_value(), Int.max_value())
  var bag = Bag<Text>.new()
  bag.add_key("debt", least, Limits { min: least })
  rise = accepted(edit bag, [("debt", most), ("debt", most), ("debt", 1)])
  fall = waiting(edit bag, [("debt", least), ("debt", least + 1)])
  nudge = waiting(edit bag, [("debt", 1)])
  if each(true, false) {
    expect bag.confirm(rise) == [:admitted(fall)] and range(bag, "debt") == (least, most, most)
    expect bag.confirm(fall) == [:admitted(nudge)]
  } else {
    expect bag.cancel(rise) == [:refused(fall, ["debt"]), :admitted(nudge)]
  }

  expect range(bag, "debt") == (least, least, least + 1)
}

test "a bag that runs out of ids panics, and doesn't use one again" {
  var bag = hardware()
  bag.next_number = Int.max_value() - 1
  expect accepted(edit bag, []).number == Int.max_value() - 1
  sim.allow_panics(1)
  expect tasks.isolated(() => {
    var full = copy bag
    _ = accepted(edit full, [])
  }) fails tasks.StopReport { .. }
}

test "a waiting proposal holds nothing, and can't be confirmed" {
  var bag = hardware()
  _ = accepted(edit bag, [("nuts", -3)])
  late = waiting(edit bag, [("nuts", -3), ("bolts", -5)])
  expect bag.is_waiting(late) and not bag.is_open(late)
  expect bag.confirm(late) fails :still_waiting
  expect range(bag, "nuts") == (2, 5, 5) and range(bag, "bolts") == (5, 5, 5)
}

test "the first to wait is the first to be admitted, and the next then waits on it" {
  var bag = hardware()
  ann = accepted(edit bag, [("nuts", -5)])
  bob = waiting(edit bag, [("nuts", -4)])
  cyd = waiting(edit bag, [("nuts", -4)])
  expect bag.waiting_on(cyd) == [ann]
  expect bag.cancel(ann) == [:admitted(bob)]
  expect bag.waiting_on(cyd) == [bob] and bag.waiting_on(bob) is none
  expect bag.confirm(bob) == [:refused(cyd, ["nuts"])]
  expect bag.cancel(cyd) fails :unknown_proposal
}

test "arrival order holds across keys" {
  var bag = hardware()
  both = accepted(edit bag, [("nuts", -5), ("bolts", -5)])
  first = waiting(edit bag, [("bolts", -1)])
  second = waiting(edit bag, [("nuts", -1)])
  third = waiting(edit bag, [("bolts", -1), ("nuts", -1)])
  expect bag.cancel(both) == [:admitted(first), :admitted(second), :admitted(third)]
}

test "a proposal that's still undecided doesn't hold up later ones" {
  var bag = hardware()
  _ = accepted(edit bag, [("nuts", -2)])
  sale = accepted(edit bag, [("nuts", -2)])
  large = waiting(edit bag, [("nuts", -5)])
  small = waiting(edit bag, [("nuts", -2)])
  expect bag.cancel(sale) == [:admitted(small)]
  _ = accepted(edit bag, [("nuts", -1)])
  expect bag.is_waiting(large)
}

test "confirming a delivery admits what was waiting for it" {
  var bag = hardware()
  delivery = accepted(edit bag, [("nuts", 5)])
  sale = waiting(edit bag, [("nuts", -10)])
  expect bag.confirm(delivery) == [:admitted(sale)]
  expect bag.confirm(sale).is_empty() and range(bag, "nuts") == (0, 0, 0)
}

test "a proposal that's canceled as it waits is never admitted" {
  var bag = hardware()
  sale = accepted(edit bag, [("nuts", -5)])
  late = waiting(edit bag, [("nuts", -5)])
  expect bag.cancel(late).is_empty() and not bag.is_waiting(late)
  expect bag.cancel(sale).is_empty()
}

test "a proposal that needs another both confirmed and canceled is refused when that's settled" {
  var bag = hardware()
  trade = accepted(edit bag, [("nuts", -5), ("bolts", 5)])
  greedy = waiting(edit bag, [("nuts", -5), ("bolts", -10)])
  if each(true, false) {
    expect bag.confirm(trade) == [:refused(greedy, ["nuts"])]
  } else {
    expect bag.cancel(trade) == [:refused(greedy, ["bolts"])]
  }
}

test "an addition that's only waiting doesn't make a withdrawal possible" {
  var bag = hardware()
  sale = accepted(edit bag, [("nuts", -5), ("bolts", 5)])
  withdrawal = waiting(edit bag, [("bolts", -6)])
  addition = waiting(edit bag, [("bolts", 5)])
  expect bag.propose([("bolts", -11)]) == :impossible(["bolts"])
  expect bag.cancel(sale) == [:refused(withdrawal, ["bolts"]), :admitted(addition)]
}

test "an open proposal that wasn't named can come to matter, and waiting_on then names it" {
  var bag = hardware()
  nuts = accepted(edit bag, [("nuts", -5)])
  bolts = accepted(edit bag, [("bolts", -2)])
  both = waiting(edit bag, [("nuts", -1), ("bolts", -3)])
  expect bag.waiting_on(both) == [nuts]
  _ = bag.confirm(accepted(edit bag, [("bolts", -1)]))
  expect bag.waiting_on(both) == [nuts, bolts]
  expect bag.confirm(bolts) == [:refused(both, ["bolts"])]
}

test "a proposal is named even if it's too small to tip the answer" {
  var bag = hardware()
  large = accepted(edit bag, [("nuts", -4)])
  small = accepted(edit bag, [("nuts", -1)])
  expect deciders(edit bag, [("nuts", -3)]) == [large, small]
}

test "later proposals can keep a waiting one waiting, and then take what it needed" {
  var bag = hardware()
  var cart = accepted(edit bag, [("nuts", -1)])
  all = waiting(edit bag, [("nuts", -5)])
  for _ in 0..100 {
    next = accepted(edit bag, [("nuts", -1)])
    expect bag.cancel(cart).is_empty()
    cart = next
  }

  expect bag.confirm(cart) == [:refused(all, ["nuts"])]
}

test "a proposal reads back with each key once, in the order first named, and without zeros" {
  var bag = hardware()
  bag.add_key("pins", 0)
  amounts: List<(Text, Int)> = [("bolts", 0), ("pins", 1), ("nuts", -3), ("pins", -1), ("bolts", 2)]
  for id in [accepted(edit bag, amounts), waiting(edit bag, amounts)] {
    expect bag.remaining(id) == some([("bolts", 2), ("nuts", -3)])
  }
}

test "an empty proposal reads back as an empty list, and one that has ended as none" {
  var bag = hardware()
  empty = accepted(edit bag, [])
  sale = accepted(edit bag, [("nuts", -3)])
  late = waiting(edit bag, [("nuts", -3)])
  expect bag.confirm(sale) == [:refused(late, ["nuts"])]
  expect bag.remaining(empty) == some([])
  expect bag.remaining(each(sale, late, ProposalId { number: 9 })) is none
}

test "a short delivery admits the order that it covers" {
  var bag = Bag<Text>.new()
  bag.add_key("bolts", 0, Limits { max: 20 })
  delivery = accepted(edit bag, [("bolts", 10)])
  small = waiting(edit bag, [("bolts", -4)])
  large = waiting(edit bag, [("bolts", -8)])
  expect bag.waiting_on(each(small, large)) == [delivery]
  expect bag.confirm_part(delivery, [("bolts", 6)]) == [:admitted(small)]
  expect range(bag, "bolts") == (2, 6, 10) and bag.remaining(delivery) == some([("bolts", 4)])
  expect bag.cancel(delivery) == [:refused(large, ["bolts"])]
  expect range(bag, "bolts") == (2, 6, 6)
}

test "confirming applies just what the parts have left" {
  var bag = hardware()
  trade = accepted(edit bag, [("nuts", -3), ("bolts", 4)])
  expect bag.confirm_part(trade, []).is_empty()
  expect bag.confirm_part(trade, [("bolts", 1), ("nuts", -1)]).is_empty()
  expect bag.remaining(trade) == some([("nuts", -2), ("bolts", 3)])
  expect bag.confirm_part(trade, [("nuts", -2)]).is_empty()
  expect bag.confirm_part(trade, [("nuts", -1)]) fails NotHeld { position: 0 }
  _ = bag.confirm(trade)
  expect range(bag, "nuts") == (2, 2, 2) and range(bag, "bolts") == (9, 9, 9)
}

test "a proposal stops mattering to a key once it has nothing left for it" {
  var bag = hardware()
  done = accepted(edit bag, [("nuts", -1), ("bolts", -1)])
  sale = accepted(edit bag, [("nuts", -3)])
  late = waiting(edit bag, [("nuts", -3)])
  expect bag.confirm_part(done, [("nuts", -1)]).is_empty() and bag.waiting_on(late) == [sale]
}

test "a part that fails gives the first reason that applies, and changes nothing" {
  var bag = stocked([("a", 5), ("b", 5)])
  first = accepted(edit bag, [("a", -3)])
  second = waiting(edit bag, [("a", -3)])
  expect bag.confirm_part(first, [("a", each(-4, 1))]) fails NotHeld { position: 0 }
  expect bag.confirm_part(first, [("a", -1), ("b", -1)]) fails NotHeld { position: 1 }
  expect bag.confirm_part(first, [("a", -4), ("c", -1)]) fails UnknownKey { position: 1 }
  expect bag.confirm_part(second, [("c", -1)]) fails :still_waiting
  expect bag.confirm_part(ProposalId { number: 9 }, [("c", -1)]) fails :unknown_proposal
  expect range(bag, "a") == (2, 5, 5)
  expect bag.confirm_part(first, [("a", -4), ("a", 2)]).is_empty()
  expect range(bag, "a") == (2, 3, 3) and bag.remaining(first) == some([("a", -1)])
}

test "a part is judged by each key's total, and a failure gives the key's first position" {
  var bag = hardware()
  sale = accepted(edit bag, [("nuts", -3)])
  expect bag.confirm_part(sale, [
    ("bolts", 1),
    ("bolts", -1),
    ("nuts", -2),
    ("nuts", -2),
  ]) fails NotHeld { position: 2 }
  expect bag.confirm_part(sale, [("pins", 0)]) fails UnknownKey { position: 0 }
  expect bag.confirm_part(sale, [("bolts", 1), ("bolts", -1)]).is_empty()
  expect bag.remaining(sale) == some([("nuts", -3)]) and range(bag, "bolts") == (5, 5, 5)
}

test "a cart that shrinks keeps the rest, and admits a waiting one once there's room" {
  var bag = stocked([("mugs", 4)])
  ann = accepted(edit bag, [("mugs", -3)])
  bob = waiting(edit bag, [("mugs", -3)])
  expect bag.revise(ann, [("mugs", -2)]) == :accepted([]) and bag.waiting_on(bob) == [ann]
  expect bag.revise(ann, [("mugs", -1)]) == :accepted([:admitted(bob)])
  expect range(bag, "mugs") == (0, 4, 4)
  _ = bag.confirm(ann)
  expect range(bag, "mugs") == (0, 3, 3)
}

test "an open proposal's revision that's in doubt or impossible changes nothing, and isn't kept" {
  var bag = stocked([("mugs", 5), ("kettles", 1)])
  ann = accepted(edit bag, [("mugs", -2)])
  bob = accepted(edit bag, [("mugs", -2)])
  expect bag.revise(ann, [("mugs", -4), ("kettles", -1)]) == :not_now([bob])
  expect range(bag, "kettles") == (1, 1, 1)
  expect bag.revise(ann, [("mugs", -6)]) == :impossible(["mugs"])
  expect bag.remaining(ann) == some([("mugs", -2)])
  expect bag.revise(ann, [("mugs", -3), ("kettles", -1)]) == :accepted([])
  expect bag.cancel(bob).is_empty() and bag.remaining(ann) == some([("mugs", -3), ("kettles", -1)])
}

test "a revision holds its new key before anyone is reconsidered for the one that it drops" {
  var bag = stocked([("small", 1), ("large", 1)])
  ann = accepted(edit bag, [("small", -1)])
  bob = waiting(edit bag, [("small", -1), ("large", -1)])
  cyd = waiting(edit bag, [("small", -1)])
  expect bag.waiting_on(each(bob, cyd)) == [ann]
  expect bag.revise(ann, [("large", -1)]) == :accepted([:admitted(cyd)])
  expect bag.waiting_on(bob) == [ann, cyd]
}

test "a waiting proposal that's revised keeps its place in line, unless it's now safe" {
  var bag = stocked([("seats", 4)])
  ann = accepted(edit bag, [("seats", -3)])
  bob = waiting(edit bag, [("seats", -2)])
  cyd = waiting(edit bag, [("seats", -3)])
  dee = waiting(edit bag, [("seats", -2)])
  expect bag.revise(bob, [("seats", -5)]) == :impossible(["seats"])
  expect bag.is_waiting(bob) and bag.remaining(bob) == some([("seats", -2)])
  expect bag.revise(bob, [("seats", -3)]) == :undecided([ann])
  expect bag.revise(dee, [("seats", -1)]) == :accepted([])
  expect bag.cancel(ann) == [:admitted(bob)] and bag.waiting_on(cyd) == [bob, dee]
}

test "a waiting proposal that's revised to another key is admitted when that key has room" {
  var bag = hardware()
  nuts = accepted(edit bag, [("nuts", -5)])
  bolts = accepted(edit bag, [("bolts", -5)])
  late = waiting(edit bag, [("nuts", -1)])
  expect bag.revise(late, [("bolts", -1)]) == :undecided([bolts])
  expect bag.cancel(nuts).is_empty() and bag.cancel(bolts) == [:admitted(late)]
}

test "a revision that changes a sign refuses what counted on the old one" {
  var bag = hardware()
  delivery = accepted(edit bag, [("nuts", 5)])
  sale = waiting(edit bag, [("nuts", -6)])
  refill = waiting(edit bag, [("nuts", 5)])
  expect bag.revise(delivery, [("nuts", -5)])
    == :accepted([:refused(sale, ["nuts"]), :admitted(refill)])
}

test "a revision sets the order of the keys, and may be empty" {
  var bag = hardware()
  sale = accepted(edit bag, [("nuts", -1), ("bolts", -1)])
  expect bag.revise(sale, [("bolts", -9), ("nuts", -1), ("bolts", 8)]) == :accepted([])
  expect bag.remaining(sale) == some([("bolts", -1), ("nuts", -1)])
  expect bag.revise(sale, []) == :accepted([]) and bag.remaining(sale) == some([])
  expect bag.is_open(sale) and range(bag, "nuts") == (5, 5, 5)
}

test "a revision doesn't undo a confirmed part, and a proposal with nothing left stays open" {
  var bag = Bag<Text>.new()
  bag.add_key("disk", 0, Limits { max: 100 })
  upload = accepted(edit bag, [("disk", 80)])
  small = waiting(edit bag, [("disk", 50)])
  large = waiting(edit bag, [("disk", 70)])
  expect bag.confirm_part(upload, [("disk", 40)]) == [:refused(large, ["disk"])]
  expect bag.is_waiting(small)
  expect bag.revise(upload, [("disk", 10)]) == :accepted([:admitted(small)])
  expect bag.confirm_part(upload, [("disk", 10)]).is_empty()
  expect bag.is_open(upload) and bag.remaining(upload) == some([])
  _ = bag.confirm(upload)
  expect range(bag, "disk") == (50, 50, 100) and bag.remaining(upload) is none
}

test "a revision that fails gives the first reason that applies, and changes nothing" {
  var bag = stocked([("a", 5), ("b", 5)])
  first = accepted(edit bag, [("a", -3)])
  second = waiting(edit bag, [("a", -3)])
  id = each(first, second)
  expect bag.revise(id, [("a", -4), ("c", -1)]) fails UnknownKey { position: 1 }
  expect bag.revise(ProposalId { number: 9 }, [("c", -1)]) fails :unknown_proposal
  expect range(bag, "a") == (2, 5, 5) and bag.remaining(id) == some([("a", -3)])
}

test "a total that's wider than an Int is read back, partly confirmed and revised" {
  (least, most) = (Int.min_value(), Int.max_value())
  var bag = Bag<Text>.new()
  bag.add_key("x", least, Limits { min: least })
  rise = accepted(edit bag, [("x", most), ("x", most), ("x", 1)])
  expect bag.remaining(rise) == some([("x", (1 << 64) - 1)])
  _ = bag.confirm_part(rise, [("x", most)])
  expect range(bag, "x") == (-1, -1, most) and bag.remaining(rise) == some([("x", 1 << 63)])
  expect bag.revise(rise, [("x", -most)]) == :accepted([]) and range(bag, "x") == (least, -1, -1)
}

fn take_one_from_each(edit parts: Bag<Text>, edit seats: Bag<Int>) {
  _ = parts.propose([("nuts", -1)])
  _ = seats.propose([(7, -1)])
}

test "one function can pass on failures from bags with different types of key" {
  var parts = hardware(), seats = Bag<Int>.new()
  expect take_one_from_each(edit parts, edit seats) fails UnknownKey { position: 0 }
}

test "a larger quota makes room for what was impossible, and uses no id" {
  var bag = limited("disk", 80, 0, 100)
  expect bag.propose([("disk", 50)]) == :impossible(["disk"])
  expect bag.set_limits("disk", Limits { max: 200 }).is_empty()
  expect bag.limits("disk") == Limits { min: 0, max: 200 } and range(bag, "disk") == (80, 80, 80)
  upload = accepted(edit bag, [("disk", 50)])
  _ = bag.confirm(upload)
  expect upload.number == 1 and range(bag, "disk") == (130, 130, 130)
}

test "limits can close in on the count, and can be given again" {
  var bag = limited("mugs", 4, 0, 12)
  expect bag.set_limits("mugs", Limits { max: 4 }).is_empty()
  expect bag.propose([("mugs", 1)]) == :impossible(["mugs"])
  for _ in 0..2 {
    expect bag.set_limits("mugs", Limits { min: 2, max: 4 }).is_empty()
  }

  expect bag.propose([("mugs", -3)]) == :impossible(["mugs"])
  expect accepted(edit bag, [("mugs", -2)]).number == 1 and range(bag, "mugs") == (2, 4, 4)
}

test "a change of limits fails for an unknown key, or else for a count that's outside them" {
  var bag = limited("mugs", 4, 0, 12)
  for (min, max) in [(0, 3), (5, 12), (9, 1)] {
    expect bag.set_limits("mugs", Limits { min, max }) fails :count_outside
  }

  expect bag.limits("mugs") == Limits { min: 0, max: 12 }
  expect bag.set_limits("cups", Limits { max: 5 }) fails :unknown_key
  expect bag.set_limits("cups", Limits { min: 9, max: 1 }) fails :unknown_key
  expect bag.add_key("cups", 0) succeeds
}

test "an overdraft can't be taken away while it's in use" {
  var bag = limited("credit", 0, 0, 500)
  expect bag.set_limits("credit", Limits { min: -100, max: 500 }).is_empty()
  loan = accepted(edit bag, [("credit", -100)])
  _ = bag.confirm(loan)
  expect loan.number == 1 and range(bag, "credit") == (-100, -100, -100)
  expect bag.set_limits("credit", Limits { max: 500 }) fails :count_outside
  expect bag.set_limits("credit", Limits { min: -100, max: -100 }).is_empty()
}

test "a revision is judged by the new limits, and other keys keep theirs" {
  var bag = limited("mugs", 4, 0, 12)
  bag.add_key("kettles", 2, Limits { max: 12 })
  cart = accepted(edit bag, [("mugs", -3), ("kettles", -1)])
  expect cart.number == 1 and bag.revise(cart, [("mugs", 16)]) == :impossible(["mugs"])
  expect bag.set_limits("mugs", Limits { max: 20 }).is_empty()
  expect range(bag, "mugs") == (1, 4, 4) and bag.limits("kettles") == Limits { min: 0, max: 12 }
  expect bag.revise(cart, [("mugs", 16)]) == :accepted([]) and range(bag, "mugs") == (4, 4, 20)
}

test "limits can be moved to the ends of an Int" {
  (least, most) = (Int.min_value(), Int.max_value())
  var bag = limited("x", 0, 0, 0)
  expect bag.set_limits("x", Limits { min: least, max: most }).is_empty()
  fall = accepted(edit bag, [("x", least)])
  expect fall.number == 1 and bag.confirm(fall).is_empty()
  expect bag.set_limits("x", Limits { min: least, max: least }).is_empty()
  expect bag.propose([("x", 1)]) == :impossible(["x"])
}

test "limits can't shut out a count that open proposals could reach" {
  var bag = hardware()
  gone = accepted(edit bag, [("nuts", 1)])
  sale = accepted(edit bag, [("nuts", -3)])
  _ = accepted(edit bag, [("nuts", 0), ("bolts", 1)])
  delivery = accepted(edit bag, [("nuts", 4)])
  _ = bag.cancel(gone)
  expect bag.set_limits("nuts", each(Limits { max: 8 }, Limits { min: 3 })) fails :not_now(open)
    and open == [sale, delivery]
  expect bag.set_limits("nuts", Limits { max: 4 }) fails :count_outside
  expect bag.limits("nuts") == Limits { min: 0, max: 10 } and range(bag, "nuts") == (2, 5, 9)
  expect bag.set_limits("nuts", Limits { min: 2, max: 9 }).is_empty()
  expect bag.cancel(delivery).is_empty() and bag.set_limits("nuts", Limits { max: 5 }).is_empty()
  expect bag.confirm(sale).is_empty() and range(bag, "nuts") == (2, 2, 2)
}

test "a change of limits that fails for now isn't kept, and can be asked for again" {
  var bag = limited("disk", 80, 0, 100)
  upload = accepted(edit bag, [("disk", 20)])
  cleanup = accepted(edit bag, [("disk", -5)])
  expect bag.set_limits("disk", Limits { max: 90 }) fails :not_now(open)
    and open == [upload, cleanup]
  expect bag.cancel(upload).is_empty() and bag.limits("disk") == Limits { min: 0, max: 100 }
  expect bag.set_limits("disk", Limits { max: 90 }).is_empty()
    and range(bag, "disk") == (75, 80, 80)
}

test "each failure to change limits has its own message" {
  expect "{SetLimitsError.unknown_key}" == "the key hasn't been added"
  expect "{SetLimitsError.count_outside}" == "the count is outside the new limits"
  expect "{SetLimitsError.not_now([])}"
    == "open proposals could take the count outside the new limits"
}

test "wider limits admit waiting proposals in arrival order, as far as the room goes" {
  var bag = hardware()
  ann = accepted(edit bag, [("nuts", 5)])
  bob = waiting(edit bag, [("nuts", 4), ("bolts", -1)])
  cyd = waiting(edit bag, [("nuts", 4)])
  dee = waiting(edit bag, [("nuts", 1)])
  expect bag.set_limits("nuts", Limits { max: 10 }).is_empty()
  expect bag.set_limits("nuts", Limits { max: 15 }) == [:admitted(bob), :admitted(dee)]
  expect bag.waiting_on(cyd) == [ann, bob, dee]
  expect range(bag, "nuts") == (5, 5, 15) and range(bag, "bolts") == (4, 5, 5)
}

test "narrower limits refuse a waiting proposal, even one that had plenty of room in that key" {
  var bag = hardware()
  _ = accepted(edit bag, [("bolts", -5)])
  late = waiting(edit bag, [("nuts", 1), ("bolts", -1)])
  expect bag.set_limits("nuts", Limits { max: 5 }) == [:refused(late, ["nuts"])]
  expect bag.set_limits("nuts", Limits { max: 10 }).is_empty() and bag.remaining(late) is none
}

test "limits that shift can refuse one waiting proposal and admit the next" {
  var bag = hardware()
  _ = accepted(edit bag, [("nuts", -2)])
  _ = accepted(edit bag, [("nuts", 2)])
  rise = waiting(edit bag, [("nuts", 5)])
  fall = waiting(edit bag, [("nuts", -4)])
  expect bag.set_limits("nuts", Limits { min: -1, max: 7 })
    == [:refused(rise, ["nuts"]), :admitted(fall)]
}

test "new limits can change which open proposals a waiting one depends on" {
  var bag = hardware()
  nuts = accepted(edit bag, [("nuts", -5)])
  bolts = accepted(edit bag, [("bolts", 2)])
  both = waiting(edit bag, [("nuts", -1), ("bolts", 1)])
  expect bag.set_limits("bolts", Limits { max: 7 }).is_empty()
  expect bag.waiting_on(both) == [nuts, bolts]
  expect bag.set_limits("nuts", Limits { min: -1 }).is_empty() and bag.waiting_on(both) == [bolts]
  expect bag.cancel(bolts) == [:admitted(both)]
}

test "a key that had room for a waiting proposal is checked again once that room is taken" {
  var bag = hardware()
  nuts = accepted(edit bag, [("nuts", -5)])
  both = waiting(edit bag, [("nuts", -1), ("bolts", -1)])
  bolts = accepted(edit bag, [("bolts", -5)])
  expect bag.cancel(nuts).is_empty() and bag.waiting_on(both) == [bolts]
  more_nuts = accepted(edit bag, [("nuts", -5)])
  expect bag.cancel(bolts).is_empty() and bag.waiting_on(both) == [more_nuts]
  expect bag.cancel(more_nuts) == [:admitted(both)]
}
