// Reading back what a proposal has left.
import escrow { Bag, Limits, ProposalId }
import ./helpers { accepted, hardware, range, waiting }

test "a proposal reads back with each key once, in the order first named, and without zeros" {
  var bag = hardware()
  bag.add_key("pins", 0)
  amounts: List<(Text, Int)> = [("bolts", 0), ("pins", 1), ("nuts", -3), ("pins", -1), ("bolts", 2)]
  for id in [accepted(edit bag, amounts), waiting(edit bag, amounts)] {
    expect bag.remaining(id) == some([("bolts", 2), ("nuts", -3)])
  }
}

test "an empty proposal reads back as an empty list, and one that has ended as none" {
  var bag = hardware()
  empty = accepted(edit bag, [])
  sale = accepted(edit bag, [("nuts", -3)])
  late = waiting(edit bag, [("nuts", -3)])
  expect bag.confirm(sale) == [:refused(late, ["nuts"])]
  expect bag.remaining(empty) == some([])
  expect bag.remaining(each(sale, late, ProposalId { number: 9 })) is none
}

test "a total that's wider than an Int is read back, partly confirmed and revised" {
  (least, most) = (Int.min_value(), Int.max_value())
  var bag = Bag<Text>.new()
  bag.add_key("x", least, Limits { min: least })
  rise = accepted(edit bag, [("x", most), ("x", most), ("x", 1)])
  expect bag.remaining(rise) == some([("x", (1 << 64) - 1)])
  _ = bag.confirm_part(rise, [("x", most)])
  expect range(bag, "x") == (-1, -1, most) and bag.remaining(rise) == some([("x", 1 << 63)])
  expect bag.revise(rise, [("x", -most)]) == :accepted([]) and range(bag, "x") == (least, -1, -1)
}
