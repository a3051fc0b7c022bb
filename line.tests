import ./tally { Limits, Tally }

fn ids(numbers: [Int]) -> List<ProposalId> { numbers.map(number => ProposalId { number }) }

fn room(min: Int, max: Int) -> Room {
  (Tally.of(0, Limits { min, max }) else panic("0 is within the limits")).room()
}

fn five_asks() -> Line {
  var line = Line.new(room(0, 0))
  amounts: List<Amount> = [3, -2, 1 << 64, 0, 3]
  for at, amount in amounts { line.add(ProposalId { number: at + 1 }, amount) }
  line
}

test "asks are found by their exact amounts, on either side of 0" {
  line = five_asks()
  expect line.only_in(room(-2, 3).certain, room(-1, 2).certain) == ids([2, 1, 5])
  expect line.only_in(room(-1, 9).certain, room(-9, 0).certain) == ids([1, 5])
  expect line.only_in(room(-9, 9).certain, room(-2, 3).certain).is_empty()
  expect line.only_in(room(-1, 2).certain, room(0, 0).certain).is_empty()
}

test "an ask that's removed isn't found" {
  var line = five_asks()
  line.remove(ProposalId { number: 1 })
  expect line.only_in(room(0, 3).certain, room(0, 0).certain) == ids([5])
}
