fn ids(numbers: [Int]) -> List<ProposalId> { numbers.map(number => ProposalId { number }) }

// Proposals 1 to 5 are blocked here, and 6 isn't.
fn six_asks() -> Line {
  var line = Line.new()
  amounts: List<Amount> = [3, -2, 1 << 64, 0, 3]
  for at, amount in amounts {
    line.put(ProposalId { number: at + 1 }, Ask { role: :blocking, amount })
  }

  line.put(ProposalId { number: 6 }, Ask { role: :unchecked, amount: 3 })
  line
}

test "asks are found by their roles and their exact amounts" {
  line = six_asks()
  expect line.inside(:blocking, Span { least: -2, most: 3 }) == ids([2, 4, 1, 5])
  expect line.outside(:blocking, Span { least: -2, most: 3 }) == ids([3])
  expect line.outside(:blocking, Span { least: -1, most: 2 }) == ids([2, 1, 5, 3])
  expect line.outside(:unchecked, Span { least: -1, most: 2 }) == ids([6])
}

test "an ask that's replaced or removed isn't found where it was" {
  var line = six_asks()
  line.put(ProposalId { number: 1 }, Ask { role: :unchecked, amount: 3 })
  line.remove(ProposalId { number: 6 })
  expect line.inside(:blocking, Span { least: 3, most: 3 }) == ids([5])
  expect line.inside(:unchecked, Span { least: 3, most: 3 }) == ids([1])
}
