import ./tally { Limits }

const first = ProposalId { number: 1 }
const second = ProposalId { number: 2 }

test "a change can be judged without one of the holds" {
  var tally = Tally.of(5, Limits { max: 10 }) else panic("5 is within the limits")
  tally.hold(first, -3)
  tally.hold(second, 4)
  basis = Basis.in_place_of(first)
  expect [-5, 1].all(amount => basis.fit(tally, amount) == :certain)
  expect [-9, -6, 2, 5].all(amount => basis.fit(tally, amount) == :doubtful)
  expect [-10, 6].all(amount => basis.fit(tally, amount) == :hopeless)
  expect Basis.in_place_of(second).ends(tally) == (2, 5)
  expect Basis.in_place_of(second).holders(tally) == [first]
  expect Basis.in_place_of(ProposalId { number: 3 }).ends(tally) == (2, 9)
}
