const first = ProposalId { number: 1 }
const second = ProposalId { number: 2 }

// A count of 5 out of 10, which may yet lose 3 and gain 4.
fn busy_tally() -> Tally {
  var tally = Tally.of(5, Limits { max: 10 }) else panic("5 is within the limits")
  tally.hold(first, -3)
  tally.hold(second, 4)
  tally
}

fn Tally.range(self) -> (Int, Int, Int) { (@lowest, @count, @highest) }

test "a count has to start within its limits" {
  expect Tally.of(each(2, 5), Limits { min: 2, max: 5 }) is not none
  expect Tally.of(each(1, 6), Limits { min: 2, max: 5 }) is none
  expect Tally.of(3, Limits { min: 5, max: 2 }) is none
}

test "holds widen the range and leave the count alone" { expect busy_tally().range() == (2, 5, 9) }

test "a change is judged at both ends of the range" {
  tally = busy_tally()
  expect [-2, 0, 1].all(amount => tally.fit(amount) == :certain)
  expect [-9, -3, 2, 8].all(amount => tally.fit(amount) == :doubtful)
  expect [-10, 9].all(amount => tally.fit(amount) == :hopeless)
}

test "settling narrows the range" {
  var tally = busy_tally()
  tally.settle(first, :confirmed)
  expect tally.range() == (2, 2, 6)
  tally.settle(second, :canceled)
  expect tally.range() == (2, 2, 2)
}
