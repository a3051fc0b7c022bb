// Only a test that needs a bag's private fields goes here. The tests of its calls are in tests/.
import sim
import tasks
import ./tests/helpers { accepted, hardware }

test "a bag that runs out of ids panics, and doesn't use one again" {
  var bag = hardware()
  bag.next_number = Int.max_value() - 1
  expect accepted(edit bag, []).number == Int.max_value() - 1
  sim.allow_panics(1)
  expect tasks.isolated(() => {
    var full = copy bag
    _ = accepted(edit full, [])
  }) fails tasks.StopReport { .. }
}
