// A call that changes one key shouldn't pay for the other keys that a waiting proposal names.
import escrow { Bag, Decision, Limits, ProposalId }
import random
import ./support { accepted, check_time, waiting }

const size = 100_000

type Order = rising | falling | shuffled

fn keys_in(order: Order, edit rng: random.Rng) -> List<Int> {
  var keys = List.filled_by(size, key => key)
  match order {
    :rising => {}
    :falling => keys.reverse()
    :shuffled => rng.shuffle(edit keys)
  }

  keys
}

// A plan waits on every key. Each is widened in turn, or else its holder is canceled.
fn a_plan_gets_its_keys_one_by_one(keys: [Int], is_widened: Bool) {
  var bag = Bag<Int>.new()
  for key in 0..size { bag.add_key(key, 1, Limits { max: 1 }) }
  holders = List.filled_by(size, key => accepted(edit bag, [(key, -1)]))
  plan = waiting(edit bag, List.filled_by(size, key => (key, -1)))

  started = Clock.monotonic()
  for at, key in keys {
    decisions = if is_widened {
      bag.set_limits(key, Limits { min: -1, max: 1 })
    } else {
      bag.cancel(holders[key])
    }

    if decisions != admissions(if at < size - 1 { [] } else { [plan] }) {
      panic("the last key, and no other, should admit the plan")
    }

    check_time(started, "freeing the keys")
  }
}

fn admissions(ids: [ProposalId]) -> List<Decision<Int>> {
  ids.map(id => Decision<Int>.admitted(id))
}

fn main() {
  var rng = random.new(1)
  for order in Order.all {
    for is_widened in [true, false] {
      a_plan_gets_its_keys_one_by_one(keys_in(order, edit rng), is_widened)
    }
  }
}
