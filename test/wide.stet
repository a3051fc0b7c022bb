// A call that changes one key shouldn't pay for the other keys that a waiting proposal names.
import escrow { Bag, Decision, Limits, ProposalId }
import random
import ./support { accepted, admissions, check_time, waiting }

const size = 100_000

type Order = rising | falling | shuffled

fn keys_in(order: Order, edit rng: random.Rng) -> List<Int> {
  var keys = List.filled_by(size, key => key)
  match order {
    :rising => {}
    :falling => keys.reverse()
    :shuffled => rng.shuffle(edit keys)
  }

  keys
}

// A plan waits on every key. Each is widened in turn, or else its holder is canceled.
fn a_plan_gets_its_keys_one_by_one(keys: [Int], is_widened: Bool) {
  var bag = Bag<Int>.new()
  for key in 0..size { bag.add_key(key, 1, Limits { max: 1 }) }
  holders = List.filled_by(size, key => accepted(edit bag, [(key, -1)]))
  plan = waiting(edit bag, List.filled_by(size, key => (key, -1)))

  started = Clock.monotonic()
  for at, key in keys {
    decisions = if is_widened {
      bag.set_limits(key, Limits { min: -1, max: 1 })
    } else {
      bag.cancel(holders[key])
    }

    if decisions != admissions(if at < size - 1 { [] } else { [plan] }) {
      panic("the last key, and no other, should admit the plan")
    }

    check_time(started, "freeing the keys")
  }
}

// What puts the plan in doubt on a key.
type Squeeze = job(ProposalId) | narrow_limits

fn squeeze(edit bag: Bag<Int>, key: Int, edit rng: random.Rng) -> Squeeze {
  if rng.below(2) == 0 { return :job(accepted(edit bag, [(key, -1)])) }
  if not bag.set_limits(key, Limits { min: 1 }).is_empty() { panic("the plan should wait") }
  :narrow_limits
}

fn release(
  edit bag: Bag<Int>,
  key: Int,
  cause: Squeeze,
  edit rng: random.Rng,
) -> List<Decision<Int>> {
  :job(id) = cause else return bag.set_limits(key, Limits { min: 0 })
  if rng.below(2) == 0 { return bag.cancel(id) }
  :accepted(decisions) = bag.revise(id, []) else panic("it asks for less")
  decisions
}

// Only one key at a time is in the plan's way, but another always is before that one is released.
// The keys are drawn from a few, or from all of them.
fn the_key_in_the_way_keeps_changing(keys: [Int], edit rng: random.Rng) {
  var bag = Bag<Int>.new()
  for key in 0..size { bag.add_key(key, 2) }
  _ = accepted(edit bag, List.filled_by(size, key => (key, -1)))
  var at = 0, cause = squeeze(edit bag, keys[at], edit rng)
  plan = waiting(edit bag, List.filled_by(size, key => (key, -1)))

  started = Clock.monotonic()
  for _ in 0..size {
    next = (at + 1 + rng.below(keys.size - 1)) % keys.size
    next_cause = squeeze(edit bag, keys[next], edit rng)
    if not release(edit bag, keys[at], cause, edit rng).is_empty() { panic("the plan should wait") }
    (at, cause) = (next, next_cause)
    check_time(started, "squeezing and releasing the keys")
  }

  if release(edit bag, keys[at], cause, edit rng) != admissions([plan]) {
    panic("the plan wasn't admitted")
  }
}

// Each key has an open order or delivery, and a second that waits ahead of the plan. Canceling the
// first makes the key safe or hopeless for the plan, but only until the second is admitted.
fn earlier_proposals_keep_a_plan_in_doubt(keys: [Int], edit rng: random.Rng) {
  var bag = Bag<Int>.new(), pairs = List<(ProposalId, ProposalId)>()
  for key in 0..size {
    (count, amount) = [(1, -1), (0, 1)][rng.below(2)]
    bag.add_key(key, count, Limits { max: 1 })
    pairs.push((accepted(edit bag, [(key, amount)]), waiting(edit bag, [(key, amount)])))
  }

  _ = waiting(edit bag, List.filled_by(size, key => (key, -1)))

  started = Clock.monotonic()
  for key in keys {
    (first, second) = pairs[key]
    if bag.cancel(first) != admissions([second]) { panic("just the second should be decided") }
    check_time(started, "passing the keys on")
  }
}

fn main() {
  var rng = random.new(1)
  for order in Order.all {
    keys = keys_in(order, edit rng)
    for is_widened in [true, false] { a_plan_gets_its_keys_one_by_one(keys, is_widened) }
    for count in [2, size] { the_key_in_the_way_keeps_changing(keys[..count], edit rng) }
    earlier_proposals_keep_a_plan_in_doubt(keys, edit rng)
  }
}
