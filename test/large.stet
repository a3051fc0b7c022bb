// Runs the sizes that README.md gives times for, which no generated test comes near.
import escrow { Bag, Counts, Limits }
import ./support { accepted, admissions, waiting }

// Everyone queues for one ticket, and each gives it up in turn.
fn is_long_queue_served_in_order(size: Int) -> Bool {
  var bag = Bag<Text>.new()
  bag.add_key("ticket", 1)
  first = accepted(edit bag, [("ticket", -1)])
  queue = List.filled_by(size, _ => waiting(edit bag, [("ticket", -1)]))

  var holder = first
  for next in queue {
    if bag.cancel(holder) != [:admitted(next)] { return false }
    holder = next
  }

  bag.confirm(holder).is_empty() and bag.counts("ticket") == exactly(0)
}

// Each key passes its whole count to the next, one at a time, with all the proposals open at once.
fn is_large_ring_conserved(keys: Int, count: Int) -> Bool {
  var bag = Bag<Int>.new()
  for key in 0..keys { bag.add_key(key, count) }
  open = List.filled_by(keys * count, at => {
    accepted(edit bag, [(at % keys, -1), ((at + 1) % keys, 1)])
  })

  if bag.counts(0) != Counts { lowest: 0, count, highest: 2 * count } { return false }
  for id in open { _ = bag.confirm(id) }
  for key in 0..keys {
    if bag.counts(key) != exactly(count) { return false }
  }

  true
}

// In this ring, each proposal is revised to half, and is confirmed a key at a time.
fn is_edited_ring_conserved(keys: Int, count: Int) -> Bool {
  var bag = Bag<Int>.new()
  for key in 0..keys { bag.add_key(key, 2 * count) }
  open = List.filled_by(keys * count, at => {
    accepted(edit bag, [(at % keys, -2), ((at + 1) % keys, 2)])
  })

  for at, id in open {
    (from, to) = (at % keys, (at + 1) % keys)
    if bag.revise(id, [(to, 1), (from, -1)]) != :accepted([]) { return false }
    _ = bag.confirm_part(id, [(from, -1)])
    if bag.remaining(id) != some([(to, 1)]) { return false }
  }

  for id in open { _ = bag.confirm(id) }
  for key in 0..keys {
    if bag.counts(key) != exactly(2 * count) { return false }
  }

  true
}

// Everyone asks for a seat in a hall that may be full, and one change of limits decides them all.
fn is_crowd_decided_by_new_limits(size: Int) -> Bool {
  var bag = Bag<Text>.new()
  bag.add_key("seats", 0, Limits { max: 1 })
  _ = accepted(edit bag, [("seats", 1)])
  crowd = List.filled_by(size, _ => waiting(edit bag, [("seats", 1)]))

  bag.set_limits("seats", Limits { max: size + 1 }) == admissions(crowd)
    and bag.counts("seats") == Counts { lowest: 0, count: 0, highest: size + 1 }
}

fn exactly(count: Int) -> Counts { Counts { lowest: count, count, highest: count } }

fn main() {
  if not is_long_queue_served_in_order(10_000) { panic("the queue wasn't served in order") }
  if not is_large_ring_conserved(100_000, 10) { panic("the ring's counts went wrong") }
  if not is_edited_ring_conserved(100_000, 10) { panic("the edited ring's counts went wrong") }
  if not is_crowd_decided_by_new_limits(1_000_000) { panic("the crowd wasn't admitted in order") }
}
