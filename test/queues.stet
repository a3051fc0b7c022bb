// A call shouldn't pay for a long queue on its key, unless it may decide those who are in it.
import escrow { Bag, Counts, Limits, ProposalId }
import random
import ./support { accepted, admissions, check_time, refusals, waiting }

const size = 100_000

fn a_sold_out_event_is_settled() {
  seats = 0
  var bag = Bag<Int>.new()
  bag.add_key(seats, size)
  block = accepted(edit bag, [(seats, -size)])
  holders = List.filled_by(size, _ => waiting(edit bag, [(seats, -1)]))
  queue = List.filled_by(size, _ => waiting(edit bag, [(seats, -1)]))
  if bag.cancel(block) != admissions(holders) { panic("the first half should be admitted") }

  started = Clock.monotonic()
  for at, id in holders {
    if bag.confirm(id) != refusals(if at < size - 1 { [] } else { queue }, seats) {
      panic("the last confirmation, and no other, should refuse the queue")
    }

    check_time(started, "confirming the holders")
  }

  if bag.counts(seats) != Counts { lowest: 0, count: 0, highest: 0 } { panic("a seat is left") }
}

fn a_disk_fills_up_in_parts() {
  disk = 0
  var bag = Bag<Int>.new()
  bag.add_key(disk, 0, Limits { max: size })
  upload = accepted(edit bag, [(disk, size)])
  queue = List.filled_by(size, at => waiting(edit bag, [(disk, at % 5 + 1)]))

  started = Clock.monotonic()
  for room in reverse 0..size {
    too_large = List.filled_by(if room < 5 { size / 5 } else { 0 }, at => queue[5 * at + room])
    if bag.confirm_part(upload, [(disk, 1)]) != refusals(too_large, disk) {
      panic("a part should refuse just those that no longer fit")
    }

    check_time(started, "confirming the parts")
  }
}

// What else the proposals in a queue ask for.
type Extra = nothing | plenty | own_key_in_doubt

// Each step frees one unit of a key's room, or uses one up, by a call that's drawn. All the steps
// together are too small to decide anyone in the queue. The sign says which limit is in the way.
fn small_steps_pass_a_queue(sign: Int, extra: Extra, edit rng: random.Rng) {
  (stock, shared) = (-1, -2)
  var bag = Bag<Int>.new(), room = 4 * size
  bag.add_key(stock, 0, Limits { min: -room, max: room })
  bag.add_key(shared, 4 * size)
  block = accepted(edit bag, [(stock, sign * room)])
  holders = List.filled_by(size, _ => waiting(edit bag, [(stock, sign)]))

  sizes = [1, 5, 2 * size][rng.below(3)]
  var queue = List<ProposalId>()
  for user in 0..size {
    var amounts: List<(Int, Int)> = [(stock, sign * (size + 1 + rng.below(sizes)))]
    match extra {
      :nothing => {}
      :plenty => amounts.push((shared, -1))
      :own_key_in_doubt => {
        bag.add_key(user, 1)
        _ = accepted(edit bag, [(user, -1)])
        amounts.push((user, -1))
      }
    }

    rng.shuffle(edit amounts)
    queue.push(waiting(edit bag, amounts))
  }

  if bag.revise(block, [(stock, sign * 3 * size)]) is not :accepted(_) { panic("it asks for less") }

  started = Clock.monotonic()
  for id in holders {
    decisions = match rng.below(5) {
      0 => bag.confirm(id)
      1 => bag.cancel(id)
      2 => bag.confirm_part(id, [(stock, sign)])
      3 => if bag.revise(id, []) is :accepted(made) { made } else { panic("it asks for less") }
      else => {
        room += 1
        bag.set_limits(stock, Limits { min: -room, max: room })
      }
    }

    if not decisions.is_empty() { panic("the queue should wait") }
    check_time(started, "the small steps")
  }

  // More of the steps used room than added any, so this leaves too little for anyone.
  if bag.confirm(block) != refusals(queue, stock) { panic("the queue should be refused") }
}

fn main() {
  a_sold_out_event_is_settled()
  a_disk_fills_up_in_parts()

  var rng = random.new(1)
  for sign in [-1, 1] {
    for extra in Extra.all { small_steps_pass_a_queue(sign, extra, edit rng) }
  }
}
