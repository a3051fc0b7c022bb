// A key's memory should follow the proposals that are on it now, and not its busiest moment. Every
// load here has to leave the program's peak under one limit.
import escrow { Bag, Counts, ProposalId }
import random
import unix { Process }
import ./support { accepted, waiting }

const memory_limit = 60_000_000

type Ending = confirmed | canceled | last_left_open

fn events_sell_out_in_turn(ending: Ending) {
  seats = 20_000
  var bag = Bag<Int>.new()
  for event in 0..1000 {
    bag.add_key(event, seats)
    var carts = List.filled_by(seats, _ => accepted(edit bag, [(event, -1)]))
    if ending == :last_left_open { _ = carts.pop() }
    for id in carts {
      _ = if ending == :canceled { bag.cancel(id) } else { bag.confirm(id) }
    }

    (lowest, count) = match ending {
      :confirmed => (0, 0)
      :canceled => (seats, seats)
      :last_left_open => (0, 1)
    }

    if bag.counts(event) != Counts { lowest, count, highest: count } { panic("a count is wrong") }
    check_memory()
  }
}

// A crowd arrives on a key, and is open, waiting, or admitted from the queue. Then all but a few
// leave it, in any order, each by a call that's drawn.
fn rush(edit bag: Bag<Int>, key: Int, crowd: Int, edit rng: random.Rng) {
  bag.add_key(key, crowd)
  block = if rng.below(3) == 0 { none } else { some(accepted(edit bag, [(key, -crowd)])) }
  var ids = List.filled_by(crowd, _ => {
    if block is none { accepted(edit bag, [(key, -1)]) } else { waiting(edit bag, [(key, -1)]) }
  })

  if block is some(id) and rng.below(2) == 0 { _ = bag.cancel(id) }

  rng.shuffle(edit ids)
  var revised = List<ProposalId>()
  for id in ids[rng.below(3)..] {
    match rng.below(3) {
      0 if bag.is_open(id) => _ = bag.confirm(id)
      1 => {
        _ = bag.revise(id, [])
        revised.push(id)
      }
      else => _ = bag.cancel(id)
    }
  }

  for id in revised { _ = bag.cancel(id) }
}

// Each rush is on a new key, which may be in a new bag. Every bag is kept.
fn rushes_come_and_go(crowd: Int, is_one_bag: Bool, edit rng: random.Rng) {
  var bags = List.filled_by(if is_one_bag { 1 } else { 2_000_000 / crowd }, _ => Bag<Int>.new())
  for key in 0..2_000_000 / crowd {
    rush(edit bags[key % bags.size], key, crowd, edit rng)
    check_memory()
  }
}

fn check_memory() {
  :ok(_, _, peak) = Process.resource_usage() else panic("the peak should be known")
  if peak > memory_limit { panic("the program took too much memory") }
}

fn main() {
  for ending in Ending.all { events_sell_out_in_turn(ending) }

  var rng = random.new(1)
  for crowd in [400, 20_000] {
    for is_one_bag in [true, false] { rushes_come_and_go(crowd, is_one_bag, edit rng) }
  }
}
