// A key's memory should follow the proposals that are on it now, and not its busiest moment. Every
// load here has to leave the program's peak under one limit.
import escrow { Bag, Counts, ProposalId }
import unix { Process }
import ./support { accepted }

const memory_limit = 60_000_000

type Ending = confirmed | canceled | last_left_open

fn events_sell_out_in_turn(ending: Ending) {
  seats = 20_000
  var bag = Bag<Int>.new()
  for event in 0..1000 {
    bag.add_key(event, seats)
    var carts = List.filled_by(seats, _ => accepted(edit bag, [(event, -1)]))
    if ending == :last_left_open { _ = carts.pop() }
    for id in carts {
      _ = if ending == :canceled { bag.cancel(id) } else { bag.confirm(id) }
    }

    (lowest, count) = match ending {
      :confirmed => (0, 0)
      :canceled => (seats, seats)
      :last_left_open => (0, 1)
    }

    if bag.counts(event) != Counts { lowest, count, highest: count } { panic("a count is wrong") }
    check_memory()
  }
}

fn check_memory() {
  :ok(_, _, peak) = Process.resource_usage() else panic("the peak should be known")
  if peak > memory_limit { panic("the program took too much memory") }
}

fn main() {
  for ending in Ending.all { events_sell_out_in_turn(ending) }
}
