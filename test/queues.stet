// A call shouldn't pay for a long queue on its key, unless it may decide those who are in it.
import escrow { Bag, Counts, Decision, Limits, ProposalId }
import ./support { accepted, check_time, waiting }

const size = 100_000

fn a_sold_out_event_is_settled() {
  seats = 0
  var bag = Bag<Int>.new()
  bag.add_key(seats, size)
  block = accepted(edit bag, [(seats, -size)])
  holders = List.filled_by(size, _ => waiting(edit bag, [(seats, -1)]))
  queue = List.filled_by(size, _ => waiting(edit bag, [(seats, -1)]))
  if bag.cancel(block) != holders.map(id => Decision<Int>.admitted(id)) {
    panic("the first half should be admitted")
  }

  started = Clock.monotonic()
  for at, id in holders {
    if bag.confirm(id) != refusals(if at < size - 1 { [] } else { queue }, seats) {
      panic("the last confirmation, and no other, should refuse the queue")
    }

    check_time(started, "confirming the holders")
  }

  if bag.counts(seats) != Counts { lowest: 0, count: 0, highest: 0 } { panic("a seat is left") }
}

fn a_disk_fills_up_in_parts() {
  disk = 0
  var bag = Bag<Int>.new()
  bag.add_key(disk, 0, Limits { max: size })
  upload = accepted(edit bag, [(disk, size)])
  queue = List.filled_by(size, at => waiting(edit bag, [(disk, at % 5 + 1)]))

  started = Clock.monotonic()
  for room in reverse 0..size {
    too_large = List.filled_by(if room < 5 { size / 5 } else { 0 }, at => queue[5 * at + room])
    if bag.confirm_part(upload, [(disk, 1)]) != refusals(too_large, disk) {
      panic("a part should refuse just those that no longer fit")
    }

    check_time(started, "confirming the parts")
  }
}

fn refusals(ids: [ProposalId], key: Int) -> List<Decision<Int>> {
  ids.map(id => Decision<Int>.refused(id, [key]))
}

fn main() {
  a_sold_out_event_is_settled()
  a_disk_fills_up_in_parts()
}
