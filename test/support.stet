// What the scripts in this folder share.
import escrow { Bag, ProposalId }

// A load that's timed takes about a second when the bag is quick, and minutes when it isn't.
pub const time_limit = 15s

pub fn check_time(started: MonotonicTime, load: Str) {
  if Clock.monotonic() - started > time_limit { panic("{load} took too long") }
}

pub fn accepted(edit bag: Bag<Int>, amounts: [(Int, Int)]) -> ProposalId {
  :accepted(id) = bag.propose(amounts) else panic("the proposal should have been accepted")
  id
}

pub fn waiting(edit bag: Bag<Int>, amounts: [(Int, Int)]) -> ProposalId {
  :undecided(id, _) = bag.propose(amounts) else panic("the proposal should have been undecided")
  id
}
