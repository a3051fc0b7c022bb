// What the scripts in this folder share. `stet test --scripts` builds and runs each one that's in
// test/, so that it can measure real time and memory. The ordinary tests are in tests/.
import escrow { Bag, Decision, ProposalId }

// A load that's timed takes about a second when the bag is quick, and minutes when it isn't.
const time_limit = 15s

pub fn check_time(started: MonotonicTime, load: Str) {
  if Clock.monotonic() - started > time_limit { panic("{load} took too long") }
}

pub fn accepted<K: Key + Copy + Owned>(edit bag: Bag<K>, amounts: [(K, Int)]) -> ProposalId {
  :accepted(id) = bag.propose(amounts) else panic("the proposal should have been accepted")
  id
}

pub fn waiting<K: Key + Copy + Owned>(edit bag: Bag<K>, amounts: [(K, Int)]) -> ProposalId {
  :undecided(id, _) = bag.propose(amounts) else panic("the proposal should have been undecided")
  id
}

pub fn admissions<K: Key + Copy + Owned>(ids: [ProposalId]) -> List<Decision<K>> {
  ids.map(id => Decision<K>.admitted(id))
}

pub fn refusals(ids: [ProposalId], key: Int) -> List<Decision<Int>> {
  ids.map(id => Decision<Int>.refused(id, [key]))
}
