// A settlement shouldn't pay for the waiting proposals that don't depend on it. Each case here
// takes under a second if it doesn't, and minutes if it does.
import escrow { Bag, Limits, ProposalId }

const size = 200_000
const time_limit = 15s

// This key has plenty to spare either way, so no case's crowd is in doubt on it.
const disk = -1
const plenty = 1 << 50

fn bag_with_a_disk() -> Bag<Int> {
  var bag = Bag<Int>.new()
  bag.add_key(disk, plenty, Limits { max: 2 * plenty })
  bag
}

// Each user may make one upload at a time, and has a second waiting. All of them change the disk,
// each by a different amount unless `bytes` is 0.
fn uploads_wait_for_their_own_users(bytes: Int) {
  var bag = bag_with_a_disk(), uploads = List<(ProposalId, ProposalId)>()

  // One proposal that's really in doubt on the disk mustn't bring the others back into it.
  _ = accepted(edit bag, [(disk, -1)])
  _ = waiting(edit bag, [(disk, -plenty)])
  for user in 0..size {
    bag.add_key(user, 1)
    amounts = [(user, -1), (disk, bytes * (user + 1))]
    uploads.push((accepted(edit bag, amounts), waiting(edit bag, amounts)))
  }

  started = Clock.monotonic()
  for (first, second) in uploads {
    if bag.cancel(first) != [:admitted(second)] { panic("the second upload wasn't admitted") }
    if Clock.monotonic() - started > time_limit { panic("the uploads took too long to settle") }
  }
}

// A plan names a great many keys, and waits for one of them. Other work goes on using the disk.
fn work_passes_a_large_plan() {
  var bag = bag_with_a_disk()
  for key in 0..size { bag.add_key(key, 1) }
  holder = accepted(edit bag, [(0, -1)])
  plan = waiting(edit bag, List.filled_by(size, key => (key, -1)) + [(disk, -1)])

  started = Clock.monotonic()
  for _ in 0..size {
    if not bag.confirm(accepted(edit bag, [(disk, -1)])).is_empty() {
      panic("the plan should wait")
    }

    if Clock.monotonic() - started > time_limit { panic("the other work took too long to settle") }
  }

  if bag.cancel(holder) != [:admitted(plan)] { panic("the plan wasn't admitted") }
}

fn accepted(edit bag: Bag<Int>, amounts: [(Int, Int)]) -> ProposalId {
  :accepted(id) = bag.propose(amounts) else panic("the proposal should have been accepted")
  id
}

fn waiting(edit bag: Bag<Int>, amounts: [(Int, Int)]) -> ProposalId {
  :undecided(id, _) = bag.propose(amounts) else panic("the proposal should have been undecided")
  id
}

fn main() {
  for bytes in [-1000, 0, 1000] { uploads_wait_for_their_own_users(bytes) }
  work_passes_a_large_plan()
}
