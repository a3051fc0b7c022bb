// A settlement, a revision, a part or a change of limits shouldn't pay for the waiting proposals
// that don't depend on it. Each case here takes under a second if it doesn't, and minutes if it
// does.
import escrow { Bag, Limits, ProposalId }
import ./support { accepted, check_time, waiting }

const size = 200_000

// This key has plenty to spare either way, so no case's crowd is in doubt on it.
const disk = -1
const plenty = 1 << 50

fn bag_with_a_disk() -> Bag<Int> {
  var bag = Bag<Int>.new()
  bag.add_key(disk, plenty, Limits { max: 2 * plenty })
  bag
}

// Each user may make one upload at a time, and has a second waiting. All of them change the disk,
// each by a different amount unless `bytes` is 0. The first makes way by being canceled, or else by
// a part and a revision.
fn uploads_wait_for_their_own_users(bytes: Int, is_edited: Bool) {
  var bag = bag_with_a_disk(), uploads = List<(ProposalId, ProposalId)>()

  // One proposal that's really in doubt on the disk mustn't bring the others back into it. All the
  // parts together are too small to decide it.
  _ = accepted(edit bag, [(disk, -plenty / 4)])
  _ = waiting(edit bag, [(disk, -plenty / 8 * 7)])
  for user in 0..size {
    bag.add_key(user, 1)
    amounts = [(user, -1), (disk, bytes * (user + 1))]
    uploads.push((accepted(edit bag, amounts), waiting(edit bag, amounts)))
  }

  started = Clock.monotonic()
  for (first, second) in uploads {
    if is_edited {
      if not bag.confirm_part(first, [(disk, bytes / 2)]).is_empty() {
        panic("the second should wait")
      }

      if bag.revise(first, [(disk, bytes)]) != :accepted([:admitted(second)]) {
        panic("the revision didn't admit the second upload")
      }
    } else if bag.cancel(first) != [:admitted(second)] {
      panic("the second upload wasn't admitted")
    }

    check_time(started, "settling the uploads")
  }
}

// A plan names a great many keys, and waits for one of them. Other work goes on using the disk.
fn work_passes_a_large_plan() {
  var bag = bag_with_a_disk()
  for key in 0..size { bag.add_key(key, 1) }
  holder = accepted(edit bag, [(0, -1)])
  plan = waiting(edit bag, List.filled_by(size, key => (key, -1)) + [(disk, -1)])

  started = Clock.monotonic()
  for _ in 0..size {
    work = accepted(edit bag, [(disk, -1)])
    if bag.revise(work, [(disk, -2)]) != :accepted([])
        or not bag.confirm_part(work, [(disk, -1)]).is_empty()
        or not bag.confirm(work).is_empty() {
      panic("the plan should wait")
    }

    check_time(started, "settling the other work")
  }

  if bag.cancel(holder) != [:admitted(plan)] { panic("the plan wasn't admitted") }
}

// A delivery names a great many keys, each with an order waiting for it, and arrives a key at a
// time.
fn parts_only_pay_for_their_own_keys() {
  var bag = Bag<Int>.new()
  for key in 0..size { bag.add_key(key, 0) }
  delivery = accepted(edit bag, List.filled_by(size, key => (key, 1)))
  orders = List.filled_by(size, key => waiting(edit bag, [(key, -1)]))

  started = Clock.monotonic()
  for key, order in orders {
    // A revision that changes nothing doesn't pay for the old keys either.
    if bag.revise(delivery, [(key, -1)]) != :impossible([key]) { panic("there's nothing to take") }
    if bag.confirm_part(delivery, [(key, 1)]) != [:admitted(order)] {
      panic("the order wasn't admitted")
    }

    check_time(started, "confirming the parts")
  }
}

// Each user has an upload waiting for a larger quota, and another open. All of them use the disk,
// whose limits keep changing too.
fn new_limits_only_pay_for_their_own_key() {
  var bag = bag_with_a_disk(), uploads = List<ProposalId>()
  for user in 0..size {
    bag.add_key(user, 0, Limits { max: 1 })
    amounts = [(user, 1), (disk, user + 1)]
    _ = accepted(edit bag, amounts)
    uploads.push(waiting(edit bag, amounts))
  }

  started = Clock.monotonic()
  for user, upload in uploads {
    if not bag.set_limits(disk, Limits { max: (3 - user % 2) * plenty }).is_empty() {
      panic("the uploads should wait")
    }

    if bag.set_limits(user, Limits { max: 2 }) != [:admitted(upload)] {
      panic("the larger quota didn't admit the upload")
    }

    check_time(started, "changing the quotas")
  }
}

// A plan names a great many keys, and waits for a quota that grows a little at a time.
fn a_quota_creeps_up_on_a_large_plan() {
  var bag = Bag<Int>.new()
  for key in 0..size { bag.add_key(key, 0, Limits { max: size }) }
  _ = accepted(edit bag, [(0, size)])
  plan = waiting(edit bag, List.filled_by(size, key => (key, size)))

  started = Clock.monotonic()
  for max in size..2 * size {
    if not bag.set_limits(0, Limits { max }).is_empty() { panic("the plan should wait") }
    check_time(started, "growing the quota")
  }

  if bag.set_limits(0, Limits { max: 2 * size }) != [:admitted(plan)] {
    panic("the plan wasn't admitted")
  }
}

fn main() {
  for bytes in [-1000, 0, 1000] {
    for is_edited in [false, true] { uploads_wait_for_their_own_users(bytes, is_edited) }
  }

  work_passes_a_large_plan()
  parts_only_pay_for_their_own_keys()
  new_limits_only_pay_for_their_own_key()
  a_quota_creeps_up_on_a_large_plan()
}
