// Laws about several calls, for a bag with Text keys. This file is only here for its proofs, and
// the package's users can't import it.
import ./escrow { Bag, Limits, ProposalId }
import ./ledger

// This covers all the package's modules, in its own checks. It mustn't go in a module that users
// import, and nor must `must not panic`, since their releases would have to prove every guard again
// for their own types of key, and can't. For the same reason a function with a `proved require` is
// `internal`, and not `pub`.
must only panic explicitly

pub type Call =
  | add_key(Text, Int, Limits)
  | propose(List<(Text, Int)>)
  | confirm(ProposalId)
  | cancel(ProposalId)
  | revise(ProposalId, List<(Text, Int)>)
  | confirm_part(ProposalId, List<(Text, Int)>)
  | set_limits(Text, Limits)

fn Call.is_about(self, id: ProposalId) -> Bool {
  match self {
    :add_key(_, _, _) | :propose(_) | :set_limits(_, _) => false
    :confirm(named) | :cancel(named) | :revise(named, _) | :confirm_part(named, _) => named == id
  }
}

fn make(edit bag: Bag<Text>, call: Call) {
  claim every id: ProposalId {
    if (old bag).is_open(id) and call != :confirm(id) and call != :cancel(id) { bag.is_open(id) }
  }

  claim every id: ProposalId {
    if (old bag).is_open(id) and not call.is_about(id) {
      every key: Text { bag.amount(id, key) == (old bag).amount(id, key) }
    }
  }

  match call {
    :add_key(key, count, limits) => bag.add_key(key, count, limits) catch _ {}
    :propose(amounts) => _ = bag.propose(amounts) catch _ { return }
    :confirm(id) => _ = bag.confirm(id) catch _ { return }
    :cancel(id) => _ = bag.cancel(id) catch _ { return }
    :revise(id, amounts) => _ = bag.revise(id, amounts) catch _ { return }
    :confirm_part(id, amounts) => _ = bag.confirm_part(id, amounts) catch _ { return }
    :set_limits(key, limits) => _ = bag.set_limits(key, limits) catch _ { return }
  }
}

// Whatever is done meanwhile to limits or to other proposals, an accepted one can be confirmed.
// That changes each count by the amount that was proposed, and leaves it within its limits.
pub fn acceptance_is_honored(
  edit bag: Bag<Text>,
  amounts: [(Text, Int)],
  calls: [Call],
  key: Text,
) -> ProofOnly<Bool> {
  claim succeeds and result

  answer = bag.propose(amounts) catch _ { return proof_only(true) }
  :accepted(id) = answer else return proof_only(true)
  for call in calls {
    invariant bag.is_open(id) and bag.amount(id, key) == ledger.total_for(key, amounts)

    if not call.is_about(id) { make(edit bag, call) }
  }

  before = bag.counts(key)
  _ = bag.confirm(id)
  proof_only(
    if before is some(earlier) {
      bag.counts(key) is some(counts)
        and bag.limits(key) is some(limits)
        and counts.count == earlier.count + ledger.total_for(key, amounts)
        and limits.min <= counts.count <= limits.max
    }
  )
}

// Whatever is done meanwhile, short of settling it, any part of what an open proposal has left can
// be confirmed, and then the rest can.
pub fn what_is_left_can_be_confirmed(
  edit bag: Bag<Text>,
  id: ProposalId,
  calls: [Call],
  part: [(Text, Int)],
) -> ProofOnly<Bool> {
  proved require bag.is_open(id)
  claim succeeds and result

  for call in calls {
    invariant bag.is_open(id)

    if call != :confirm(id) and call != :cancel(id) { make(edit bag, call) }
  }

  spec is_held = every pair in part {
    bag.counts(pair.0) is not none and bag.is_held(id, pair.0, part)
  }

  _ = bag.confirm_part(id, part) catch _ { return proof_only(not is_held) }
  _ = bag.confirm(id)
  proof_only(is_held)
}

// Nothing is applied twice, or lost. Whatever parts are tried, and whatever is done to other
// proposals between them, they and the last confirmation change a count by just what was left.
pub fn parts_add_up(
  edit bag: Bag<Text>,
  id: ProposalId,
  calls: [Call],
  key: Text,
) -> ProofOnly<Bool> {
  proved require bag.is_open(id)
  claim succeeds and result

  spec whole = bag.amount(id, key)
  spec var applied = 0
  for call in calls {
    invariant bag.is_open(id) and applied + bag.amount(id, key) == whole

    if call is :confirm_part(_, part) and call.is_about(id) {
      spec before = bag.counts(key)?.count else 0
      _ = bag.confirm_part(id, part) catch _ { continue }
      spec applied += (bag.counts(key)?.count else 0) - before
    } else if not call.is_about(id) {
      make(edit bag, call)
    }
  }

  spec last = bag.counts(key)?.count else 0
  _ = bag.confirm(id)
  proof_only(applied + (bag.counts(key)?.count else 0) - last == whole)
}

// An open proposal that asks to revise ends up open, with what it asked for or with what it had.
// If it asks for less, it gets what it asked for.
pub fn revising_loses_nothing(
  edit bag: Bag<Text>,
  id: ProposalId,
  amounts: [(Text, Int)],
  key: Text,
) -> ProofOnly<Bool> {
  proved require bag.is_open(id)
  claim result

  spec had = bag.amount(id, key)
  spec is_less = every pair in amounts {
    bag.counts(pair.0) is not none and bag.is_held(id, pair.0, amounts)
  }

  proof escrow.less_is_safe(bag, id, amounts)
  is_accepted = (bag.revise(id, amounts) is :accepted(_)) catch _ { false }
  proof_only(
    bag.is_open(id)
      and (is_accepted or not is_less)
      and bag.amount(id, key) == if is_accepted { ledger.total_for(key, amounts) } else { had }
  )
}

// Whether or not a change of limits succeeds, no count changes, no other key's limits do, and no
// key is added.
pub fn new_limits_change_no_count(
  edit bag: Bag<Text>,
  key: Text,
  limits: Limits,
  other: Text,
) -> Bool {
  claim result

  (count, earlier) = (bag.counts(other)?.count, bag.limits(other))
  _ = bag.set_limits(key, limits) catch _ { [] }
  bag.counts(other)?.count == count and (other == key or bag.limits(other) == earlier)
}

// Whatever else is done meanwhile, a proposal can't be confirmed after it has been settled.
pub fn settling_is_final(
  edit bag: Bag<Text>,
  id: ProposalId,
  is_confirmed: Bool,
  calls: [Call],
) -> Bool {
  claim result

  _ = (if is_confirmed { bag.confirm(id) } else { bag.cancel(id) }) catch _ { return true }
  for call in calls {
    invariant bag.has_ended(id)

    make(edit bag, call)
  }

  _ = bag.confirm(id) catch _ { return true }
  false
}

// A proposal that's waiting isn't decided by settling, revising or partly confirming one that it
// wasn't told about.
pub fn only_named_proposals_matter(
  edit bag: Bag<Text>,
  id: ProposalId,
  other: ProposalId,
  call: Call,
) -> Bool {
  claim result

  named = bag.waiting_on(id) else return true
  if other == id or named.has(other) or not call.is_about(other) { return true }
  make(edit bag, call)
  bag.is_waiting(id)
}

// Open proposals can be settled in any order and with any outcomes. No call fails, and a count ends
// where `count_after` says, within its limits, whatever was admitted along the way.
pub fn any_mix_can_be_settled(
  edit bag: Bag<Text>,
  order: [ProposalId],
  confirmed: Set<ProposalId>,
  key: Text,
) -> ProofOnly<Bool> {
  proved require bag.is_mix(order) and bag.counts(key) is not none
  claim succeeds and result

  spec before = bag
  for at, id in order {
    invariant every i in at..order.size {
      bag.is_open(order[i]) and bag.amount(order[i], key) == before.amount(order[i], key)
    }

    invariant bag.limits(key) == before.limits(key)
    invariant bag.counts(key) is some(counts)
      and counts.count == before.count_after(key, order[..at].filter(each => confirmed.has(each)))

    _ = if confirmed.has(id) { bag.confirm(id) } else { bag.cancel(id) }
  }

  proof_only(
    bag.counts(key) is some(counts)
      and before.limits(key) is some(limits)
      and counts.count == before.count_after(key, order.filter(id => confirmed.has(id)))
      and limits.min <= counts.count <= limits.max
  )
}
