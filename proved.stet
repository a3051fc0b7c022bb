// Laws about several calls, for a bag with Text keys. This file is only here for its proofs, and
// the package's users can't import it.
import ./escrow { Bag, Limits, ProposalId }
import ./ledger

pub type Call =
  | add_key(Text, Int, Limits)
  | propose(List<(Text, Int)>)
  | confirm(ProposalId)
  | cancel(ProposalId)

fn make(edit bag: Bag<Text>, call: Call) {
  claim every id: ProposalId {
    if (old bag).is_open(id) and call != :confirm(id) and call != :cancel(id) {
      bag.is_open(id) and every key: Text { bag.amount(id, key) == (old bag).amount(id, key) }
    }
  }

  match call {
    :add_key(key, count, limits) => bag.add_key(key, count, limits) catch _ {}
    :propose(amounts) => _ = bag.propose(amounts) catch _ { return }
    :confirm(id) => _ = bag.confirm(id) catch _ { return }
    :cancel(id) => _ = bag.cancel(id) catch _ { return }
  }
}

// Whatever else is done meanwhile, an accepted proposal can be confirmed. That changes each count
// by the amount that was proposed, and leaves it within its limits.
pub fn acceptance_is_honored(
  edit bag: Bag<Text>,
  amounts: [(Text, Int)],
  calls: [Call],
  key: Text,
) -> ProofOnly<Bool> {
  claim succeeds and result

  answer = bag.propose(amounts) catch _ { return proof_only(true) }
  :accepted(id) = answer else return proof_only(true)
  for call in calls {
    invariant bag.is_open(id) and bag.amount(id, key) == ledger.total_for(key, amounts)

    if call != :confirm(id) and call != :cancel(id) { make(edit bag, call) }
  }

  before = bag.counts(key)
  _ = bag.confirm(id)
  proof_only(
    if before is some(earlier) {
      bag.counts(key) is some(counts)
        and bag.limits(key) is some(limits)
        and counts.count == earlier.count + ledger.total_for(key, amounts)
        and limits.min <= counts.count <= limits.max
    }
  )
}

// Whatever else is done meanwhile, a proposal can't be confirmed after it has been settled.
pub fn settling_is_final(
  edit bag: Bag<Text>,
  id: ProposalId,
  is_confirmed: Bool,
  calls: [Call],
) -> Bool {
  claim result

  _ = (if is_confirmed { bag.confirm(id) } else { bag.cancel(id) }) catch _ { return true }
  for call in calls {
    invariant bag.has_ended(id)

    make(edit bag, call)
  }

  _ = bag.confirm(id) catch _ { return true }
  false
}

// A proposal that's waiting isn't decided by settling one that it wasn't told about.
pub fn only_named_proposals_matter(
  edit bag: Bag<Text>,
  id: ProposalId,
  other: ProposalId,
  is_confirmed: Bool,
) -> Bool {
  claim result

  named = bag.waiting_on(id) else return true
  if other == id or named.has(other) { return true }
  make(edit bag, if is_confirmed { :confirm(other) } else { :cancel(other) })
  bag.is_waiting(id)
}

// Open proposals can be settled in any order and with any outcomes. No call fails, and a count ends
// where `count_after` says, within its limits, whatever was admitted along the way.
pub fn any_mix_can_be_settled(
  edit bag: Bag<Text>,
  order: [ProposalId],
  confirmed: Set<ProposalId>,
  key: Text,
) -> ProofOnly<Bool> {
  proved require bag.is_mix(order) and bag.counts(key) is not none
  claim succeeds and result

  spec before = bag
  for at, id in order {
    invariant every i in at..order.size {
      bag.is_open(order[i]) and bag.amount(order[i], key) == before.amount(order[i], key)
    }

    invariant bag.limits(key) == before.limits(key)
    invariant bag.counts(key) is some(counts)
      and counts.count == before.count_after(key, order[..at].filter(each => confirmed.has(each)))

    _ = if confirmed.has(id) { bag.confirm(id) } else { bag.cancel(id) }
  }

  proof_only(
    bag.counts(key) is some(counts)
      and before.limits(key) is some(limits)
      and counts.count == before.count_after(key, order.filter(id => confirmed.has(id)))
      and limits.min <= counts.count <= limits.max
  )
}
