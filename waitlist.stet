// The proposals that are undecided, with an index by key, so that settling a proposal only has to
// look at those that share a key with it.

import ./ids { ProposalId }
import ./ledger { Changes, Ledger }
import ./tally { Amount }

must not panic

pub type Waitlist<K: Key + Copy + Owned> {
  pub readonly proposals: Map<ProposalId, Changes<K>>,
  by_key: Map<K, Set<ProposalId>>,
}
  claim every id, changes in @proposals {
    every key, _ in changes { is_listed(@by_key, key, id) }
  }
  claim every key, listed in @by_key {
    not listed.is_empty() and every id in listed { @proposals.has(id) and @proposals[id].has(key) }
  }

spec fn is_listed<K: Key + Copy + Owned>(
  by_key: Map<K, Set<ProposalId>>,
  key: K,
  id: ProposalId,
) -> Bool {
  by_key.has(key) and by_key[key].has(id)
}

pub fn Waitlist.new() -> Waitlist<K> {
  claim result.proposals.is_empty()

  Waitlist { proposals: Map(), by_key: Map() }
}

pub fn Waitlist.add(edit self, id: ProposalId, take changes: Changes<K>) {
  proved require not @proposals.has(id)
  claim identical(@proposals.get(id), some(old changes)) and @has_other_proposals_of(old self, id)

  for key, _ in changes {
    invariant every _, listed in @by_key { not listed.is_empty() }
    invariant every each: K {
      every other: ProposalId {
        is_listed(@by_key, each, other)
          == (is_listed(old @by_key, each, other)
            or (other == id and changes.has(each) and not _rest.has(each)))
      }
    }

    @by_key.get_or_insert(key, Set()).add(id)
  }

  @proposals[id] = changes
}

// Takes a proposal off the list, and returns its changes.
pub fn Waitlist.remove(edit self, id: ProposalId) -> Changes<K> {
  proved require @proposals.has(id)
  claim identical(result, (old @proposals)[id])
  claim not @proposals.has(id) and @has_other_proposals_of(old self, id)

  changes = @proposals.swap_remove(id) else never
  for key, _ in changes {
    invariant every _, listed in @by_key { not listed.is_empty() }
    invariant every each: K {
      every other: ProposalId {
        is_listed(@by_key, each, other)
          == (is_listed(old @by_key, each, other)
            and not (other == id and changes.has(each) and not _rest.has(each)))
      }
    }

    prove is_listed(@by_key, key, id)
    @by_key[key].swap_remove(id)
    if @by_key[key].is_empty() { @by_key.swap_remove(key) }
  }

  changes
}

// Returns the proposals that may be decided when this open one is settled, oldest first.
pub fn Waitlist.competing_with(self, open: ProposalId, ledger: Ledger<K>) -> List<ProposalId> {
  proved require ledger.open.has(open)
  claim every id, waiting in @proposals {
    if ledger.is_decider(open, waiting) { result.has(id) }
  }

  // Sharing a key that has plenty to spare isn't a reason to judge a proposal again.
  claim every id in result {
    @proposals.has(id) and any key, held in ledger.open[open] {
      held != 0 and ledger.tallies[key].is_tight_for(@amount(id, key))
    }
  }

  claim ids.is_oldest_first(result)

  changes = ledger.open[open]
  var found = List<ProposalId>()
  for key, _ in changes {
    invariant every id: ProposalId {
      found.has(id)
        == any each, _ in changes { not _rest.has(each) and is_listed(@by_key, each, id) }
    }

    if @by_key.get(key) is some(listed) { found.append(listed.keys()) }
  }

  ids.oldest_first(found)
}

// What a waiting proposal would add to a key.
pub spec fn Waitlist.amount(self, id: ProposalId, key: K) -> Amount {
  changes = @proposals.get(id) else return 0
  changes.get(key) else 0
}

// Whether a proposal's amount for every key is between 0 and the other's.
pub spec fn Waitlist.asks_no_more(self, id: ProposalId, other: ProposalId) -> Bool {
  every key: K {
    min(@amount(other, key), 0) <= @amount(id, key) <= max(@amount(other, key), 0)
  }
}

pub spec fn Waitlist.has_other_proposals_of(self, before: Waitlist<K>, id: ProposalId) -> Bool {
  every other: ProposalId {
    other == id or identical(@proposals.get(other), before.proposals.get(other))
  }
}
