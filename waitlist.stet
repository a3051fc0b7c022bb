// The proposals that are undecided, with an index by key and by size, so that settling a proposal
// only has to look at those that are short of room in one of its keys.

import ./ids { ProposalId }
import ./ledger { Changes, Ledger }
import ./tally { Amount, Fit, Tally }

// The proposals that name one key, grouped by their rounded amounts. There are few groups, however
// many different amounts there are.
type Groups = Map<Amount, Set<ProposalId>>

pub type Waitlist<K: Key + Copy + Owned> {
  pub readonly proposals: Map<ProposalId, Changes<K>>,
  by_key: Map<K, Groups>,
}
  // A proposal is listed under each of its keys, by its rounded amount, and nowhere else.
  claim every key: K {
    every size: Amount {
      every id: ProposalId {
        is_listed(@by_key, key, size, id)
          == (@proposals.has(id) and has_size(@proposals[id], key, size))
      }
    }
  }
  claim has_no_empty_entries(@by_key)

// Rounds away from 0 to a power of two, if an Amount can hold it. So if the result fits a key, the
// amount does too.
fn rounded(amount: Amount) -> Amount {
  claim 0 <= amount <= result <= 2 * amount or 2 * amount <= result <= amount <= 0

  for bit in 0..127 {
    size = i128(1) << bit
    if -size <= amount <= size { return size * amount.sign() }
  }

  amount
}

spec fn is_listed<K: Key + Copy + Owned>(
  by_key: Map<K, Groups>,
  key: K,
  size: Amount,
  id: ProposalId,
) -> Bool {
  by_key.has(key) and by_key[key].has(size) and by_key[key][size].has(id)
}

spec fn has_size<K: Key + Copy + Owned>(changes: Changes<K>, key: K, size: Amount) -> Bool {
  changes.has(key) and rounded(changes[key]) == size
}

spec fn has_no_empty_entries<K: Key + Copy + Owned>(by_key: Map<K, Groups>) -> Bool {
  every _, groups in by_key {
    not groups.is_empty() and every _, group in groups { not group.is_empty() }
  }
}

internal fn Waitlist.new() -> Waitlist<K> {
  claim result.proposals.is_empty()

  Waitlist { proposals: Map(), by_key: Map() }
}

internal fn Waitlist.add(edit self, id: ProposalId, take changes: Changes<K>) {
  proved require not @proposals.has(id)
  claim identical(@proposals.get(id), some(old changes)) and @has_other_proposals_of(old self, id)

  for key, amount in changes {
    invariant has_no_empty_entries(@by_key)
    invariant every each: K {
      every size: Amount {
        every other: ProposalId {
          is_listed(@by_key, each, size, other)
            == (is_listed(old @by_key, each, size, other)
              or (other == id and has_size(changes, each, size) and not _rest.has(each)))
        }
      }
    }

    @by_key.get_or_insert(key, Map()).get_or_insert(rounded(amount), Set()).add(id)
  }

  @proposals[id] = changes
}

// Takes a proposal off the list, and returns its changes.
internal fn Waitlist.remove(edit self, id: ProposalId) -> Changes<K> {
  proved require @proposals.has(id)
  claim identical(result, (old @proposals)[id])
  claim not @proposals.has(id) and @has_other_proposals_of(old self, id)

  changes = @proposals.swap_remove(id) else never
  for key, amount in changes {
    invariant has_no_empty_entries(@by_key)
    invariant every each: K {
      every size: Amount {
        every other: ProposalId {
          is_listed(@by_key, each, size, other)
            == (is_listed(old @by_key, each, size, other)
              and not (other == id and has_size(changes, each, size) and not _rest.has(each)))
        }
      }
    }

    unlist(edit @by_key, key, rounded(amount), id)
  }

  changes
}

// The line is ordered by id, so the proposal keeps its place.
internal fn Waitlist.revise(edit self, id: ProposalId, take changes: Changes<K>) {
  proved require @proposals.has(id)
  claim identical(@proposals.get(id), some(old changes)) and @has_other_proposals_of(old self, id)

  _ = @remove(id)
  @add(id, changes)
}

fn unlist<K: Key + Copy + Owned>(
  edit by_key: Map<K, Groups>,
  key: K,
  size: Amount,
  id: ProposalId,
) {
  proved require is_listed(by_key, key, size, id) and has_no_empty_entries(by_key)
  claim has_no_empty_entries(by_key)
  claim every each: K {
    every other_size: Amount {
      every other: ProposalId {
        is_listed(by_key, each, other_size, other)
          == (is_listed(old by_key, each, other_size, other)
            and (each, other_size, other) != (key, size, id))
      }
    }
  }

  edit groups = by_key[key]
  groups[size].swap_remove(id)
  if groups[size].is_empty() { groups.swap_remove(size) }
  if groups.is_empty() { by_key.swap_remove(key) }
}

// Returns the proposals that may be decided when these held amounts are confirmed or released,
// oldest first.
internal fn Waitlist.competing_with(
  self,
  changes: Changes<K>,
  ledger: Ledger<K>,
) -> List<ProposalId> {
  proved require ledger.has_keys_of(changes)
  claim every id, waiting in @proposals {
    if ledger.depends_on(waiting, changes) { result.has(id) }
  }

  // Sharing a key that has plenty to spare isn't a reason to judge a proposal again.
  claim every id in result {
    @proposals.has(id) and any key, held in changes {
      held != 0 and ledger.tallies[key].is_tight_for(@amount(id, key))
    }
  }

  claim ids.is_oldest_first(result)

  var found = List<ProposalId>()
  for key, held in changes {
    invariant every id: ProposalId {
      found.has(id) == any each, change in changes {
        not _rest.has(each) and change != 0 and @is_short(id, each, ledger.tallies[each])
      }
    }

    if held != 0 { found.append(@short_of(key, ledger.tallies[key])) }
  }

  ids.oldest_first(found)
}

// Returns the proposals whose amounts for a key are doubtful, or those whose amounts are hopeless.
internal fn Waitlist.with_fit(self, key: K, tally: Tally, fit: Fit) -> List<ProposalId> {
  proved require fit != :certain
  claim every id: ProposalId { result.has(id) == (tally.fit(@amount(id, key)) == fit) }

  @short_of(key, tally).filter(id => tally.fit(@proposals[id][key]) == fit)
}

// Returns the proposals whose rounded amounts might not fit a key.
fn Waitlist.short_of(self, key: K, tally: Tally) -> List<ProposalId> {
  claim every id: ProposalId { result.has(id) == @is_short(id, key, tally) }

  prove every id, changes in @proposals {
    if changes.has(key) { is_listed(@by_key, key, rounded(changes[key]), id) }
  }

  var found = List<ProposalId>()
  groups = @by_key.get(key) else return found
  for size, group in groups {
    invariant every id: ProposalId {
      found.has(id) == (@is_short(id, key, tally) and not _rest.has(rounded(@amount(id, key))))
    }

    if tally.fit(size) != :certain { found.append(group.keys()) }
  }

  found
}

spec fn Waitlist.is_short(self, id: ProposalId, key: K, tally: Tally) -> Bool {
  @proposals.has(id)
    and @proposals[id].has(key)
    and tally.fit(rounded(@proposals[id][key])) != :certain
}

// What a waiting proposal would add to a key.
pub spec fn Waitlist.amount(self, id: ProposalId, key: K) -> Amount {
  changes = @proposals.get(id) else return 0
  changes.get(key) else 0
}

// Whether a proposal's amount for every key is between 0 and the other's.
pub spec fn Waitlist.asks_no_more(self, id: ProposalId, other: ProposalId) -> Bool {
  every key: K {
    min(@amount(other, key), 0) <= @amount(id, key) <= max(@amount(other, key), 0)
  }
}

pub spec fn Waitlist.has_other_proposals_of(self, before: Waitlist<K>, id: ProposalId) -> Bool {
  every other: ProposalId {
    other == id or identical(@proposals.get(other), before.proposals.get(other))
  }
}
