// Lemmas about a bag. An importer's own proofs can cite the `pub` ones.
part of escrow

proof fn revision_is_judged_by_tallies<K: Key + Copy + Owned>(
  bag: Bag<K>,
  id: ProposalId,
  amounts: [(K, Int)],
  changes: Changes<K>,
) {
  require bag.ledger.has_keys_of(changes)
  require every key: K { (changes.get(key) else 0) == ledger.total_for(key, amounts) }
  claim every key: K {
    bag.revised_fit(id, key, amounts)
      == if changes.has(key) {
        bag.basis_for(id).fit(bag.ledger.tallies[key], changes[key])
      } else {
        :certain
      }
  }

  prove every key, found in bag.ledger.tallies {
    (found.holds.get(id) else 0) == bag.ledger.amount(id, key)
  }
}

// Whichever open proposals are confirmed, a count ends between its lowest and its highest, and so
// within its limits.
pub proof fn every_mix_is_within_limits<K: Key + Copy + Owned>(
  bag: Bag<K>,
  key: K,
  confirmed: [ProposalId],
) {
  require bag.is_mix(confirmed)
  claim if bag.counts(key) is some(counts) and bag.limits(key) is some(limits) {
    limits.min <= counts.lowest <= bag.count_after(key, confirmed) <= counts.highest <= limits.max
  }

  found = bag.ledger.tallies.get(key) else return
  mix_is_an_outcome(bag, key, confirmed)
  tally.every_outcome_is_in_range(found, confirmed)
}

// Confirming just a key's withdrawals takes it to its lowest, and just its additions to its
// highest.
pub proof fn both_ends_are_reached<K: Key + Copy + Owned>(bag: Bag<K>, key: K) {
  spec withdrawals = bag.ledger.open.keys().filter(id => bag.amount(id, key) < 0)
  spec additions = bag.ledger.open.keys().filter(id => bag.amount(id, key) > 0)
  claim bag.is_mix(withdrawals) and bag.is_mix(additions)
  claim if bag.counts(key) is some(counts) {
    bag.count_after(key, withdrawals) == counts.lowest
      and bag.count_after(key, additions) == counts.highest
  }

  prove bag.is_mix(withdrawals) and bag.is_mix(additions)
  found = bag.ledger.tallies.get(key) else return
  mix_is_an_outcome(bag, key, withdrawals)
  mix_is_an_outcome(bag, key, additions)
  prove every id, amount in found.holds {
    withdrawals.has(id) == (amount < 0) and additions.has(id) == (amount > 0)
  }
}

proof fn mix_is_an_outcome<K: Key + Copy + Owned>(bag: Bag<K>, key: K, confirmed: [ProposalId]) {
  require bag.is_mix(confirmed) and bag.ledger.tallies.has(key)
  claim bag.count_after(key, confirmed) == bag.ledger.tallies[key].count_after(confirmed)

  found = bag.ledger.tallies[key]
  prove every id in confirmed { bag.amount(id, key) == (found.holds.get(id) else 0) }
  tally.outcome_is_a_sum(found, confirmed)
}

// A proposal that's accepted fits after every mix, and a key that's called impossible fits after
// none. Any other key fits at one of its ends, which some mix reaches.
pub proof fn answers_are_true_of_every_mix<K: Key + Copy + Owned>(
  bag: Bag<K>,
  amounts: [(K, Int)],
  key: K,
  confirmed: [ProposalId],
) {
  require bag.is_mix(confirmed)

  spec total = ledger.total_for(key, amounts)
  claim if bag.limits(key) is some(limits) and bag.is_safe(amounts) {
    limits.min <= bag.count_after(key, confirmed) + total <= limits.max
  }

  claim if bag.limits(key) is some(limits) and bag.counts(key) is some(counts) {
    if bag.is_out_of_reach(key, amounts) {
      not limits.min <= bag.count_after(key, confirmed) + total <= limits.max
    } else {
      limits.min <= counts.lowest + total <= limits.max
        or limits.min <= counts.highest + total <= limits.max
    }
  }

  every_mix_is_within_limits(bag, key, confirmed)
}

// The same goes for a revision, after every mix of the other open proposals.
pub proof fn revisions_are_true_of_every_mix<K: Key + Copy + Owned>(
  bag: Bag<K>,
  id: ProposalId,
  amounts: [(K, Int)],
  key: K,
  confirmed: [ProposalId],
) {
  require bag.is_mix(confirmed) and not confirmed.has(id)

  spec end = bag.count_after(key, confirmed) + ledger.total_for(key, amounts)
  claim if bag.limits(key) is some(limits) {
    fit = bag.revised_fit(id, key, amounts)
    if limits.min <= end <= limits.max { fit != :hopeless } else { fit != :certain }
  }

  if bag.is_open(id) { every_mix_is_within_limits(bag, key, confirmed + [id]) }
}

// It's always safe for an open proposal to ask for less.
pub proof fn less_is_safe<K: Key + Copy + Owned>(bag: Bag<K>, id: ProposalId, amounts: [(K, Int)]) {
  require bag.is_open(id)
  claim if every pair in amounts {
    bag.counts(pair.0) is not none and bag.is_held(id, pair.0, amounts)
  } {
    bag.is_safe_revision(id, amounts)
  }
}
