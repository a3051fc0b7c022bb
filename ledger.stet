// The tallies of all the keys, and the open proposals that hold amounts in them.

part proofs/ledger

import ./basis { Basis }
import ./ids { ProposalId }
import ./peak { Peak, trim }
import ./tally { Amount, Fit, Limits, Outcome, Tally }

// What a proposal adds to each key that it names.
pub type Changes<K: Key + Copy + Owned> = Map<K, Amount>

// Adds up the amounts that are listed for each key. The keys keep the order of their first mention.
internal fn totals<K: Key + Copy + Owned>(amounts: [(K, Int)]) -> Changes<K> {
  claim every key: K {
    result.has(key) == any pair in amounts { pair.0 == key }
  }

  claim every key: K { (result.get(key) else 0) == total_for(key, amounts) }

  var changes = Changes<K>()
  for at, (key, amount) in amounts {
    invariant every each: K {
      changes.has(each) == any pair in amounts[..at] { pair.0 == each }
    }

    invariant every each: K { (changes.get(each) else 0) == total_for(each, amounts[..at]) }
    invariant every _, total in changes { -at * (1 << 63) <= total <= at * (1 << 63) }

    changes.get_or_insert(key, 0) += amount
  }

  changes
}

pub spec fn total_for<K: Key + Copy + Owned>(key: K, amounts: [(K, Int)]) -> Int {
  amounts.sum(pair => if pair.0 == key { pair.1 } else { 0 })
}

pub type Ledger<K: Key + Copy + Owned> {
  pub readonly tallies: Map<K, Tally>,
  pub readonly open: Map<ProposalId, Changes<K>>,
  most_open: Peak,
}
  // An open proposal holds its amount in every one of its keys, and nothing else is held.
  claim every id, changes in @open {
    every key, amount in changes { @tallies.has(key) and @tallies[key].holds.get(id) == amount }
  }
  claim every key, tally in @tallies {
    every id, _ in tally.holds { @open.has(id) and @open[id].has(key) }
  }

internal fn Ledger.new() -> Ledger<K> {
  claim result.tallies.is_empty() and result.open.is_empty()

  Ledger { tallies: Map(), open: Map(), most_open: Peak.new() }
}

internal fn Ledger.add_key(edit self, key: K, take tally: Tally) {
  proved require not @tallies.has(key) and tally.holds.is_empty()
  claim identical(@tallies.get(key), some(old tally)) and identical(@open, old @open)
  claim every other: K {
    other == key or identical(@tallies.get(other), (old @tallies).get(other))
  }

  @tallies[key] = tally
}

internal fn Ledger.set_limits(edit self, key: K, limits: Limits) {
  proved require @tallies.has(key) and @tallies[key].stays_within(limits)
  claim @has_same_keys(old self) and identical(@open, old @open)
  claim @tallies[key].is_after_new_limits((old @tallies)[key], limits)
  claim every other: K {
    other == key or identical(@tallies.get(other), (old @tallies).get(other))
  }

  @tallies[key].set_limits(limits)
}

pub spec fn Ledger.has_keys_of(self, changes: Changes<K>) -> Bool {
  every key, _ in changes { @tallies.has(key) }
}

// Whether there's a key that these changes fit in this way.
pub spec fn Ledger.has_fit(self, changes: Changes<K>, fit: Fit, basis: Basis) -> Bool {
  any key, amount in changes {
    @tallies.has(key) and basis.fit(@tallies[key], amount) == fit
  }
}

// Whether these changes can neither be accepted nor ruled out yet.
pub spec fn Ledger.is_in_doubt(self, changes: Changes<K>) -> Bool {
  (every key, amount in changes { @tallies.has(key) and @tallies[key].fit(amount) != :hopeless })
    and @has_fit(changes, :doubtful, :as_new)
}

// Whether there's a key that these changes might not fit.
pub spec fn Ledger.is_unsafe(self, changes: Changes<K>) -> Bool {
  any key, amount in changes { @tallies.has(key) and @tallies[key].fit(amount) != :certain }
}

// Whether an amount would take a key out of its limits, from its confirmed count.
pub spec fn Ledger.would_overrun(self, key: K, amount: Amount) -> Bool {
  opaque

  found = @tallies.get(key) else return false
  not found.limits.min <= found.count + amount <= found.limits.max
}

// A proposal fits as badly as its worst key does.
internal fn Ledger.fit(self, changes: Changes<K>, basis: Basis) -> Fit {
  proved require @has_keys_of(changes)
  claim (result == :hopeless) == @has_fit(changes, :hopeless, basis)
  claim (result == :doubtful)
    == (@has_fit(changes, :doubtful, basis) and not @has_fit(changes, :hopeless, basis))
  claim (result == :certain)
    == every key, amount in changes { basis.fit(@tallies[key], amount) == :certain }

  var worst = Fit.certain
  for key, amount in changes {
    match basis.fit(@tallies[key], amount) {
      :certain => {}
      :doubtful => worst = :doubtful
      :hopeless => return :hopeless
    }
  }

  worst
}

internal fn Ledger.hopeless_keys(self, changes: Changes<K>, basis: Basis) -> List<K> {
  proved require @has_keys_of(changes)
  claim every key: K {
    result.has(key) == (changes.has(key) and basis.fit(@tallies[key], changes[key]) == :hopeless)
  }

  changes.filter_map((key, amount) => if basis.fit(@tallies[key], amount) == :hopeless {
    key
  } else {
    none
  })
}

// Returns the open proposals that change a key on which these changes are in doubt, oldest first.
internal fn Ledger.deciders(self, changes: Changes<K>, basis: Basis) -> List<ProposalId> {
  proved require @has_keys_of(changes)
  claim every id: ProposalId { result.has(id) == @is_decider(id, changes, basis) }
  claim if @has_fit(changes, :doubtful, basis) { not result.is_empty() }
  claim ids.is_oldest_first(result)

  var deciders = List<ProposalId>()
  for key, amount in changes {
    invariant every id: ProposalId {
      deciders.has(id)
        == (basis != :in_place_of(id) and any each, change in changes {
          not _rest.has(each)
            and basis.fit(@tallies[each], change) == :doubtful
            and @amount(id, each) != 0
        })
    }

    invariant every each, change in changes {
      if not _rest.has(each) and basis.fit(@tallies[each], change) == :doubtful {
        not deciders.is_empty()
      }
    }

    found = @tallies[key]
    prove every id: ProposalId { (found.holds.get(id) else 0) == @amount(id, key) }
    if basis.fit(found, amount) == :doubtful { deciders.append(basis.holders(found)) }
  }

  prove if not deciders.is_empty() { deciders.has(deciders[0]) }
  ids.oldest_first(deciders)
}

pub spec fn Ledger.is_decider(self, id: ProposalId, changes: Changes<K>, basis: Basis) -> Bool {
  basis != :in_place_of(id) and any key, amount in changes {
    @tallies.has(key) and basis.fit(@tallies[key], amount) == :doubtful and @amount(id, key) != 0
  }
}

// Whether some held amounts change a key on which the waiting changes are in doubt.
pub spec fn Ledger.depends_on(self, waiting: Changes<K>, held: Changes<K>) -> Bool {
  any key, amount in waiting {
    @tallies.has(key) and @tallies[key].fit(amount) == :doubtful and (held.get(key) else 0) != 0
  }
}

// What an open proposal would add to a key.
pub spec fn Ledger.amount(self, id: ProposalId, key: K) -> Amount {
  changes = @open.get(id) else return 0
  changes.get(key) else 0
}

internal fn Ledger.accept(edit self, id: ProposalId, take changes: Changes<K>) {
  proved require not @open.has(id)
  proved require every key, amount in changes {
    @tallies.has(key) and @tallies[key].fit(amount) == :certain
  }

  claim identical(@open.get(id), some(old changes)) and @has_other_proposals_of(old self, id)
  claim @has_only_accepted_since(old self)
  claim every key, before in old @tallies {
    if (old changes).get(key) is some(amount) {
      @tallies[key].is_after_hold(before, id, amount)
    } else {
      identical(@tallies[key], before)
    }
  }

  for key, amount in changes {
    invariant every each: K { @tallies.has(each) == (old @tallies).has(each) }
    invariant every each, before in old @tallies {
      if changes.has(each) and not _rest.has(each) {
        @tallies[each].is_after_hold(before, id, changes[each])
      } else {
        identical(@tallies[each], before)
      }
    }

    @tallies[key].hold(id, amount)
  }

  @open[id] = changes
}

// Closes an open proposal.
internal fn Ledger.settle(edit self, id: ProposalId, outcome: Outcome) {
  proved require @open.has(id)
  claim not @open.has(id) and @has_other_proposals_of(old self, id)
  claim @has_same_keys(old self)
  claim every key, before in old @tallies {
    if (old @open)[id].has(key) {
      @tallies[key].is_after_settling(before, id, outcome)
    } else {
      identical(@tallies[key], before)
    }
  }

  claim every waiting: Changes<K> {
    if (old self).is_in_doubt(waiting) and not (old self).is_decider(id, waiting, :as_new) {
      @is_in_doubt(waiting)
    }
  }

  changes = @open.swap_remove(id) else never
  trim(edit @open, edit @most_open)
  for key, _ in changes {
    invariant every each: K { @tallies.has(each) == (old @tallies).has(each) }
    invariant every each, before in old @tallies {
      if changes.has(each) and not _rest.has(each) {
        @tallies[each].is_after_settling(before, id, outcome)
      } else {
        identical(@tallies[each], before)
      }
    }

    @tallies[key].settle(id, outcome)
  }
}

// Makes these changes all that an open proposal holds.
internal fn Ledger.revise(edit self, id: ProposalId, take changes: Changes<K>) {
  proved require @open.has(id)
  proved require every key, amount in changes {
    @tallies.has(key) and Basis.in_place_of(id).fit(@tallies[key], amount) == :certain
  }

  claim identical(@open.get(id), some(old changes)) and @has_other_proposals_of(old self, id)
  claim @has_same_counts(old self)
  claim every key, before in old @tallies {
    (old @open)[id].has(key) or (old changes).has(key) or identical(@tallies[key], before)
  }

  claim every waiting: Changes<K> {
    if (old self).is_in_doubt(waiting) and not (old self).is_decider(id, waiting, :as_new) {
      @is_in_doubt(waiting)
    }
  }

  @settle(id, :canceled)
  spec released = self
  @accept(id, changes)
  prove every waiting: Changes<K> {
    if released.is_in_doubt(waiting) { @is_in_doubt(waiting) }
  } by {
    doubt_survives_accepting(released, self, waiting)
  }
}

// Applies some of what an open proposal holds, and leaves the rest held. It only visits the part's
// keys, however many the proposal has.
internal fn Ledger.confirm_part(edit self, id: ProposalId, part: Changes<K>) {
  proved require @open.has(id)
  proved require every key, amount in part {
    @tallies.has(key) and @tallies[key].is_held(id, amount)
  }

  claim @open.has(id) and @has_other_proposals_of(old self, id)
  claim every key: K {
    @amount(id, key) == (old self).amount(id, key) - (part.get(key) else 0)
  }

  claim @has_same_keys(old self)
  claim every key, before in old @tallies {
    if (part.get(key) else 0) != 0 {
      @tallies[key].is_after_part(before, id, part[key])
    } else {
      identical(@tallies[key], before)
    }
  }

  claim every waiting: Changes<K> {
    if (old self).is_in_doubt(waiting) and not (old self).depends_on(waiting, part) {
      @is_in_doubt(waiting)
    }
  }

  var left = @open.swap_remove(id) else never
  spec whole = left
  prove every key, amount in part {
    amount == 0 or (whole.has(key) and @tallies[key].holds.has(id))
  }

  for key, amount in part {
    invariant every each: K { @tallies.has(each) == (old @tallies).has(each) }
    invariant every each: K {
      left.has(each) == whole.has(each)
        and (left.get(each) else 0)
          == (whole.get(each) else 0) - if _rest.has(each) { 0 } else { part.get(each) else 0 }
    }

    invariant every each, before in old @tallies {
      if (part.get(each) else 0) != 0 and not _rest.has(each) {
        @tallies[each].is_after_part(before, id, part[each])
      } else {
        identical(@tallies[each], before)
      }
    }

    // A part may list a key that the proposal doesn't name, with a total of 0.
    if amount == 0 { continue }
    @tallies[key].confirm_part(id, amount)
    left[key] -= amount
  }

  prove every key, held in left { @tallies.has(key) and @tallies[key].holds.get(id) == held }
  @open[id] = left
}

pub spec fn Ledger.has_same_keys(self, before: Ledger<K>) -> Bool {
  every key: K { @tallies.has(key) == before.tallies.has(key) }
}

// Whether every key has kept its count and its limits.
pub spec fn Ledger.has_same_counts(self, before: Ledger<K>) -> Bool {
  @has_same_keys(before) and every key, earlier in before.tallies {
    @tallies[key].count == earlier.count and @tallies[key].limits == earlier.limits
  }
}

pub spec fn Ledger.has_other_proposals_of(self, before: Ledger<K>, id: ProposalId) -> Bool {
  every other: ProposalId {
    other == id or identical(@open.get(other), before.open.get(other))
  }
}

// Whether every key has kept its count and its limits, and every open proposal is still open.
pub spec fn Ledger.has_only_accepted_since(self, before: Ledger<K>) -> Bool {
  @has_same_keys(before)
    and (every key, earlier in before.tallies { @tallies[key].is_widening_of(earlier) })
    and every id, changes in before.open { identical(@open.get(id), some(changes)) }
}

// Whether every key's range has widened by its amount in these changes, and by nothing else.
pub spec fn Ledger.has_set_aside(self, before: Ledger<K>, changes: Changes<K>) -> Bool {
  @has_same_keys(before) and every key, earlier in before.tallies {
    amount = changes.get(key) else 0
    @tallies[key].limits == earlier.limits
      and @tallies[key].lowest == earlier.lowest + min(amount, 0)
      and @tallies[key].highest == earlier.highest + max(amount, 0)
  }
}
