// The terms that the claims in escrow.stet are written in. They're never compiled, and an
// importer's own claims can use the `pub` ones.
part of escrow

// What a proposal that's open or waiting has left to add to a key.
pub spec fn Bag.amount(self, id: ProposalId, key: K) -> Int {
  if @waitlist.proposals.get(id) is some(changes) {
    changes.get(key) else 0
  } else {
    @ledger.amount(id, key)
  }
}

// A key's count once these open proposals have been confirmed, and the others canceled.
pub spec fn Bag.count_after(self, key: K, confirmed: [ProposalId]) -> Int {
  (@ledger.tallies.get(key)?.count else 0) + confirmed.sum(id => @amount(id, key))
}

// Whether these proposals are all open, and none is listed twice.
pub spec fn Bag.is_mix(self, confirmed: [ProposalId]) -> Bool {
  confirmed.all_distinct(id => id) and every id in confirmed { @is_open(id) }
}

// Whether an id has been given out, and its proposal has since been settled or refused.
pub spec fn Bag.has_ended(self, id: ProposalId) -> Bool {
  id.number < @next_number and not @is_open(id) and not @is_waiting(id)
}

// Whether each key's total would fit at both its lowest and its highest count.
pub spec fn Bag.is_safe(self, amounts: [(K, Int)]) -> Bool {
  every pair in amounts {
    total = ledger.total_for(pair.0, amounts)
    @ledger.tallies.get(pair.0) is some(found)
      and found.limits.min <= found.lowest + total
      and found.highest + total <= found.limits.max
  }
}

// Whether a key's total would go under its limit even from its highest count, or over it even from
// its lowest.
pub spec fn Bag.is_out_of_reach(self, key: K, amounts: [(K, Int)]) -> Bool {
  found = @ledger.tallies.get(key) else return false
  total = ledger.total_for(key, amounts)
  found.highest + total < found.limits.min or found.limits.max < found.lowest + total
}

// How a key's total would fit the counts that the other open proposals could take it to.
spec fn Bag.revised_fit(self, id: ProposalId, key: K, amounts: [(K, Int)]) -> Fit {
  opaque

  found = @ledger.tallies.get(key) else return :certain
  total = ledger.total_for(key, amounts)
  lowest = found.lowest - min(@ledger.amount(id, key), 0) + total
  highest = found.highest - max(@ledger.amount(id, key), 0) + total
  if highest < found.limits.min or found.limits.max < lowest { return :hopeless }
  if found.limits.min <= lowest and highest <= found.limits.max { :certain } else { :doubtful }
}

pub spec fn Bag.is_safe_revision(self, id: ProposalId, amounts: [(K, Int)]) -> Bool {
  every pair in amounts {
    @ledger.tallies.has(pair.0) and @revised_fit(id, pair.0, amounts) == :certain
  }
}

// Whether a key's total is between 0 and what a proposal has left for it.
pub spec fn Bag.is_held(self, id: ProposalId, key: K, amounts: [(K, Int)]) -> Bool {
  min(@amount(id, key), 0) <= ledger.total_for(key, amounts) <= max(@amount(id, key), 0)
}

// Whether an update leaves every open proposal able to be confirmed.
spec fn Bag.can_apply(self, update: Update<K>) -> Bool {
  match update {
    :settlement(id, _) => @is_open(id)
    :part(id, part) => @is_open(id) and every key, amount in part {
      @ledger.tallies.has(key) and @ledger.tallies[key].is_held(id, amount)
    }
    :revision(id, changes) => @is_open(id) and every key, amount in changes {
      @ledger.tallies.has(key)
        and Basis.in_place_of(id).fit(@ledger.tallies[key], amount) == :certain
    }
    :new_limits(key, limits) =>
      @ledger.tallies.get(key) is some(found) and found.stays_within(limits)
  }
}

// Whether a proposal of these amounts has been given the next id, with the others left as they
// were.
spec fn Bag.has_added(self, before: Bag<K>, id: ProposalId, amounts: [(K, Int)]) -> Bool {
  id.number == before.next_number
    and @next_number == id.number + 1
    and (every key: K { @amount(id, key) == ledger.total_for(key, amounts) })
    and @ledger.has_other_proposals_of(before.ledger, id)
    and @waitlist.has_other_proposals_of(before.waitlist, id)
}

// Whether every key's range has widened by its total, with its count and its limits unchanged.
spec fn Bag.has_set_aside(self, before: Bag<K>, amounts: [(K, Int)]) -> Bool {
  @ledger.has_only_accepted_since(before.ledger) and every key, earlier in before.ledger.tallies {
    total = ledger.total_for(key, amounts)
    @ledger.tallies[key].lowest == earlier.lowest + min(total, 0)
      and @ledger.tallies[key].highest == earlier.highest + max(total, 0)
  }
}

// Whether a proposal is gone, the counts have changed by its amounts only if it was confirmed, and
// the other open proposals are as they were.
spec fn Bag.has_settled(self, before: Bag<K>, id: ProposalId, outcome: Outcome) -> Bool {
  not @is_open(id)
    and not @is_waiting(id)
    and @next_number == before.next_number
    and @ledger.has_same_keys(before.ledger)
    and (every key, earlier in before.ledger.tallies {
      change = if outcome == :confirmed { before.amount(id, key) } else { 0 }
      @ledger.tallies[key].count == earlier.count + change
        and @ledger.tallies[key].limits == earlier.limits
    })
    and @has_kept_others_open(before, id)
}

// Whether each key's total has moved from what a proposal has left to the key's count, and the
// other open proposals are as they were.
spec fn Bag.has_confirmed_part(self, before: Bag<K>, id: ProposalId, amounts: [(K, Int)]) -> Bool {
  @is_open(id)
    and @next_number == before.next_number
    and (every key: K {
      @amount(id, key) == before.amount(id, key) - ledger.total_for(key, amounts)
    })
    and @ledger.has_same_keys(before.ledger)
    and (every key, earlier in before.ledger.tallies {
      @ledger.tallies[key].count == earlier.count + ledger.total_for(key, amounts)
        and @ledger.tallies[key].limits == earlier.limits
    })
    and @has_kept_others_open(before, id)
}

// Whether a proposal has just these amounts left, and the counts and the other open proposals are
// as they were.
spec fn Bag.has_revised(self, before: Bag<K>, id: ProposalId, amounts: [(K, Int)]) -> Bool {
  (every key: K { @amount(id, key) == ledger.total_for(key, amounts) })
    and @next_number == before.next_number
    and @ledger.has_same_counts(before.ledger)
    and @has_kept_others_open(before, id)
}

// Whether a key has these limits, and the counts, the other keys' limits and the proposals that
// were open are as they were.
spec fn Bag.has_new_limits(self, before: Bag<K>, key: K, limits: Limits) -> Bool {
  @limits(key) == limits
    and @next_number == before.next_number
    and @ledger.has_same_keys(before.ledger)
    and (every each, earlier in before.ledger.tallies {
      @ledger.tallies[each].count == earlier.count
        and (each == key or @ledger.tallies[each].limits == earlier.limits)
    })
    and every id, changes in before.ledger.open { identical(@ledger.open.get(id), some(changes)) }
}

spec fn Bag.has_kept_others_open(self, before: Bag<K>, id: ProposalId) -> Bool {
  every other, changes in before.ledger.open {
    other == id or identical(@ledger.open.get(other), some(changes))
  }
}

// Whether the decisions report what became of the other waiting proposals when this one changed.
spec fn Bag.has_reported(self, before: Bag<K>, id: ProposalId, decisions: [Decision<K>]) -> Bool {
  if before.is_waiting(id) {
    return decisions.is_empty()
      and @ledger.has_other_proposals_of(before.ledger, id)
      and (@is_open(id) or identical(@ledger, before.ledger))
      and @waitlist.has_other_proposals_of(before.waitlist, id)
  }

  @has_reconsidered(before, decisions)
}

// Whether the decisions report, in arrival order, just the proposals that stopped waiting, and each
// waiting proposal was judged in its turn as a new one would have been.
spec fn Bag.has_reconsidered(self, before: Bag<K>, decisions: [Decision<K>]) -> Bool {
  admission.is_in_arrival_order(decisions)
    and admission.is_account_of(decisions, before.ledger, before.waitlist, @ledger, @waitlist)
    and admission.is_judged_in_turn(decisions, before.waitlist, @ledger, @waitlist)
}

// Whether nobody was turned away from stock that's there, and nobody jumped the queue. These say
// what mustn't happen without using the rule that proposals are judged by.
spec fn Bag.has_wronged_nobody(self, before: Bag<K>, decisions: [Decision<K>]) -> Bool {
  admission.refuses_nothing_that_fits(decisions, before.waitlist, @ledger)
    and admission.lets_nobody_overtake(decisions, before.waitlist)
}

// Whether every other proposal that was waiting, but not on this one, is still waiting.
spec fn Bag.has_kept_bystanders(self, before: Bag<K>, id: ProposalId) -> Bool {
  every other, changes in before.waitlist.proposals {
    other == id or before.ledger.is_decider(id, changes, :as_new) or @is_waiting(other)
  }
}
