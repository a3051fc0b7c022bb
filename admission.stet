// Opens proposals, whether they're new or were waiting. It also reconsiders the waiting ones after
// an open one has been settled, revised or partly confirmed, or a key's limits have changed.

part proofs/admission

import ./ids { ProposalId }
import ./ledger { Changes, Ledger }
import ./tally { Amount, Fit }
import ./waitlist { Waitlist, counts_give_the_fit }

pub type Decision<K: Key + Copy + Owned> =
  // The proposal is now open, and can be confirmed at any time.
  | admitted(ProposalId)
  // The proposal has been dropped, since it has become impossible for these keys.
  | refused(ProposalId, List<K>)

pub fn Decision.id(self) -> ProposalId {
  match self {
    :admitted(id) | :refused(id, _) => id
  }
}

// Only the proposals that fit a changed key differently need a look, and one pass is enough.
// Admitting a proposal only widens the ranges of its keys, and a wider range can't make an
// undecided proposal either safe or impossible.
internal fn reconsider<K: Key + Copy + Owned>(
  edit ledger: Ledger<K>,
  edit waitlist: Waitlist<K>,
  changed: [K],
) -> List<Decision<K>> {
  proved require waitlist.is_behind_on(changed, ledger)
  proved require every id, changes in waitlist.proposals {
    not ledger.open.has(id) and ledger.has_keys_of(changes)
  }

  claim ledger.has_only_accepted_since(old ledger) and waitlist.is_current(ledger, [])
  claim every id, changes in waitlist.proposals {
    not ledger.open.has(id) and ledger.is_in_doubt(changes)
  }

  claim every id, changes in old waitlist.proposals {
    if (old ledger).is_in_doubt(changes) { waitlist.proposals.has(id) }
  }

  claim is_account_of(result, old ledger, old waitlist, ledger, waitlist)
  claim is_in_arrival_order(result)
  claim is_judged_in_turn(result, old waitlist, ledger, waitlist)
  claim refuses_nothing_that_fits(result, old waitlist, ledger)
  claim lets_nobody_overtake(result, old waitlist)

  candidates = ids.oldest_first(waitlist.follow(changed, ledger))
  prove every id, changes in waitlist.proposals {
    candidates.has(id) or ledger.is_in_doubt(changes)
  } by {
    counts_give_the_fit(waitlist, id, ledger)
  }

  var decisions = List<Decision<K>>()
  prove every id, _ in waitlist.proposals {
    ledger.is_in_doubt(waitlist.proposals[id]) == was_in_doubt(id, decisions, old waitlist, ledger)
  } by {
    turn_is_now(id, decisions, old waitlist, ledger)
  }

  for at, id in candidates {
    invariant ledger.has_only_accepted_since(old ledger)
    invariant every i in at..candidates.size { waitlist.proposals.has(candidates[i]) }
    invariant waitlist.is_current(ledger, [])
    invariant every each, changes in waitlist.proposals {
      not ledger.open.has(each)
        and ledger.has_keys_of(changes)
        and (ledger.is_in_doubt(changes) or candidates[at..].has(each))
    }

    invariant every each, changes in old waitlist.proposals {
      if (old ledger).is_in_doubt(changes) {
        waitlist.proposals.has(each) and ledger.is_in_doubt(changes)
      }
    }

    invariant is_account_of(decisions, old ledger, old waitlist, ledger, waitlist)
    invariant is_in_arrival_order(decisions)
    invariant every decision in decisions {
      every i in at..candidates.size { decision.id().number < candidates[i].number }
    }

    invariant every decision in decisions { is_deserved(decision, decisions, old waitlist, ledger) }
    invariant every each, _ in waitlist.proposals {
      candidates[at..].has(each) or was_in_doubt(each, decisions, old waitlist, ledger)
    }

    invariant refuses_nothing_that_fits(decisions, old waitlist, old ledger)
    invariant lets_nobody_overtake(decisions, old waitlist)
    invariant every each, changes in old waitlist.proposals {
      candidates[at..].has(each) or decisions.has(:admitted(each)) or ledger.is_unsafe(changes)
    }

    spec ledger_before = ledger
    prove every each: ProposalId {
      candidates[at..].has(each) == (each == id or candidates[at + 1..].has(each))
    }

    prove identical(waitlist.proposals.get(id), (old waitlist).proposals.get(id))
    proof turn_is_now(id, decisions, old waitlist, ledger)
    prove every earlier, _ in old waitlist.proposals {
      if earlier.number < id.number and (old waitlist).asks_no_more(earlier, id) {
        decisions.has(:admitted(earlier)) or ledger.is_unsafe((old waitlist).proposals[id])
      }
    } by {
      more_is_unsafe_too(earlier, id, old waitlist, ledger)
    }

    if decide(edit ledger, edit waitlist, id) is some(decision) {
      prove if decision is :refused(_, keys) {
        every key: K {
          if keys.has(key) {
            (old ledger).would_overrun(key, (old waitlist).amount(id, key))
          }
        }
      }

      proof turns_stand(decision, decisions, old waitlist, ledger_before, ledger)
      proof unsafe_survives_accepting(ledger_before, ledger)
      decisions.push(decision)
    }
  }

  prove every key: K {
    every amount: Amount {
      ledger.would_overrun(key, amount) == (old ledger).would_overrun(key, amount)
    }
  }

  decisions
}

// Admits or refuses a waiting proposal, or returns none if it has to go on waiting.
fn decide<K: Key + Copy + Owned>(
  edit ledger: Ledger<K>,
  edit waitlist: Waitlist<K>,
  id: ProposalId,
) -> Decision<K>? {
  proved require waitlist.proposals.has(id) and not ledger.open.has(id)
  proved require ledger.has_keys_of(waitlist.proposals[id])
  proved require waitlist.is_current(ledger, [])

  // Nobody is served ahead of an earlier proposal that could be decided.
  proved require every earlier, changes in waitlist.proposals {
    if earlier.number < id.number { ledger.is_in_doubt(changes) }
  }

  claim ledger.has_only_accepted_since(old ledger)
  claim ledger.has_other_proposals_of(old ledger, id)
  claim waitlist.has_other_proposals_of(old waitlist, id)
  claim every _, changes in old waitlist.proposals {
    if (old ledger).is_in_doubt(changes) { ledger.is_in_doubt(changes) }
  }

  claim waitlist.is_current(ledger, [])

  spec changes = (old waitlist).proposals[id]
  claim if result is some(:admitted(_)) {
    ledger.has_set_aside(old ledger, changes)
  } else {
    identical(ledger, old ledger)
  }

  claim match result {
    none =>
      ledger.is_in_doubt(changes) and identical(waitlist, old waitlist) and not ledger.open.has(id)
    some(:admitted(admitted)) => admitted == id
      and (every key, amount in changes { (old ledger).tallies[key].fit(amount) == :certain })
      and identical(ledger.open.get(id), some(changes))
      and not waitlist.proposals.has(id)
    some(:refused(refused, keys)) => refused == id
      and (every key: K {
        keys.has(key)
          == (changes.has(key) and (old ledger).tallies[key].fit(changes[key]) == :hopeless)
      })
      and (old ledger).has_fit(changes, :hopeless, :as_new)
      and not ledger.open.has(id)
      and not waitlist.proposals.has(id)
  }

  proof counts_give_the_fit(waitlist, id, ledger)
  match waitlist.fit(id) {
    :certain => {
      admitted = waitlist.remove(id)
      accept(edit ledger, edit waitlist, id, admitted)
      :admitted(id)
    }
    :doubtful => none
    :hopeless => :refused(id, ledger.hopeless_keys(waitlist.remove(id), :as_new))
  }
}

// Opens a proposal that's safe, whether it's new, admitted, or revised as it waits. That may put
// waiting ones in doubt on more keys, so the waitlist has to follow.
internal fn accept<K: Key + Copy + Owned>(
  edit ledger: Ledger<K>,
  edit waitlist: Waitlist<K>,
  id: ProposalId,
  take changes: Changes<K>,
) {
  proved require not ledger.open.has(id) and waitlist.is_current(ledger, [])
  proved require every key, amount in changes {
    ledger.tallies.has(key) and ledger.tallies[key].fit(amount) == :certain
  }

  claim identical(ledger.open.get(id), some(old changes))
    and ledger.has_other_proposals_of(old ledger, id)
  claim ledger.has_only_accepted_since(old ledger) and ledger.has_set_aside(old ledger, old changes)
  claim every waiting: Changes<K> {
    if (old ledger).is_in_doubt(waiting) { ledger.is_in_doubt(waiting) }
  }

  claim identical(waitlist.proposals, old waitlist.proposals) and waitlist.is_current(ledger, [])

  taken = waitlist.contested(changes)
  ledger.accept(id, changes)
  waitlist.follow(taken, ledger)
}

pub spec fn is_in_arrival_order<K: Key + Copy + Owned>(decisions: [Decision<K>]) -> Bool {
  every later in 0..decisions.size {
    every earlier in 0..later {
      decisions[earlier].id().number < decisions[later].id().number
    }
  }
}

// Whether the decisions report just what became of the proposals that were waiting.
pub spec fn is_account_of<K: Key + Copy + Owned>(
  decisions: [Decision<K>],
  ledger_before: Ledger<K>,
  before: Waitlist<K>,
  ledger: Ledger<K>,
  waitlist: Waitlist<K>,
) -> Bool {
  (every id, changes in waitlist.proposals { identical(before.proposals.get(id), some(changes)) })
    and (every id, _ in ledger.open { ledger_before.open.has(id) or decisions.has(:admitted(id)) })
    and (every id, _ in before.proposals {
      waitlist.proposals.has(id) or any decision in decisions { decision.id() == id }
    })
    and every decision in decisions {
      before.proposals.has(decision.id())
        and not waitlist.proposals.has(decision.id())
        and match decision {
          :admitted(id) => identical(ledger.open.get(id), before.proposals.get(id))
          :refused(id, _) => not ledger.open.has(id)
        }
    }
}

// Whether each key that a refusal names would leave its limits, from the count as it stands.
pub spec fn refuses_nothing_that_fits<K: Key + Copy + Owned>(
  decisions: [Decision<K>],
  before: Waitlist<K>,
  ledger: Ledger<K>,
) -> Bool {
  every decision in decisions {
    if decision is :refused(id, keys) {
      not keys.is_empty() and every key: K {
        if keys.has(key) { ledger.would_overrun(key, before.amount(id, key)) }
      }
    }
  }
}

// Whether each admitted proposal had every earlier one that asks for no more admitted too.
pub spec fn lets_nobody_overtake<K: Key + Copy + Owned>(
  decisions: [Decision<K>],
  before: Waitlist<K>,
) -> Bool {
  every later: ProposalId {
    every earlier, _ in before.proposals {
      if earlier.number < later.number
          and before.asks_no_more(earlier, later)
          and decisions.has(:admitted(later)) {
        decisions.has(:admitted(earlier))
      }
    }
  }
}

// Whether each proposal that was waiting got the answer that a new one would have got in its turn.
pub spec fn is_judged_in_turn<K: Key + Copy + Owned>(
  decisions: [Decision<K>],
  before: Waitlist<K>,
  ledger: Ledger<K>,
  waitlist: Waitlist<K>,
) -> Bool {
  (every decision in decisions { is_deserved(decision, decisions, before, ledger) })
    and every id, _ in waitlist.proposals { was_in_doubt(id, decisions, before, ledger) }
}

// Whether an admitted proposal was safe in its turn, or a refusal names just the keys that were out
// of reach then, of which there's at least one.
spec fn is_deserved<K: Key + Copy + Owned>(
  decision: Decision<K>,
  decisions: [Decision<K>],
  before: Waitlist<K>,
  ledger: Ledger<K>,
) -> Bool {
  changes = before.proposals.get(decision.id()) else return false
  match decision {
    :admitted(id) => every key, _ in changes {
      fit_in_turn(id, key, decisions, before, ledger) == :certain
    }
    :refused(id, keys) => not keys.is_empty() and every key: K {
      keys.has(key)
        == (changes.has(key) and fit_in_turn(id, key, decisions, before, ledger) == :hopeless)
    }
  }
}

// Whether a proposal could be neither admitted nor refused in its turn.
spec fn was_in_doubt<K: Key + Copy + Owned>(
  id: ProposalId,
  decisions: [Decision<K>],
  before: Waitlist<K>,
  ledger: Ledger<K>,
) -> Bool {
  opaque

  changes = before.proposals.get(id) else return false
  (every key, _ in changes { fit_in_turn(id, key, decisions, before, ledger) != :hopeless })
    and any key, _ in changes { fit_in_turn(id, key, decisions, before, ledger) == :doubtful }
}

// How a waiting proposal's amount fitted a key in its turn, when only earlier ones had been
// decided. The key's range then was the one that it has now, less what has been admitted since.
spec fn fit_in_turn<K: Key + Copy + Owned>(
  id: ProposalId,
  key: K,
  decisions: [Decision<K>],
  before: Waitlist<K>,
  ledger: Ledger<K>,
) -> Fit {
  opaque

  now = ledger.tallies.get(key) else return :hopeless
  lowest = now.lowest - decisions.sum(each => min(admitted_since(id, each, key, before), 0))
  highest = now.highest - decisions.sum(each => max(admitted_since(id, each, key, before), 0))
  amount = before.amount(id, key)
  if highest + amount < now.limits.min or now.limits.max < lowest + amount { return :hopeless }
  if now.limits.min <= lowest + amount and highest + amount <= now.limits.max { return :certain }
  :doubtful
}

// What a decision sets aside in a key, if it admits this proposal or a later one.
spec fn admitted_since<K: Key + Copy + Owned>(
  turn: ProposalId,
  decision: Decision<K>,
  key: K,
  before: Waitlist<K>,
) -> Int {
  if decision is :admitted(id) and turn.number <= id.number { before.amount(id, key) } else { 0 }
}
