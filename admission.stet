// Reconsiders the waiting proposals after an open one has been settled.

import ./ids { ProposalId }
import ./ledger { Changes, Ledger }
import ./waitlist { Waitlist }

must not panic

pub type Decision<K: Key + Copy + Owned> =
  // The proposal is now open, and can be confirmed at any time.
  | admitted(ProposalId)
  // The proposal has been dropped, since it has become impossible for these keys.
  | refused(ProposalId, List<K>)

pub fn Decision.id(self) -> ProposalId {
  match self {
    :admitted(id) | :refused(id, _) => id
  }
}

// One pass is enough. Admitting a proposal only widens the ranges of its keys, and a wider range
// can't make an undecided proposal either safe or impossible.
pub fn reconsider<K: Key + Copy + Owned>(
  edit ledger: Ledger<K>,
  edit waitlist: Waitlist<K>,
  settled: Changes<K>,
) -> List<Decision<K>> {
  proved require every id, changes in waitlist.proposals {
    not ledger.open.has(id)
      and ledger.has_keys_of(changes)
      and (ledger.is_in_doubt(changes) or any key, _ in settled { changes.has(key) })
  }

  claim ledger.has_only_accepted_since(old ledger)
  claim every id, changes in waitlist.proposals {
    not ledger.open.has(id) and ledger.is_in_doubt(changes)
  }

  claim every id, changes in old waitlist.proposals {
    if (old ledger).is_in_doubt(changes) { waitlist.proposals.has(id) }
  }

  claim is_account_of(result, old ledger, old waitlist, ledger, waitlist)
  claim is_in_arrival_order(result)

  var decisions = List<Decision<K>>()
  candidates = waitlist.sharing_a_key(settled)
  for at, id in candidates {
    invariant ledger.has_only_accepted_since(old ledger)
    invariant every i in at..candidates.size { waitlist.proposals.has(candidates[i]) }
    invariant every each, changes in waitlist.proposals {
      not ledger.open.has(each)
        and ledger.has_keys_of(changes)
        and (ledger.is_in_doubt(changes) or candidates[at..].has(each))
    }

    invariant every each, changes in old waitlist.proposals {
      if (old ledger).is_in_doubt(changes) {
        waitlist.proposals.has(each) and ledger.is_in_doubt(changes)
      }
    }

    invariant is_account_of(decisions, old ledger, old waitlist, ledger, waitlist)
    invariant is_in_arrival_order(decisions)
    invariant every decision in decisions {
      every i in at..candidates.size { decision.id().number < candidates[i].number }
    }

    if decide(edit ledger, edit waitlist, id) is some(decision) { decisions.push(decision) }
  }

  decisions
}

// Admits or refuses a waiting proposal, or returns none if it has to go on waiting.
fn decide<K: Key + Copy + Owned>(
  edit ledger: Ledger<K>,
  edit waitlist: Waitlist<K>,
  id: ProposalId,
) -> Decision<K>? {
  proved require waitlist.proposals.has(id) and not ledger.open.has(id)
  proved require ledger.has_keys_of(waitlist.proposals[id])

  // Nobody is served ahead of an earlier proposal that could be decided.
  proved require every earlier, changes in waitlist.proposals {
    if earlier.number < id.number { ledger.is_in_doubt(changes) }
  }

  claim ledger.has_only_accepted_since(old ledger)
  claim ledger.has_other_proposals_of(old ledger, id)
  claim waitlist.has_other_proposals_of(old waitlist, id)
  claim every _, changes in old waitlist.proposals {
    if (old ledger).is_in_doubt(changes) { ledger.is_in_doubt(changes) }
  }

  spec changes = (old waitlist).proposals[id]
  claim match result {
    none =>
      ledger.is_in_doubt(changes) and identical(waitlist, old waitlist) and not ledger.open.has(id)
    some(:admitted(admitted)) => admitted == id
      and identical(ledger.open.get(id), some(changes))
      and not waitlist.proposals.has(id)
    some(:refused(refused, keys)) => refused == id
      and (every key: K {
        keys.has(key)
          == (changes.has(key) and (old ledger).tallies[key].fit(changes[key]) == :hopeless)
      })
      and (old ledger).has_fit(changes, :hopeless)
      and not ledger.open.has(id)
      and not waitlist.proposals.has(id)
  }

  match ledger.fit(waitlist.proposals[id]) {
    :certain => {
      ledger.accept(id, waitlist.remove(id))
      :admitted(id)
    }
    :doubtful => none
    :hopeless => :refused(id, ledger.hopeless_keys(waitlist.remove(id)))
  }
}

pub spec fn is_in_arrival_order<K: Key + Copy + Owned>(decisions: [Decision<K>]) -> Bool {
  every later in 0..decisions.size {
    every earlier in 0..later {
      decisions[earlier].id().number < decisions[later].id().number
    }
  }
}

// Whether the decisions report just what became of the proposals that were waiting.
pub spec fn is_account_of<K: Key + Copy + Owned>(
  decisions: [Decision<K>],
  ledger_before: Ledger<K>,
  before: Waitlist<K>,
  ledger: Ledger<K>,
  waitlist: Waitlist<K>,
) -> Bool {
  (every id, changes in waitlist.proposals { identical(before.proposals.get(id), some(changes)) })
    and (every id, _ in ledger.open { ledger_before.open.has(id) or decisions.has(:admitted(id)) })
    and (every id, _ in before.proposals {
      waitlist.proposals.has(id) or any decision in decisions { decision.id() == id }
    })
    and every decision in decisions {
      before.proposals.has(decision.id())
        and not waitlist.proposals.has(decision.id())
        and match decision {
          :admitted(id) => identical(ledger.open.get(id), before.proposals.get(id))
          :refused(id, _) => not ledger.open.has(id)
        }
    }
}
