// Reconsiders the waiting proposals after an open one has been settled.

import ./ids { ProposalId }
import ./ledger { Changes, Ledger }
import ./waitlist { Waitlist }

must only panic explicitly

pub type Decision<K: Key + Copy + Owned> =
  // The proposal is now open, and can be confirmed at any time.
  | admitted(ProposalId)
  // The proposal has been dropped, since it has become impossible for these keys.
  | refused(ProposalId, List<K>)

pub fn Decision.id(self) -> ProposalId {
  match self {
    :admitted(id) | :refused(id, _) => id
  }
}

// One pass is enough. Admitting a proposal only widens the ranges of its keys, and a wider range
// can't make an undecided proposal either safe or impossible.
pub fn reconsider<K: Key + Copy + Owned>(
  edit ledger: Ledger<K>,
  edit waitlist: Waitlist<K>,
  settled: Changes<K>,
) -> List<Decision<K>> {
  var decisions = List<Decision<K>>()
  for id in waitlist.sharing_a_key(settled) {
    if decide(edit ledger, edit waitlist, id) is some(decision) { decisions.push(decision) }
  }

  decisions
}

// Admits or refuses a waiting proposal, or returns none if it has to go on waiting.
fn decide<K: Key + Copy + Owned>(
  edit ledger: Ledger<K>,
  edit waitlist: Waitlist<K>,
  id: ProposalId,
) -> Decision<K>? {
  match ledger.fit(waitlist.proposals[id]) {
    :certain => {
      ledger.accept(id, waitlist.remove(id))
      :admitted(id)
    }
    :doubtful => none
    :hopeless => :refused(id, ledger.hopeless_keys(waitlist.remove(id)))
  }
}
