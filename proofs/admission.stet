// Lemmas for the proof that each waiting proposal is judged in its turn.
part of admission

// Until a proposal or a later one has been decided, it's judged by the ranges as they are.
proof fn turn_is_now<K: Key + Copy + Owned>(
  id: ProposalId,
  decisions: [Decision<K>],
  before: Waitlist<K>,
  ledger: Ledger<K>,
) {
  require every decision in decisions { decision.id().number < id.number }
  require before.proposals.has(id) and ledger.has_keys_of(before.proposals[id])
  claim every key, amount in before.proposals[id] {
    fit_in_turn(id, key, decisions, before, ledger) == ledger.tallies[key].fit(amount)
  }

  claim was_in_doubt(id, decisions, before, ledger) == ledger.is_in_doubt(before.proposals[id])
}

// A decision changes nothing for the turns up to its own, and leaves the later ones in doubt.
proof fn turns_stand<K: Key + Copy + Owned>(
  decision: Decision<K>,
  decisions: [Decision<K>],
  before: Waitlist<K>,
  earlier: Ledger<K>,
  ledger: Ledger<K>,
) {
  require before.proposals.has(decision.id())
  require if decision is :admitted(id) {
    ledger.has_set_aside(earlier, before.proposals[id])
  } else {
    identical(ledger, earlier)
  }

  claim every id: ProposalId {
    every key: K {
      if id.number <= decision.id().number {
        fit_in_turn(id, key, decisions + [decision], before, ledger)
          == fit_in_turn(id, key, decisions, before, earlier)
      }
    }
  }

  claim every id: ProposalId {
    every key: K {
      was = fit_in_turn(id, key, decisions, before, earlier)
      now = fit_in_turn(id, key, decisions + [decision], before, ledger)
      was == :hopeless or now == was or now == :doubtful
    }
  }

  claim every id: ProposalId {
    if was_in_doubt(id, decisions, before, earlier) {
      was_in_doubt(id, decisions + [decision], before, ledger)
    }
  }
}

proof fn more_is_unsafe_too<K: Key + Copy + Owned>(
  less: ProposalId,
  more: ProposalId,
  waitlist: Waitlist<K>,
  ledger: Ledger<K>,
) {
  require waitlist.proposals.has(less) and waitlist.proposals.has(more)
  require waitlist.asks_no_more(less, more)
  claim if ledger.is_unsafe(waitlist.proposals[less]) { ledger.is_unsafe(waitlist.proposals[more]) }
}

proof fn unsafe_survives_accepting<K: Key + Copy + Owned>(before: Ledger<K>, after: Ledger<K>) {
  require after.has_only_accepted_since(before)
  claim every changes: Changes<K> {
    if before.is_unsafe(changes) { after.is_unsafe(changes) }
  }
}
