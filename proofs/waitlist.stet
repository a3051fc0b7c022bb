// Lemmas for the proof that a waiting proposal's counts say how it fits.
part of waitlist

internal proof fn counts_give_the_fit<K: Key + Copy + Owned>(
  waitlist: Waitlist<K>,
  id: ProposalId,
  ledger: Ledger<K>,
) {
  require waitlist.proposals.has(id) and waitlist.is_current(ledger, [])

  spec changes = waitlist.proposals[id]
  claim (waitlist.fit(id) == :hopeless) == ledger.has_fit(changes, :hopeless, :as_new)
  claim (waitlist.fit(id) == :doubtful) == ledger.is_in_doubt(changes)
  claim (waitlist.fit(id) == :certain) == every key, amount in changes {
    ledger.tallies.has(key) and ledger.tallies[key].fit(amount) == :certain
  }

  prove every key, amount in changes { ask_in(waitlist.lines, key, id) == amount }
  prove every key, amount in changes {
    waitlist.lines.has(key)
      and ledger.tallies.has(key)
      and waitlist.lines[key].room.certain.has(amount)
        == (ledger.tallies[key].fit(amount) == :certain)
      and waitlist.lines[key].room.not_hopeless.has(amount)
        == (ledger.tallies[key].fit(amount) != :hopeless)
  }

  counts_are_of_keys(changes, waitlist.lines)
}

internal proof fn only_changed_keys_fall_behind<K: Key + Copy + Owned>(
  waitlist: Waitlist<K>,
  before: Ledger<K>,
  after: Ledger<K>,
  changed: [K],
) {
  require waitlist.is_current(before, []) and after.has_same_keys(before)
  require every _, changes in waitlist.proposals { before.is_in_doubt(changes) }
  require every key, tally in before.tallies {
    changed.has(key) or not waitlist.is_contested(key) or identical(after.tallies[key], tally)
  }

  claim waitlist.is_behind_on(changed, after)

  prove every id, _ in waitlist.proposals { waitlist.fit(id) == :doubtful } by {
    counts_give_the_fit(waitlist, id, before)
  }
}

proof fn counts_are_of_keys<K: Key + Copy + Owned>(changes: Changes<K>, lines: Map<K, Line>) {
  claim (not_certain_count(changes, lines) > 0)
    == any key, amount in changes { lines.has(key) and not lines[key].room.certain.has(amount) }
  claim (hopeless_count(changes, lines) > 0) == any key, amount in changes {
    lines.has(key) and not lines[key].room.not_hopeless.has(amount)
  }
}

// When a proposal joins or leaves the lines, the others' counts don't change.
proof fn others_keep_their_counts<K: Key + Copy + Owned>(
  others: Map<ProposalId, Changes<K>>,
  before: Map<K, Line>,
  lines: Map<K, Line>,
) {
  require every key: K {
    every id, changes in others {
      ask_in(before, key, id) == changes.get(key) and ask_in(lines, key, id) == changes.get(key)
    }
  }

  require every key, line in lines { not before.has(key) or line.room == before[key].room }
  claim every _, changes in others {
    not_certain_count(changes, lines) == not_certain_count(changes, before)
      and hopeless_count(changes, lines) == hopeless_count(changes, before)
  }

  prove every id, changes in others {
    not_certain_count(changes, lines) == not_certain_count(changes, before)
      and hopeless_count(changes, lines) == hopeless_count(changes, before)
  } by {
    prove every key, amount in changes {
      ask_in(before, key, id) == amount and ask_in(lines, key, id) == amount
    }

    counts_stand(changes, before, lines)
  }
}

proof fn counts_stand<K: Key + Copy + Owned>(
  changes: Changes<K>,
  before: Map<K, Line>,
  lines: Map<K, Line>,
) {
  require every key, _ in changes {
    before.has(key) and lines.has(key) and lines[key].room == before[key].room
  }

  claim not_certain_count(changes, lines) == not_certain_count(changes, before)
  claim hopeless_count(changes, lines) == hopeless_count(changes, before)
}

proof fn counts_follow_one_key<K: Key + Copy + Owned>(
  changes: Changes<K>,
  before: Map<K, Line>,
  lines: Map<K, Line>,
  key: K,
) {
  require before.has(key) and lines.has(key)
  require every each: K {
    each == key or lines.get(each)?.room == before.get(each)?.room
  }

  spec amount = changes.get(key) else 0
  claim not_certain_count(changes, lines) - not_certain_count(changes, before)
    == step_between(before[key].room.certain, lines[key].room.certain, amount)
  claim hopeless_count(changes, lines) - hopeless_count(changes, before)
    == step_between(before[key].room.not_hopeless, lines[key].room.not_hopeless, amount)
}
