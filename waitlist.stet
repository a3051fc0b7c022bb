// The proposals that are undecided. Each waits for one of the keys that it's in doubt on, called
// its blocker, and isn't judged again until that key is sure to have room for it, or some key
// can't. It also remembers which keys are left to check, so that a change to one key doesn't pay
// for the others.

import ./ids { ProposalId }
import ./ledger { Changes, Ledger }
import ./line { Ask, Line, Role }
import ./peak { Peak, trim }
import ./tally { Amount, Fit }

type Watch<K: Key + Copy + Owned> { blocker: K, amount: Amount, unchecked: List<K> }

pub type Waitlist<K: Key + Copy + Owned> {
  pub readonly proposals: Map<ProposalId, Changes<K>>,
  watches: Map<ProposalId, Watch<K>>,
  lines: Map<K, Line>,
  most_proposals: Peak,
  most_lines: Peak,
}
  // A proposal is in line for each of its keys, with its amount, and nowhere else.
  claim every key: K {
    every id: ProposalId {
      ask_in(@lines, key, id)?.amount == @proposals.get(id)?.get(key)
    }
  }
  claim every _, line in @lines { not line.asks.is_empty() }

spec fn ask_in<K: Key + Copy + Owned>(lines: Map<K, Line>, key: K, id: ProposalId) -> Ask? {
  if lines.has(key) and lines[key].asks.has(id) { lines[key].asks[id] } else { none }
}

internal fn Waitlist.new() -> Waitlist<K> {
  claim result.proposals.is_empty()

  Waitlist {
    proposals: Map(),
    watches: Map(),
    lines: Map(),
    most_proposals: Peak.new(),
    most_lines: Peak.new(),
  }
}

// The line is ordered by id, so a revised proposal that's added again keeps its place.
internal fn Waitlist.add(edit self, id: ProposalId, take changes: Changes<K>, ledger: Ledger<K>) {
  proved require not @proposals.has(id) and ledger.is_in_doubt(changes)
  claim identical(@proposals.get(id), some(old changes)) and @has_other_proposals_of(old self, id)

  var unchecked = ledger.doubtful_keys(changes)
  blocker = unchecked.pop() else never
  for key, amount in changes {
    role: Role = if key == blocker {
      :blocking
    } else if ledger.tallies[key].fit(amount) == :certain {
      :cleared
    } else {
      :unchecked
    }

    @lines.get_or_insert(key, Line.new()).put(id, Ask { role, amount })
  }

  @watches[id] = Watch { amount: changes[blocker], blocker, unchecked }
  @proposals[id] = changes
}

// Takes a proposal off the list, and returns its changes.
internal fn Waitlist.remove(edit self, id: ProposalId) -> Changes<K> {
  proved require @proposals.has(id)
  claim identical(result, (old @proposals)[id])
  claim not @proposals.has(id) and @has_other_proposals_of(old self, id)

  changes = @proposals.swap_remove(id) else never
  @watches.swap_remove(id)
  if trim(edit @proposals, edit @most_proposals) { @watches.shrink_to_fit() }
  for key, _ in changes {
    edit line = @lines[key]
    line.remove(id)
    if line.asks.is_empty() {
      @lines.swap_remove(key)
      trim(edit @lines, edit @most_lines)
    }
  }

  changes
}

// Returns those of these keys that some waiting proposal names.
internal fn Waitlist.contested(self, changes: Changes<K>) -> List<K> {
  changes.filter_map((key, _) => if @lines.has(key) { key } else { none })
}

// This has to follow any change that may take away some of these keys' sure room.
internal fn Waitlist.uncheck(edit self, keys: [K], ledger: Ledger<K>) {
  proved require every key in keys { ledger.tallies.has(key) }
  claim identical(@proposals, old @proposals)

  for key in keys {
    line = @lines.get(key) else continue
    for id in line.outside(:cleared, ledger.tallies[key].sure_room()) { @uncheck_one(id, key) }
  }
}

fn Waitlist.uncheck_one(edit self, id: ProposalId, key: K) {
  @lines[key].put(id, Ask { role: :unchecked, amount: @proposals[id][key] })
  @watches[id].unchecked.push(key)
}

// Returns the proposals that may be decided now that these keys have changed, oldest first.
internal fn Waitlist.candidates(self, changed: [K], ledger: Ledger<K>) -> List<ProposalId> {
  proved require every key in changed { ledger.tallies.has(key) }
  claim ids.is_oldest_first(result)

  var found = List<ProposalId>()
  for key in changed {
    line = @lines.get(key) else continue
    tally = ledger.tallies[key]
    found.append(line.inside(:blocking, tally.sure_room()))
    found.append(line.outside(:blocking, tally.possible_room()))
    found.append(line.outside(:unchecked, tally.possible_room()))
  }

  ids.oldest_first(found)
}

// Gives the answer that `Ledger.fit` would, without going through all of the proposal's keys. If
// that's doubtful, the proposal is left waiting for a key that's in doubt.
internal fn Waitlist.judge(edit self, id: ProposalId, changed: [K], ledger: Ledger<K>) -> Fit {
  proved require @proposals.has(id)
  claim identical(@proposals, old @proposals)

  // Apart from the blocker, a hopeless key would be in both of these lists.
  watch = @watches[id]
  suspects = if watch.unchecked.size < changed.size { watch.unchecked[..] } else { changed }
  if not suspects.is_empty() and ledger.is_hopeless_on(suspects, @proposals[id]) {
    return :hopeless
  }

  var fit = ledger.tallies[watch.blocker].fit(watch.amount)
  for _ in 0..watch.unchecked.size {
    if fit != :certain { break }
    fit = @clear_blocker(id, ledger)
  }

  fit
}

// Has a proposal wait for its next unchecked key instead, and returns how it fits that one.
fn Waitlist.clear_blocker(edit self, id: ProposalId, ledger: Ledger<K>) -> Fit {
  edit watch = @watches[id]
  @lines[watch.blocker].put(id, Ask { role: :cleared, amount: watch.amount })
  watch.blocker = watch.unchecked.pop() else never
  watch.amount = @proposals[id][watch.blocker]
  @lines[watch.blocker].put(id, Ask { role: :blocking, amount: watch.amount })
  ledger.tallies[watch.blocker].fit(watch.amount)
}

// What a waiting proposal would add to a key.
pub spec fn Waitlist.amount(self, id: ProposalId, key: K) -> Amount {
  changes = @proposals.get(id) else return 0
  changes.get(key) else 0
}

// Whether a proposal's amount for every key is between 0 and the other's.
pub spec fn Waitlist.asks_no_more(self, id: ProposalId, other: ProposalId) -> Bool {
  every key: K {
    min(@amount(other, key), 0) <= @amount(id, key) <= max(@amount(other, key), 0)
  }
}

pub spec fn Waitlist.has_other_proposals_of(self, before: Waitlist<K>, id: ProposalId) -> Bool {
  every other: ProposalId {
    other == id or identical(@proposals.get(other), before.proposals.get(other))
  }
}
