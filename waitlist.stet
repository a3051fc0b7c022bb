// The proposals that are undecided. Each waits for one of the keys that it's in doubt on, called
// its blocker, and isn't judged again until that key is sure to have room for it, or some key
// can't. It also remembers which keys are left to check, so that a change to one key doesn't pay
// for the others.

import ./ids { ProposalId }
import ./ledger { Changes, Ledger }
import ./line { Ask, Line, Role }
import ./peak { Peak, trim }
import ./tally { Amount, Fit, Tally }

type Watch<K: Key + Copy + Owned> { blocker: K, amount: Amount, unchecked: List<K> }

pub type Waitlist<K: Key + Copy + Owned> {
  pub readonly proposals: Map<ProposalId, Changes<K>>,
  watches: Map<ProposalId, Watch<K>>,
  lines: Map<K, Line>,
  most_proposals: Peak,
  most_lines: Peak,
}
  // A proposal is in line for each of its keys, with its amount, and nowhere else.
  claim every key: K {
    every id: ProposalId {
      ask_in(@lines, key, id)?.amount == @proposals.get(id)?.get(key)
    }
  }
  claim every _, line in @lines { not line.asks.is_empty() }
  // Its watch names the one key that's blocking it, and all those that are unchecked.
  claim every id: ProposalId { @watches.has(id) == @proposals.has(id) }
  claim every id, watch in @watches {
    ask_in(@lines, watch.blocker, id) == Ask { role: :blocking, amount: watch.amount }
      and every key: K {
        if watch.unchecked.has(key) { ask_in(@lines, key, id) is not none }
      }
  }
  claim every key: K {
    every id, watch in @watches {
      if ask_in(@lines, key, id) is some(ask) {
        match ask.role {
          :blocking => watch.blocker == key
          :unchecked => watch.unchecked.has(key)
          :cleared => true
        }
      }
    }
  }

spec fn ask_in<K: Key + Copy + Owned>(lines: Map<K, Line>, key: K, id: ProposalId) -> Ask? {
  if lines.has(key) and lines[key].asks.has(id) { lines[key].asks[id] } else { none }
}

internal fn Waitlist.new() -> Waitlist<K> {
  claim result.proposals.is_empty()

  Waitlist {
    proposals: Map(),
    watches: Map(),
    lines: Map(),
    most_proposals: Peak.new(),
    most_lines: Peak.new(),
  }
}

internal fn Waitlist.add(edit self, id: ProposalId, take changes: Changes<K>, ledger: Ledger<K>) {
  proved require not @proposals.has(id) and ledger.is_in_doubt(changes)
  claim identical(@proposals.get(id), some(old changes)) and @has_other_proposals_of(old self, id)
  claim if (old self).is_current(ledger, []) { @is_current(ledger, []) }

  var unchecked = ledger.doubtful_keys(changes)
  blocker = unchecked.pop() else never
  for key, amount in changes {
    invariant every _, line in @lines { not line.asks.is_empty() }
    invariant every each: K {
      every other: ProposalId {
        ask_in(@lines, each, other)
          == if other == id and changes.has(each) and not _rest.has(each) {
            some(first_ask(changes[each], each == blocker, ledger.tallies[each]))
          } else {
            ask_in(old @lines, each, other)
          }
      }
    }

    ask = first_ask(amount, key == blocker, ledger.tallies[key])
    @lines.get_or_insert(key, Line.new()).put(id, ask)
  }

  @watches[id] = Watch { amount: changes[blocker], blocker, unchecked }
  @proposals[id] = changes
}

fn first_ask(amount: Amount, is_blocker: Bool, tally: Tally) -> Ask {
  if is_blocker { return Ask { role: :blocking, amount } }
  Ask { role: if tally.fit(amount) == :certain { :cleared } else { :unchecked }, amount }
}

// Takes a proposal off the list, and returns its changes.
internal fn Waitlist.remove(edit self, id: ProposalId) -> Changes<K> {
  proved require @proposals.has(id)
  claim identical(result, (old @proposals)[id])
  claim not @proposals.has(id) and @has_other_proposals_of(old self, id)
  claim @has_other_asks_of(old self, id) and every key: K { @ask(id, key) is none }
  claim every ledger: Ledger<K> {
    if (old self).is_current(ledger, []) { @is_current(ledger, []) }
  }

  changes = @proposals.swap_remove(id) else never
  @watches.swap_remove(id)
  if trim(edit @proposals, edit @most_proposals) { @watches.shrink_to_fit() }
  for key, _ in changes {
    invariant every _, line in @lines { not line.asks.is_empty() }
    invariant every each: K {
      every other: ProposalId {
        ask_in(@lines, each, other)
          == if other == id and not _rest.has(each) {
            none
          } else {
            ask_in(old @lines, each, other)
          }
      }
    }

    edit line = @lines[key]
    line.remove(id)
    if line.asks.is_empty() {
      @lines.swap_remove(key)
      trim(edit @lines, edit @most_lines)
    }
  }

  changes
}

// Turns go by id, so the proposal keeps its place.
internal fn Waitlist.revise(
  edit self,
  id: ProposalId,
  take changes: Changes<K>,
  ledger: Ledger<K>,
) {
  proved require @proposals.has(id) and ledger.is_in_doubt(changes)
  claim identical(@proposals.get(id), some(old changes)) and @has_other_proposals_of(old self, id)
  claim if (old self).is_current(ledger, []) { @is_current(ledger, []) }

  _ = @remove(id)
  @add(id, changes, ledger)
}

// Returns those of these keys that some waiting proposal names.
internal fn Waitlist.contested(self, changes: Changes<K>) -> List<K> {
  claim every key: K { result.has(key) == (changes.has(key) and @is_contested(key)) }

  changes.filter_map((key, _) => if @lines.has(key) { key } else { none })
}

// This has to follow any change that may take away some of these keys' sure room.
internal fn Waitlist.uncheck(edit self, keys: [K], ledger: Ledger<K>) {
  proved require every key in keys { ledger.tallies.has(key) }
  claim identical(@proposals, old @proposals)
  claim every key: K {
    every id: ProposalId {
      @ask(id, key)
        == if keys.has(key) {
          (old self).unchecked_ask(id, key, ledger)
        } else {
          (old self).ask(id, key)
        }
    }
  }

  for at, key in keys {
    invariant identical(@proposals, old @proposals)
    invariant every each: K {
      every id: ProposalId {
        @ask(id, each)
          == if keys[..at].has(each) {
            (old self).unchecked_ask(id, each, ledger)
          } else {
            (old self).ask(id, each)
          }
      }
    }

    @uncheck_key(key, ledger)
  }
}

fn Waitlist.uncheck_key(edit self, key: K, ledger: Ledger<K>) {
  proved require ledger.tallies.has(key)
  claim identical(@proposals, old @proposals)
  claim every each: K {
    every id: ProposalId {
      @ask(id, each)
        == if each == key {
          (old self).unchecked_ask(id, key, ledger)
        } else {
          (old self).ask(id, each)
        }
    }
  }

  line = @lines.get(key) else return
  short = line.outside(:cleared, ledger.tallies[key].sure_room())
  for at, id in short {
    invariant identical(@proposals, old @proposals)
    invariant every each: K {
      every other: ProposalId {
        @ask(other, each)
          == if each == key and short[..at].has(other) {
            (old self).unchecked_ask(other, key, ledger)
          } else {
            (old self).ask(other, each)
          }
      }
    }

    prove short.has(id)
    @uncheck_ask(id, key)
  }
}

fn Waitlist.uncheck_ask(edit self, id: ProposalId, key: K) {
  proved require @ask(id, key) is some(ask) and ask.role != :blocking
  claim identical(@proposals, old @proposals)
  claim every each: K {
    every other: ProposalId {
      @ask(other, each)
        == if each == key and other == id {
          (old self).ask(id, key).map(ask => Ask { ..ask, role: :unchecked })
        } else {
          (old self).ask(other, each)
        }
    }
  }

  set_role(edit @lines, id, key, :unchecked)
  @watches[id].unchecked.push(key)
}

fn set_role<K: Key + Copy + Owned>(edit lines: Map<K, Line>, id: ProposalId, key: K, role: Role) {
  proved require ask_in(lines, key, id) is not none
  proved require every _, line in lines { not line.asks.is_empty() }
  claim every _, line in lines { not line.asks.is_empty() }
  claim every each: K {
    every other: ProposalId {
      ask_in(lines, each, other)
        == if each == key and other == id {
          ask_in(old lines, key, id).map(ask => Ask { ..ask, role })
        } else {
          ask_in(old lines, each, other)
        }
    }
  }

  edit line = lines[key]
  line.put(id, Ask { role, amount: line.asks[id].amount })
}

// Returns the proposals that may be decided now that these keys have changed, oldest first.
internal fn Waitlist.candidates(self, changed: [K], ledger: Ledger<K>) -> List<ProposalId> {
  proved require every key in changed { ledger.tallies.has(key) }
  proved require @is_current(ledger, changed) and @clears_only_what_fits(ledger)
  claim every id: ProposalId {
    every key: K {
      if @is_stale(id, key, ledger) { result.has(id) }
    }
  }

  claim every id, changes in @proposals { result.has(id) or ledger.is_in_doubt(changes) }

  // Nobody is judged again for a key that has plenty to spare, or one that's still in doubt.
  claim every id in result {
    @proposals.has(id) and any key in changed { @is_stale(id, key, ledger) }
  }

  claim ids.is_oldest_first(result)

  var found = List<ProposalId>()
  for at, key in changed {
    invariant every id: ProposalId {
      found.has(id) == any each in changed[..at] { @is_stale(id, each, ledger) }
    }

    found.append(@stale_on(key, ledger))
  }

  prove every id, changes in @proposals { found.has(id) or ledger.is_in_doubt(changes) } by {
    current_is_in_doubt(self, id, ledger)
  }

  ids.oldest_first(found)
}

fn Waitlist.stale_on(self, key: K, ledger: Ledger<K>) -> List<ProposalId> {
  proved require ledger.tallies.has(key) and @clears_only_what_fits(ledger)
  claim every id: ProposalId { result.has(id) == @is_stale(id, key, ledger) }

  line = @lines.get(key) else return []
  tally = ledger.tallies[key]
  line.inside(:blocking, tally.sure_room())
    + line.outside(:blocking, tally.possible_room())
    + line.outside(:unchecked, tally.possible_room())
}

internal proof fn only_changed_keys_go_stale<K: Key + Copy + Owned>(
  waitlist: Waitlist<K>,
  before: Ledger<K>,
  after: Ledger<K>,
  changed: [K],
) {
  require waitlist.is_current(before, [])
  require every key, tally in before.tallies {
    changed.has(key)
      or not waitlist.is_contested(key)
      or identical(after.tallies.get(key), some(tally))
  }

  claim waitlist.is_current(after, changed)
}

proof fn current_is_in_doubt<K: Key + Copy + Owned>(
  waitlist: Waitlist<K>,
  id: ProposalId,
  ledger: Ledger<K>,
) {
  require waitlist.proposals.has(id)
  claim if every key: K { not waitlist.is_stale(id, key, ledger) } {
    ledger.is_in_doubt(waitlist.proposals[id])
  }
}

// Gives the answer that `Ledger.fit` would, without going through all of the proposal's keys. If
// that's doubtful, the proposal is left waiting for a key that's in doubt.
internal fn Waitlist.judge(edit self, id: ProposalId, changed: [K], ledger: Ledger<K>) -> Fit {
  proved require @proposals.has(id) and ledger.has_keys_of(@proposals[id])
  proved require @is_current(ledger, changed) and @clears_only_what_fits(ledger)
  claim identical(@proposals, old @proposals) and @has_other_asks_of(old self, id)
  claim (result == :hopeless) == ledger.has_fit(@proposals[id], :hopeless, none)
  claim (result == :certain)
    == every key, amount in @proposals[id] { ledger.tallies[key].fit(amount) == :certain }
  claim if result == :doubtful {
    every key: K { not @is_stale(id, key, ledger) }
  }

  // Apart from the blocker, a hopeless key would be in both of these lists.
  watch = @watches[id]
  suspects = if watch.unchecked.size < changed.size { watch.unchecked[..] } else { changed }
  if not suspects.is_empty() and ledger.is_hopeless_on(suspects, @proposals[id]) {
    return :hopeless
  }

  spec changes = @proposals[id]
  prove every key, amount in changes { @ask(id, key)?.amount == amount }
  prove every key, amount in changes {
    if key != watch.blocker and ledger.tallies[key].fit(amount) == :hopeless {
      @is_stale(id, key, ledger) and suspects.has(key)
    }
  }

  var fit = ledger.tallies[watch.blocker].fit(watch.amount)
  for done in 0..watch.unchecked.size {
    invariant @watches[id].unchecked.size == (old @watches)[id].unchecked.size - done
    invariant changes.has(@watches[id].blocker)
      and fit == ledger.tallies[@watches[id].blocker].fit(changes[@watches[id].blocker])
    invariant every key: K {
      key == @watches[id].blocker or not @is_stale(id, key, ledger)
    }

    if fit != :certain { break }
    fit = @clear_blocker(id, ledger)
  }

  prove every key, amount in changes { @ask(id, key)?.amount == amount }

  prove if fit == :certain { @watches[id].unchecked.is_empty() }
  prove every key, amount in changes {
    if fit == :certain and key != @watches[id].blocker {
      @ask(id, key)?.role == :cleared and ledger.tallies[key].fit(amount) == :certain
    }
  }

  fit
}

// Has a proposal wait for its next unchecked key instead, and returns how it fits that one.
fn Waitlist.clear_blocker(edit self, id: ProposalId, ledger: Ledger<K>) -> Fit {
  proved require @proposals.has(id) and ledger.has_keys_of(@proposals[id])
  proved require not @watches[id].unchecked.is_empty()
  claim identical(@proposals, old @proposals) and @has_other_asks_of(old self, id)
  claim @watches[id].unchecked.size == (old @watches)[id].unchecked.size - 1
  claim @proposals[id].has(@watches[id].blocker)
    and result == ledger.tallies[@watches[id].blocker].fit(@proposals[id][@watches[id].blocker])
  claim every key: K {
    key == @watches[id].blocker
      or @ask(id, key)
        == if key == (old @watches)[id].blocker {
          (old self).ask(id, key).map(ask => Ask { ..ask, role: :cleared })
        } else {
          (old self).ask(id, key)
        }
  }

  edit watch = @watches[id]
  set_role(edit @lines, id, watch.blocker, :cleared)
  spec were_unchecked = watch.unchecked
  watch.blocker = watch.unchecked.pop() else never
  prove every key: K {
    were_unchecked.has(key) == (key == watch.blocker or watch.unchecked.has(key))
  }

  watch.amount = @proposals[id][watch.blocker]
  set_role(edit @lines, id, watch.blocker, :blocking)
  ledger.tallies[watch.blocker].fit(watch.amount)
}

internal spec fn Waitlist.is_contested(self, key: K) -> Bool { @lines.has(key) }

internal spec fn Waitlist.ask(self, id: ProposalId, key: K) -> Ask? { ask_in(@lines, key, id) }

// Whether a key's role for a proposal is no longer true to the ledger.
internal spec fn Waitlist.is_stale(self, id: ProposalId, key: K, ledger: Ledger<K>) -> Bool {
  opaque

  ask = @ask(id, key) else return false
  tally = ledger.tallies.get(key) else return true
  match ask.role {
    :blocking => tally.fit(ask.amount) != :doubtful
    :unchecked => tally.fit(ask.amount) == :hopeless
    :cleared => tally.fit(ask.amount) != :certain
  }
}

// Whether every role is true to the ledger, except perhaps on these keys.
internal spec fn Waitlist.is_current(self, ledger: Ledger<K>, changed: [K]) -> Bool {
  opaque

  every key: K {
    every id: ProposalId {
      if @is_stale(id, key, ledger) { changed.has(key) }
    }
  }
}

internal spec fn Waitlist.clears_only_what_fits(self, ledger: Ledger<K>) -> Bool {
  opaque

  every key: K {
    every id: ProposalId {
      if @is_stale(id, key, ledger) { @ask(id, key)?.role != :cleared }
    }
  }
}

// An ask as `uncheck` leaves it.
internal spec fn Waitlist.unchecked_ask(self, id: ProposalId, key: K, ledger: Ledger<K>) -> Ask? {
  ask = try @ask(id, key)
  if ask.role == :cleared and @is_stale(id, key, ledger) {
    Ask { ..ask, role: :unchecked }
  } else {
    ask
  }
}

internal spec fn Waitlist.has_other_asks_of(self, before: Waitlist<K>, id: ProposalId) -> Bool {
  every key: K {
    every other: ProposalId { other == id or @ask(other, key) == before.ask(other, key) }
  }
}

// What a waiting proposal would add to a key.
pub spec fn Waitlist.amount(self, id: ProposalId, key: K) -> Amount {
  changes = @proposals.get(id) else return 0
  changes.get(key) else 0
}

// Whether a proposal's amount for every key is between 0 and the other's.
pub spec fn Waitlist.asks_no_more(self, id: ProposalId, other: ProposalId) -> Bool {
  every key: K {
    min(@amount(other, key), 0) <= @amount(id, key) <= max(@amount(other, key), 0)
  }
}

pub spec fn Waitlist.has_other_proposals_of(self, before: Waitlist<K>, id: ProposalId) -> Bool {
  every other: ProposalId {
    other == id or identical(@proposals.get(other), before.proposals.get(other))
  }
}
