// The proposals that are undecided. Each has a running count of the keys that are in its way, so a
// change to one key pays neither for the proposal's other keys, nor for the proposals whose fit on
// that key stays the same.

part proofs/waitlist

import ./ids { ProposalId }
import ./ledger { Changes, Ledger }
import ./line { Line, max_map_size }
import ./peak { Peak, trim }
import ./tally { Amount, Fit, Room, Span }

// A number of keys for each waiting proposal.
type KeyCounts = Map<ProposalId, Int>

pub type Waitlist<K: Key + Copy + Owned> {
  pub readonly proposals: Map<ProposalId, Changes<K>>,
  lines: Map<K, Line>,
  // How many of a proposal's keys it isn't certain to fit, and how many of those are hopeless.
  not_certain: KeyCounts,
  hopeless: KeyCounts,
  most_proposals: Peak,
  most_lines: Peak,
}
  // A proposal is in line for each of its keys, with its amount, and nowhere else.
  claim every key: K {
    every id: ProposalId { ask_in(@lines, key, id) == @proposals.get(id)?.get(key) }
  }
  claim every _, line in @lines { not line.asks.is_empty() }
  // Just the waiting proposals have counts, which agree with the room that their lines record.
  claim every id: ProposalId {
    @not_certain.has(id) == @proposals.has(id) and @hopeless.has(id) == @proposals.has(id)
  }
  claim every id, changes in @proposals {
    @not_certain.get(id) == not_certain_count(changes, @lines)
      and @hopeless.get(id) == hopeless_count(changes, @lines)
  }

internal fn Waitlist.new() -> Waitlist<K> {
  claim result.proposals.is_empty()

  Waitlist {
    proposals: Map(),
    lines: Map(),
    not_certain: Map(),
    hopeless: Map(),
    most_proposals: Peak.new(),
    most_lines: Peak.new(),
  }
}

internal fn Waitlist.add(edit self, id: ProposalId, take changes: Changes<K>, ledger: Ledger<K>) {
  proved require not @proposals.has(id) and ledger.is_in_doubt(changes) and @is_current(ledger, [])
  claim identical(@proposals.get(id), some(old changes)) and @has_other_proposals_of(old self, id)
  claim @is_current(ledger, [])

  for key, amount in changes {
    invariant every _, line in @lines { not line.asks.is_empty() }
    invariant every each, line in @lines {
      ledger.tallies.has(each) and line.room == ledger.tallies[each].room()
    }

    invariant every each: K {
      every other: ProposalId {
        ask_in(@lines, each, other)
          == if other == id and not _rest.has(each) {
            changes.get(each)
          } else {
            ask_in(old @lines, each, other)
          }
      }
    }

    @lines.get_or_insert(key, Line.new(ledger.tallies[key].room())).add(id, amount)
  }

  proof others_keep_their_counts(@proposals, old @lines, @lines)
  prove every key, amount in changes { ask_in(@lines, key, id) == amount }
  proof counts_are_of_keys(changes, @lines)
  prove hopeless_count(changes, @lines) == 0
  @not_certain[id] = changes.count((key, amount) => not @lines[key].room.certain.has(amount))
  prove @not_certain[id] == not_certain_count(changes, @lines)
  @hopeless[id] = 0
  @proposals[id] = changes
}

// Takes a proposal off the list, and returns its changes.
internal fn Waitlist.remove(edit self, id: ProposalId) -> Changes<K> {
  proved require @proposals.has(id)
  claim identical(result, (old @proposals)[id])
  claim not @proposals.has(id) and @has_other_proposals_of(old self, id)
  claim every ledger: Ledger<K> {
    if (old self).is_current(ledger, []) { @is_current(ledger, []) }
  }

  changes = @proposals.swap_remove(id) else never
  @not_certain.swap_remove(id)
  @hopeless.swap_remove(id)
  if trim(edit @proposals, edit @most_proposals) {
    @not_certain.shrink_to_fit()
    @hopeless.shrink_to_fit()
  }

  for key, _ in changes {
    invariant every _, line in @lines { not line.asks.is_empty() }
    invariant every each, line in @lines {
      (old @lines).has(each) and line.room == (old @lines)[each].room
    }

    invariant every each: K {
      every other: ProposalId {
        ask_in(@lines, each, other)
          == if other == id and not _rest.has(each) {
            none
          } else {
            ask_in(old @lines, each, other)
          }
      }
    }

    edit line = @lines[key]
    line.remove(id)
    if line.asks.is_empty() {
      @lines.swap_remove(key)
      trim(edit @lines, edit @most_lines)
    }
  }

  proof others_keep_their_counts(@proposals, old @lines, @lines)
  changes
}

// Turns go by id, so the proposal keeps its place.
internal fn Waitlist.revise(
  edit self,
  id: ProposalId,
  take changes: Changes<K>,
  ledger: Ledger<K>,
) {
  proved require @proposals.has(id) and ledger.is_in_doubt(changes) and @is_current(ledger, [])
  claim identical(@proposals.get(id), some(old changes)) and @has_other_proposals_of(old self, id)
  claim @is_current(ledger, [])

  _ = @remove(id)
  @add(id, changes, ledger)
}

// Gives the answer that `Ledger.fit` would, without going through the proposal's keys.
internal fn Waitlist.fit(self, id: ProposalId) -> Fit {
  proved require @proposals.has(id)

  if @hopeless[id] > 0 { return :hopeless }
  if @not_certain[id] > 0 { :doubtful } else { :certain }
}

// Returns those of these keys that some waiting proposal names.
internal fn Waitlist.contested(self, changes: Changes<K>) -> List<K> {
  claim every key: K { result.has(key) == (changes.has(key) and @is_contested(key)) }

  changes.filter_map((key, _) => if @lines.has(key) { key } else { none })
}

// Catches up with a change to these keys in the ledger. Returns the proposals that fit one of them
// differently now, in no order, and perhaps more than once.
internal fn Waitlist.follow(
  edit self,
  changed: [K],
  ledger: Ledger<K>,
) -> ignorable List<ProposalId> {
  proved require @is_current(ledger, changed)
  claim @is_current(ledger, []) and identical(@proposals, old @proposals)
  claim every id in result { @proposals.has(id) }
  claim every id, _ in @proposals { result.has(id) or @fit(id) == (old self).fit(id) }

  var moved = List<ProposalId>()
  for at, key in changed {
    invariant @is_current(ledger, changed[at..]) and identical(@proposals, old @proposals)
    invariant every id in moved { @proposals.has(id) }
    invariant every id, _ in @proposals { moved.has(id) or @fit(id) == (old self).fit(id) }

    prove every each: K {
      changed[at..].has(each) == (each == key or changed[at + 1..].has(each))
    }

    if @lines.has(key) { moved.append(@set_room(key, ledger.tallies[key].room())) }
  }

  moved
}

fn Waitlist.set_room(edit self, key: K, room: Room) -> List<ProposalId> {
  proved require @lines.has(key)
  claim identical(@proposals, old @proposals)
  claim every each: K {
    @lines.get(each)?.room == if each == key { some(room) } else { (old @lines).get(each)?.room }
  }

  claim every id, _ in @proposals { result.has(id) or @fit(id) == (old self).fit(id) }

  // Nobody is visited whose fit on this key stays the same, however long the line is.
  spec was = (old @lines)[key].room
  claim every id in result {
    @proposals.has(id)
      and (was.certain.has(@amount(id, key)) != room.certain.has(@amount(id, key))
        or was.not_hopeless.has(@amount(id, key)) != room.not_hopeless.has(@amount(id, key)))
  }

  edit line = @lines[key]
  before = replace(edit line.room, room)
  moved = recount(edit @not_certain, line, before.certain, room.certain)
    + recount(edit @hopeless, line, before.not_hopeless, room.not_hopeless)
  prove every id, changes in @proposals {
    @not_certain.get(id) == not_certain_count(changes, @lines)
      and @hopeless.get(id) == hopeless_count(changes, @lines)
  } by {
    prove ask_in(old @lines, key, id) == changes.get(key)
    counts_follow_one_key(changes, old @lines, @lines, key)
  }

  moved
}

// Keeps counts of the keys whose spans leave a proposal out, as one key's span changes. Returns the
// proposals whose counts changed.
fn recount(edit counts: KeyCounts, line: Line, before: Span, now: Span) -> List<ProposalId> {
  proved require every id, _ in line.asks {
    counts.get(id) is some(count) and 0 <= count <= max_map_size
  }

  claim every id: ProposalId {
    result.has(id) == (line.asks.get(id) is some(amount) and before.has(amount) != now.has(amount))
  }

  claim every id: ProposalId { counts.has(id) == (old counts).has(id) }
  claim every id, count in old counts {
    counts[id] == count + step_between(before, now, line.asks.get(id) else 0)
  }

  (shut_out, let_in) = (line.only_in(before, now), line.only_in(now, before))
  add_to_each(edit counts, shut_out, 1)
  add_to_each(edit counts, let_in, -1)
  shut_out + let_in
}

fn add_to_each(edit counts: KeyCounts, ids: [ProposalId], step: Int) {
  proved require ids.all_distinct(id => id) and -1 <= step <= 1
  proved require every id in ids { counts.get(id) is some(count) and 0 <= count <= max_map_size }
  claim never panics
  claim every id: ProposalId { counts.has(id) == (old counts).has(id) }
  claim every id, count in old counts {
    counts[id] == count + if ids.has(id) { step } else { 0 }
  }

  for at, id in ids {
    invariant every each: ProposalId { counts.has(each) == (old counts).has(each) }
    invariant every each, count in old counts {
      counts[each] == count + if ids[..at].has(each) { step } else { 0 }
    }

    prove not ids[..at].has(id)
    counts[id] += step
  }
}

spec fn ask_in<K: Key + Copy + Owned>(lines: Map<K, Line>, key: K, id: ProposalId) -> Amount? {
  if lines.has(key) and lines[key].asks.has(id) { lines[key].asks[id] } else { none }
}

spec fn not_certain_count<K: Key + Copy + Owned>(changes: Changes<K>, lines: Map<K, Line>) -> Int {
  opaque

  claim 0 <= result <= changes.size

  changes.entry_list()
    .count(each => lines.has(each.key) and not lines[each.key].room.certain.has(each.value))
}

spec fn hopeless_count<K: Key + Copy + Owned>(changes: Changes<K>, lines: Map<K, Line>) -> Int {
  opaque

  claim 0 <= result <= changes.size

  changes.entry_list()
    .count(each => lines.has(each.key) and not lines[each.key].room.not_hopeless.has(each.value))
}

// How a count of keys changes when one key's span does.
spec fn step_between(before: Span, now: Span, amount: Amount) -> Int {
  if before.has(amount) == now.has(amount) { 0 } else if now.has(amount) { -1 } else { 1 }
}

internal spec fn Waitlist.is_contested(self, key: K) -> Bool { @lines.has(key) }

// Whether each line has the room that the ledger gives its key, except perhaps for these keys.
internal spec fn Waitlist.is_current(self, ledger: Ledger<K>, changed: [K]) -> Bool {
  opaque

  every key, line in @lines {
    ledger.tallies.has(key) and (changed.has(key) or line.room == ledger.tallies[key].room())
  }
}

// Whether the waitlist can catch up by following these keys, and has nobody to decide until then.
internal spec fn Waitlist.is_behind_on(self, changed: [K], ledger: Ledger<K>) -> Bool {
  opaque

  @is_current(ledger, changed) and every id, _ in @proposals { @fit(id) == :doubtful }
}

// What a waiting proposal would add to a key.
pub spec fn Waitlist.amount(self, id: ProposalId, key: K) -> Amount {
  changes = @proposals.get(id) else return 0
  changes.get(key) else 0
}

// Whether a proposal's amount for every key is between 0 and the other's.
pub spec fn Waitlist.asks_no_more(self, id: ProposalId, other: ProposalId) -> Bool {
  every key: K {
    min(@amount(other, key), 0) <= @amount(id, key) <= max(@amount(other, key), 0)
  }
}

pub spec fn Waitlist.has_other_proposals_of(self, before: Waitlist<K>, id: ProposalId) -> Bool {
  every other: ProposalId {
    other == id or identical(@proposals.get(other), before.proposals.get(other))
  }
}
