// A counted bag that accepts tentative additions and withdrawals only when every count would stay
// within its limits, however those changes are later confirmed or canceled.

pub module

import ./admission
import ./ids
import ./ledger { Ledger }
import ./tally { Outcome, Tally }
import ./waitlist { Waitlist }

must only panic explicitly

// Identifies a proposal. A bag never uses one twice, and gives later proposals larger numbers.
// Nothing ties it to one bag, so use it only with the bag that it came from.
pub type ProposalId = ids.ProposalId

// The least and the most that a count may be. By default it just can't be negative.
pub type Limits = tally.Limits

// A key's confirmed count, and the lowest and highest that the open proposals could take it to.
pub data Counts { lowest: Int, count: Int, highest: Int }

pub type Answer<K: Key + Copy + Owned> =
  // The proposal is open, and can be confirmed at any time.
  | accepted(ProposalId)
  // The proposal is waiting to see how these open proposals are settled. The oldest is first.
  | undecided(ProposalId, List<ProposalId>)
  // These keys would leave their limits however the open proposals were settled.
  | impossible(List<K>)

// What became of a waiting proposal: `admitted(id)`, or `refused(id, keys)`.
pub type Decision<K: Key + Copy + Owned> = admission.Decision<K>

pub data UnknownKey<K: Key + Copy + Owned> { key: K }
pub type AddKeyError = already_added | outside_limits
pub type SettleError = unknown_proposal | still_waiting

pub type Bag<K: Key + Copy + Owned> { ledger: Ledger<K>, waitlist: Waitlist<K>, next_number: Int }
  claim every id, _ in @ledger.open { id.number < @next_number }
  claim every id, _ in @waitlist.proposals { id.number < @next_number and not @ledger.open.has(id) }
  // No proposal is left waiting once it could be accepted or refused.
  claim every _, changes in @waitlist.proposals { @ledger.is_in_doubt(changes) }

pub fn Bag.new() -> Bag<K> {
  claim every key: K { result.counts(key) is none }
  claim every id: ProposalId { not result.is_open(id) and not result.is_waiting(id) }

  Bag { ledger: Ledger.new(), waitlist: Waitlist.new(), next_number: 1 }
}

// Starts counting a key. A proposal can only name keys that have been added.
pub fn Bag.add_key(edit self, key: K, count: Int, limits: Limits = Limits {}) fails AddKeyError {
  claim succeeds == ((old self).counts(key) is none and limits.min <= count <= limits.max)
  claim if fails { identical(self, old self) }
  claim if succeeds {
    @counts(key) == Counts { lowest: count, count, highest: count } and @limits(key) == limits
  }

  claim every other: K {
    other == key or identical(@ledger.tallies.get(other), (old @ledger).tallies.get(other))
  }

  if @ledger.tallies.has(key) { fail :already_added }
  first = Tally.of(count, limits) else fail :outside_limits
  @ledger.add_key(key, first)
}

// Returns none for a key that hasn't been added.
pub fn Bag.counts(self, key: K) -> Counts? {
  found = try @ledger.tallies.get(key)
  Counts { lowest: found.lowest, count: found.count, highest: found.highest }
}

// Returns none for a key that hasn't been added.
pub fn Bag.limits(self, key: K) -> Limits? { @ledger.tallies.get(key)?.limits }

// Whether a proposal has been accepted, and hasn't been settled yet.
pub fn Bag.is_open(self, id: ProposalId) -> Bool { @ledger.open.has(id) }

pub fn Bag.is_waiting(self, id: ProposalId) -> Bool { @waitlist.proposals.has(id) }

// Returns the open proposals that a waiting one depends on now, oldest first, or none if it isn't
// waiting. They may differ from those in its first answer.
pub fn Bag.waiting_on(self, id: ProposalId) -> List<ProposalId>? {
  @ledger.deciders(try @waitlist.proposals.get(id))
}

// Proposes to add each amount to its key, all together. A withdrawal is a negative amount. If a key
// is listed more than once, its amounts are added up, and only the total has to fit.
pub fn Bag.propose(edit self, amounts: [(K, Int)]) -> Answer<K> fails UnknownKey<K> {
  claim fails == any pair in amounts { (old self).counts(pair.0) is none }
  claim if fails { identical(self, old self) }

  for (key, _) in amounts {
    if not @ledger.tallies.has(key) { fail UnknownKey { key } }
  }

  changes = ledger.totals(amounts)
  match @ledger.fit(changes) {
    :certain => {
      id = @new_id()
      @ledger.accept(id, changes)
      :accepted(id)
    }
    :doubtful => {
      id = @new_id()
      deciders = @ledger.deciders(changes)
      @waitlist.add(id, changes)
      :undecided(id, deciders)
    }
    :hopeless => :impossible(@ledger.hopeless_keys(changes))
  }
}

fn Bag.new_id(edit self) -> ProposalId {
  @next_number += 1
  ProposalId { number: @next_number - 1 }
}

// Applies an open proposal's changes to the counts. Returns a decision for each waiting proposal
// that this admits or refuses, in the order that they arrived.
pub fn Bag.confirm(edit self, id: ProposalId) -> List<Decision<K>> fails SettleError {
  claim succeeds == (old self).is_open(id)

  if @is_waiting(id) { fail :still_waiting }
  @settle(id, :confirmed)
}

// Drops a proposal that's open or waiting, and leaves the counts as they are. Returns decisions as
// `confirm` does.
pub fn Bag.cancel(edit self, id: ProposalId) -> List<Decision<K>> fails SettleError {
  claim succeeds == ((old self).is_open(id) or (old self).is_waiting(id))

  if not @is_waiting(id) { return @settle(id, :canceled) }

  // A waiting proposal holds nothing, so dropping it can't decide another.
  _ = @waitlist.remove(id)
  []
}

fn Bag.settle(edit self, id: ProposalId, outcome: Outcome) -> List<Decision<K>> fails SettleError {
  if not @is_open(id) { fail :unknown_proposal }
  settled = @ledger.settle(id, outcome)
  admission.reconsider(edit @ledger, edit @waitlist, settled)
}
