// A counted bag that accepts tentative additions and withdrawals only when every count would stay
// within its limits, however those changes are later confirmed or canceled.

pub module

import ./ids
import ./ledger { Changes, Ledger }
import ./tally { Outcome, Tally }

must only panic explicitly

// Identifies a proposal. A bag never uses one twice, and gives later proposals larger numbers.
// Nothing ties it to one bag, so use it only with the bag that it came from.
pub type ProposalId = ids.ProposalId

// The least and the most that a count may be. By default it just can't be negative.
pub type Limits = tally.Limits

// A key's confirmed count, and the lowest and highest that the open proposals could take it to.
pub data Counts { lowest: Int, count: Int, highest: Int }

pub type Answer<K: Key + Copy + Owned> =
  // The proposal is open, and can be confirmed at any time.
  | accepted(ProposalId)
  // Whether it fits depends on how these open proposals are settled. The oldest is first.
  | undecided(List<ProposalId>)
  // These keys would leave their limits however the open proposals were settled.
  | impossible(List<K>)

pub data UnknownKey<K: Key + Copy + Owned> { key: K }
pub type AddKeyError = already_added | outside_limits
pub type SettleError = unknown_proposal

pub type Bag<K: Key + Copy + Owned> { ledger: Ledger<K>, next_number: Int }
  claim every id, _ in @ledger.open { id.number < @next_number }

pub fn Bag.new() -> Bag<K> {
  claim every key: K { result.counts(key) is none }
  claim every id: ProposalId { not result.is_open(id) }

  Bag { ledger: Ledger.new(), next_number: 1 }
}

// Starts counting a key. A proposal can only name keys that have been added.
pub fn Bag.add_key(edit self, key: K, count: Int, limits: Limits = Limits {}) fails AddKeyError {
  claim succeeds == ((old self).counts(key) is none and limits.min <= count <= limits.max)
  claim if fails { identical(self, old self) }
  claim if succeeds {
    @counts(key) == Counts { lowest: count, count, highest: count } and @limits(key) == limits
  }

  claim every other: K {
    other == key or identical(@ledger.tallies.get(other), (old @ledger).tallies.get(other))
  }

  if @ledger.tallies.has(key) { fail :already_added }
  first = Tally.of(count, limits) else fail :outside_limits
  @ledger.add_key(key, first)
}

// Returns none for a key that hasn't been added.
pub fn Bag.counts(self, key: K) -> Counts? {
  found = try @ledger.tallies.get(key)
  Counts { lowest: found.lowest, count: found.count, highest: found.highest }
}

// Returns none for a key that hasn't been added.
pub fn Bag.limits(self, key: K) -> Limits? { @ledger.tallies.get(key)?.limits }

// Whether a proposal has been accepted, and hasn't been settled yet.
pub fn Bag.is_open(self, id: ProposalId) -> Bool { @ledger.open.has(id) }

// Proposes to add each amount to its key, all together. A withdrawal is a negative amount. If a key
// is listed more than once, its amounts are added up, and only the total has to fit.
pub fn Bag.propose(edit self, amounts: [(K, Int)]) -> Answer<K> fails UnknownKey<K> {
  claim fails == any pair in amounts { (old self).counts(pair.0) is none }
  claim if fails { identical(self, old self) }

  for (key, _) in amounts {
    if not @ledger.tallies.has(key) { fail UnknownKey { key } }
  }

  changes = ledger.totals(amounts)
  match @ledger.fit(changes) {
    :certain => {
      id = ProposalId { number: @next_number }
      @next_number += 1
      @ledger.accept(id, changes)
      :accepted(id)
    }
    :doubtful => :undecided(@ledger.deciders(changes))
    :hopeless => :impossible(@ledger.hopeless_keys(changes))
  }
}

// Applies an open proposal's changes to the counts.
pub fn Bag.confirm(edit self, id: ProposalId) fails SettleError {
  claim succeeds == (old self).is_open(id)

  if not @is_open(id) { fail :unknown_proposal }
  _ = @ledger.settle(id, :confirmed)
}

// Drops an open proposal, and leaves the counts as they are.
pub fn Bag.cancel(edit self, id: ProposalId) fails SettleError {
  claim succeeds == (old self).is_open(id)

  if not @is_open(id) { fail :unknown_proposal }
  _ = @ledger.settle(id, :canceled)
}
