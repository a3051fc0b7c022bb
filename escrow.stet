// A counted bag that accepts tentative additions and withdrawals only when every count would stay
// within its limits, however those changes are later confirmed or canceled.
//
// This file has the types, then the calls that change a bag, those that read one, and their
// helpers. Each call begins with its claims, whose terms are defined in terms.stet. To read just
// the code, run `stet doc escrow.stet --code`.

pub module

part terms, proofs/escrow

import ./admission
import ./basis { Basis }
import ./ids
import ./ledger { Changes, Ledger }
import ./tally { Fit, Outcome, Tally }
import ./waitlist { Waitlist }

must terminate

// Identifies a proposal. A bag never uses one twice, and gives later proposals larger numbers.
// Nothing ties it to one bag, so use it only with the bag that it came from.
pub type ProposalId = ids.ProposalId

// The least and the most that a count may be. By default it just can't be negative.
pub type Limits = tally.Limits

// A key's confirmed count, and the lowest and highest that the open proposals could take it to.
pub data Counts { lowest: Int, count: Int, highest: Int }

pub type Answer<K: Key + Copy + Owned> =
  // The proposal is open, and can be confirmed at any time.
  | accepted(ProposalId)
  // The proposal is waiting to see how these open proposals are settled. The oldest is first.
  | undecided(ProposalId, List<ProposalId>)
  // These keys would leave their limits however the open proposals were settled.
  | impossible(List<K>)

// The answer to a revision. Where it names the open proposals that matter, the oldest is first.
pub type Revision<K: Key + Copy + Owned> =
  // The proposal is open with the new amounts, and these waiting proposals were decided.
  | accepted(List<Decision<K>>)
  // It depends on these others. The proposal is open with its old amounts, and the request is gone.
  | not_now(List<ProposalId>)
  // The proposal is still waiting, in its old place in line, with the new amounts and on these.
  | undecided(List<ProposalId>)
  // These keys would leave their limits however the others were settled. Nothing has changed.
  | impossible(List<K>)

// What became of a waiting proposal: `admitted(id)`, or `refused(id, keys)`.
pub type Decision<K: Key + Copy + Owned> = admission.Decision<K>

// The amount at this position in the list is for a key that hasn't been added. Holding the key
// itself would make this generic, and a caller couldn't then pass on failures from two kinds of
// bag.
pub data UnknownKey { position: Int }

// The key at this position in a part's list has a total that isn't between 0 and what the proposal
// has left for it.
pub data NotHeld { position: Int }

pub type AddKeyError = already_added | outside_limits
pub type SettleError = unknown_proposal | still_waiting

pub type SetLimitsError =
  | unknown_key
  // The confirmed count is outside the new limits.
  | count_outside
  // The count is inside them, but open proposals could take it outside. These are the ones that
  // change the key, oldest first.
  | not_now(List<ProposalId>)

// Without this, a log could only show the type's name, since one case holds a list.
SetLimitsError is Shown {
  fn text(self) -> LogLine {
    match self {
      :unknown_key => "the key hasn't been added"
      :count_outside => "the count is outside the new limits"
      :not_now(_) => "open proposals could take the count outside the new limits"
    }
  }
}

pub type Bag<K: Key + Copy + Owned> { ledger: Ledger<K>, waitlist: Waitlist<K>, next_number: Int }
  claim every id, _ in @ledger.open { id.number < @next_number }
  claim every id, _ in @waitlist.proposals { id.number < @next_number and not @ledger.open.has(id) }
  // No proposal is left waiting once it could be accepted or refused.
  claim every _, changes in @waitlist.proposals { @ledger.is_in_doubt(changes) }
  // The waitlist has followed every change to a key that it names.
  claim @waitlist.is_current(@ledger, [])
  // A proposal that has ended never comes back.
  claim every pub method {
    every id: ProposalId {
      if (old self).has_ended(id) { @has_ended(id) }
    }
  }

pub fn Bag.new() -> Bag<K> {
  claim never panics
  claim terminates
  claim result.next_number == 1
  claim every key: K { result.counts(key) is none }
  claim every id: ProposalId { not result.is_open(id) and not result.is_waiting(id) }

  Bag { ledger: Ledger.new(), waitlist: Waitlist.new(), next_number: 1 }
}

// Starts counting a key. A proposal can only name keys that have been added.
pub fn Bag.add_key(edit self, key: K, count: Int, limits: Limits = Limits {}) fails AddKeyError {
  claim never panics
  claim terminates
  claim succeeds == ((old self).counts(key) is none and limits.min <= count <= limits.max)
  claim if fails {
    if (old self).counts(key) is none { fails :outside_limits } else { fails :already_added }
  }

  claim if fails { identical(self, old self) }
  claim if succeeds {
    @counts(key) == Counts { lowest: count, count, highest: count } and @limits(key) == limits
  }

  claim every other: K {
    other == key or identical(@ledger.tallies.get(other), (old @ledger).tallies.get(other))
  }

  claim identical(@ledger.open, old @ledger.open) and identical(@waitlist, old @waitlist)
  claim @next_number == old @next_number

  if @ledger.tallies.has(key) { fail :already_added }
  first = Tally.of(count, limits) else fail :outside_limits
  @ledger.add_key(key, first)
}

// Proposes to add each amount to its key, all together. A withdrawal is a negative amount. If a key
// is listed more than once, its amounts are added up, and only the total has to fit.
pub fn Bag.propose(edit self, amounts: [(K, Int)]) -> Answer<K> fails UnknownKey {
  claim never panics except [out_of_ids]
  claim terminates
  claim fails == any pair in amounts { (old self).counts(pair.0) is none }
  claim if fails UnknownKey { position } {
    position == amounts.find_where(pair => (old self).counts(pair.0) is none)
  }

  claim if fails { identical(self, old self) }
  claim if succeeds { (result is :accepted(_)) == (old self).is_safe(amounts) }
  claim if succeeds {
    (result is :impossible(_))
      == any pair in amounts { (old self).is_out_of_reach(pair.0, amounts) }
  }

  claim if succeeds and result is :accepted(id) {
    @is_open(id) and @has_added(old self, id, amounts) and @has_set_aside(old self, amounts)
  }

  claim if succeeds and result is :undecided(id, deciders) {
    @waiting_on(id) == deciders
      and @has_added(old self, id, amounts)
      and identical(@ledger, old @ledger)
  }

  claim if succeeds and result is :impossible(keys) {
    identical(self, old self) and every key: K { keys.has(key) == @is_out_of_reach(key, amounts) }
  }

  changes = @totals(amounts)
  match @ledger.fit(changes, :as_new) {
    :certain => {
      id = @new_id()
      admission.accept(edit @ledger, edit @waitlist, id, changes)
      :accepted(id)
    }
    :doubtful => {
      id = @new_id()
      deciders = @ledger.deciders(changes, :as_new)
      @waitlist.add(id, changes, @ledger)
      :undecided(id, deciders)
    }
    :hopeless => :impossible(@ledger.hopeless_keys(changes, :as_new))
  }
}

// Applies all that an open proposal has left. Returns a decision for each waiting proposal
// that this admits or refuses, in the order that they arrived.
pub fn Bag.confirm(edit self, id: ProposalId) -> List<Decision<K>> fails SettleError {
  claim never panics
  claim terminates
  claim succeeds == (old self).is_open(id)
  claim if fails {
    if (old self).is_waiting(id) { fails :still_waiting } else { fails :unknown_proposal }
  }

  claim if fails { identical(self, old self) }
  claim if succeeds {
    @has_settled(old self, id, :confirmed) and @has_reported(old self, id, result)
  }

  claim if succeeds { @has_wronged_nobody(old self, result) }
  claim @has_kept_bystanders(old self, id)

  if @is_waiting(id) { fail :still_waiting }
  @settle(id, :confirmed)
}

// Drops a proposal that's open or waiting, and leaves the counts as they are. Returns decisions as
// `confirm` does.
pub fn Bag.cancel(edit self, id: ProposalId) -> List<Decision<K>> fails SettleError {
  claim never panics
  claim terminates
  claim succeeds == ((old self).is_open(id) or (old self).is_waiting(id))
  claim if fails { fails :unknown_proposal and identical(self, old self) }
  claim if succeeds {
    @has_settled(old self, id, :canceled) and @has_reported(old self, id, result)
  }

  claim if succeeds { @has_wronged_nobody(old self, result) }
  claim @has_kept_bystanders(old self, id)

  if not @is_waiting(id) { return @settle(id, :canceled) }

  // A waiting proposal holds nothing, so dropping it can't decide another.
  _ = @waitlist.remove(id)
  []
}

// Applies some of what an open proposal has left, and keeps the rest set aside. The proposal stays
// open, even with nothing left. Returns decisions as `confirm` does.
pub fn Bag.confirm_part(edit self, id: ProposalId, amounts: [(K, Int)]) -> List<Decision<K>>
    fails SettleError | UnknownKey | NotHeld {
  claim never panics
  claim terminates

  spec first_unknown = amounts.find_where(pair => (old self).counts(pair.0) is none)
  spec first_not_held = amounts.find_where(pair => not (old self).is_held(id, pair.0, amounts))
  claim if (old self).is_waiting(id) {
    fails :still_waiting
  } else if not (old self).is_open(id) {
    fails :unknown_proposal
  } else if first_unknown is some(first) {
    fails UnknownKey { position } and position == first
  } else if first_not_held is some(first) {
    fails NotHeld { position } and position == first
  } else {
    succeeds
  }

  claim if fails { identical(self, old self) }
  claim if succeeds {
    @has_confirmed_part(old self, id, amounts) and @has_reported(old self, id, result)
  }

  claim if succeeds { @has_wronged_nobody(old self, result) }
  claim @has_kept_bystanders(old self, id)

  if @is_waiting(id) { fail SettleError.still_waiting }
  if not @is_open(id) { fail SettleError.unknown_proposal }
  part = @totals(amounts)
  prove every pair in amounts { part.has(pair.0) and @ledger.tallies.has(pair.0) }
  prove every pair in amounts {
    @ledger.tallies[pair.0].is_held(id, part[pair.0]) == @is_held(id, pair.0, amounts)
  }

  not_held = amounts.find_where(((key, _)) => not @ledger.tallies[key].is_held(id, part[key]))
  if not_held is some(position) { fail NotHeld { position } }
  @apply(:part(id, part))
}

// Replaces all that an open or waiting proposal has left. The amounts are judged as a new
// proposal's would be, with its old ones left out of the bag. It never fails with `:still_waiting`,
// which stays in its type since callers match on that.
pub fn Bag.revise(edit self, id: ProposalId, amounts: [(K, Int)]) -> Revision<K>
    fails SettleError | UnknownKey {
  claim never panics
  claim terminates
  claim if not (old self).is_open(id) and not (old self).is_waiting(id) {
    fails :unknown_proposal
  } else if amounts.find_where(pair => (old self).counts(pair.0) is none) is some(first) {
    fails UnknownKey { position } and position == first
  } else {
    succeeds
  }

  claim if fails { identical(self, old self) }
  claim if succeeds {
    (result is :accepted(_)) == (old self).is_safe_revision(id, amounts)
  }

  claim if succeeds {
    (result is :impossible(_))
      == any pair in amounts { (old self).revised_fit(id, pair.0, amounts) == :hopeless }
  }

  claim if succeeds and result is :accepted(decisions) {
    @is_open(id)
      and @has_revised(old self, id, amounts)
      and @has_reported(old self, id, decisions)
      and @has_wronged_nobody(old self, decisions)
      and every decision in decisions { decision.id() != id }
  }

  claim if succeeds and result is :not_now(deciders) {
    @is_open(id)
      and identical(self, old self)
      and not deciders.is_empty()
      and ids.is_oldest_first(deciders)
      and every other: ProposalId {
        deciders.has(other)
          == (other != id and any pair in amounts {
            @revised_fit(id, pair.0, amounts) == :doubtful and @ledger.amount(other, pair.0) != 0
          })
      }
  }

  claim if succeeds and result is :undecided(deciders) {
    (old self).is_waiting(id)
      and @waiting_on(id) == deciders
      and @has_revised(old self, id, amounts)
      and identical(@ledger, old @ledger)
      and @waitlist.has_other_proposals_of(old @waitlist, id)
  }

  claim if succeeds and result is :impossible(keys) {
    identical(self, old self) and every key: K {
      keys.has(key) == (@revised_fit(id, key, amounts) == :hopeless)
    }
  }

  claim @has_kept_bystanders(old self, id)

  if not @is_open(id) and not @is_waiting(id) { fail SettleError.unknown_proposal }
  changes = @totals(amounts)
  basis = @basis_for(id)
  proof revision_is_judged_by_tallies(self, id, amounts, changes)
  match @ledger.fit(changes, basis) {
    :certain => :accepted(@accept_revision(id, changes))
    :doubtful => {
      deciders = @ledger.deciders(changes, basis)
      if @is_open(id) { return :not_now(deciders) }
      @waitlist.revise(id, changes, @ledger)
      :undecided(deciders)
    }
    :hopeless => :impossible(@ledger.hopeless_keys(changes, basis))
  }
}

// Replaces both of a key's limits, so long as every open proposal can still be confirmed. Returns
// decisions as `confirm` does, since the new limits may admit or refuse waiting proposals.
pub fn Bag.set_limits(edit self, key: K, limits: Limits) -> List<Decision<K>> fails SetLimitsError {
  claim never panics
  claim terminates
  claim match (old self).counts(key) {
    none => fails :unknown_key
    some(counts) => if not limits.min <= counts.count <= limits.max {
      fails :count_outside
    } else if counts.lowest < limits.min or limits.max < counts.highest {
      fails :not_now(_)
    } else {
      succeeds
    }
  }

  claim if fails :not_now(open) {
    not open.is_empty()
      and ids.is_oldest_first(open)
      and every id: ProposalId { open.has(id) == (@is_open(id) and @amount(id, key) != 0) }
  }

  claim if fails { identical(self, old self) }
  claim if (old self).limits(key) == limits {
    succeeds and result.is_empty() and identical(self, old self)
  }

  claim if succeeds {
    @has_new_limits(old self, key, limits)
      and @has_reconsidered(old self, result)
      and @has_wronged_nobody(old self, result)
  }

  found = @ledger.tallies.get(key) else fail :unknown_key
  if not limits.min <= found.count <= limits.max { fail :count_outside }
  if not found.stays_within(limits) { fail :not_now(ids.oldest_first(found.holders())) }
  if limits == found.limits { return [] }
  @apply(:new_limits(key, limits))
}

// Returns none for a key that hasn't been added.
pub fn Bag.counts(self, key: K) -> Counts? {
  claim never panics
  claim terminates
  claim result == @ledger.tallies.get(key)
    .map(found => Counts { lowest: found.lowest, count: found.count, highest: found.highest })
  claim if result is some(counts) {
    @limits(key) is some(limits)
      and limits.min <= counts.lowest <= counts.count <= counts.highest <= limits.max
  }

  found = try @ledger.tallies.get(key)
  Counts { lowest: found.lowest, count: found.count, highest: found.highest }
}

// Returns none for a key that hasn't been added.
pub fn Bag.limits(self, key: K) -> Limits? {
  claim never panics
  claim terminates

  @ledger.tallies.get(key)?.limits
}

// Whether a proposal has been accepted, and hasn't been settled yet.
pub fn Bag.is_open(self, id: ProposalId) -> Bool {
  claim never panics
  claim terminates

  @ledger.open.has(id)
}

pub fn Bag.is_waiting(self, id: ProposalId) -> Bool {
  claim never panics
  claim terminates

  @waitlist.proposals.has(id)
}

// Returns the open proposals that a waiting one depends on now, oldest first, or none if it isn't
// waiting. They may differ from those in its first answer.
pub fn Bag.waiting_on(self, id: ProposalId) -> List<ProposalId>? {
  claim never panics
  claim terminates
  claim (result is not none) == @is_waiting(id)
  claim if result is some(deciders) {
    not deciders.is_empty() and ids.is_oldest_first(deciders) and every other: ProposalId {
      deciders.has(other) == @ledger.is_decider(other, @waitlist.proposals[id], :as_new)
    }
  }

  @ledger.deciders(try @waitlist.proposals.get(id), :as_new)
}

// Returns what an open or waiting proposal has left, or none for any other id. Each key comes once,
// in the order that its list first named them, unless its total is 0. A total may not fit an Int.
pub fn Bag.remaining(self, id: ProposalId) -> List<(K, i128)>? {
  claim never panics
  claim terminates
  claim (result is not none) == (@is_open(id) or @is_waiting(id))
  claim if result is some(left) {
    left.all_distinct(pair => pair.0)
      and (every pair in left { pair.1 != 0 and pair.1 == @amount(id, pair.0) })
      and every key: K {
        @amount(id, key) == 0 or any pair in left { pair.0 == key }
      }
  }

  changes = @ledger.open.get(id) else try @waitlist.proposals.get(id)
  changes.filter_map((key, amount) => if amount != 0 { (key, amount) } else { none })
}

fn Bag.totals(self, amounts: [(K, Int)]) -> Changes<K> fails UnknownKey {
  claim if amounts.find_where(pair => @counts(pair.0) is none) is some(first) {
    fails UnknownKey { position } and position == first
  } else {
    succeeds
  }

  claim if succeeds {
    @ledger.has_keys_of(result) and every key: K {
      result.has(key) == (any pair in amounts { pair.0 == key })
        and (result.get(key) else 0) == ledger.total_for(key, amounts)
    }
  }

  for position, (key, _) in amounts {
    if not @ledger.tallies.has(key) { fail UnknownKey { position } }
  }

  ledger.totals(amounts)
}

fn Bag.new_id(edit self) -> ProposalId {
  id = ProposalId { number: @next_number }
  @next_number = @next_number.checked_add(1) else out_of_ids(@next_number)
  id
}

// At a billion proposals a second, this would take almost 300 years.
fn out_of_ids(next_number: Int) -> never {
  proved require next_number == Int.max_value()

  panic("the bag has given out every id")
}

fn Bag.settle(edit self, id: ProposalId, outcome: Outcome) -> List<Decision<K>> fails SettleError {
  claim succeeds == (old self).is_open(id)
  claim if fails { fails :unknown_proposal and identical(self, old self) }
  claim if succeeds {
    @has_settled(old self, id, outcome) and @has_reported(old self, id, result)
  }

  claim if succeeds { @has_wronged_nobody(old self, result) }
  claim @has_kept_bystanders(old self, id)

  if not @is_open(id) { fail :unknown_proposal }
  @apply(:settlement(id, outcome))
}

// How a revision of this proposal is judged. Only an open one has old amounts to leave out.
fn Bag.basis_for(self, id: ProposalId) -> Basis {
  if @is_open(id) { :in_place_of(id) } else { :as_new }
}

fn Bag.accept_revision(edit self, id: ProposalId, take changes: Changes<K>) -> List<Decision<K>> {
  proved require @is_open(id) or @is_waiting(id)
  proved require every key, amount in changes {
    @ledger.tallies.has(key) and @basis_for(id).fit(@ledger.tallies[key], amount) == :certain
  }

  claim identical(@ledger.open.get(id), some(old changes)) and @ledger.has_same_counts(old @ledger)
  claim @next_number == old @next_number and @has_kept_others_open(old self, id)
  claim @has_reported(old self, id, result) and @has_wronged_nobody(old self, result)
  claim @has_kept_bystanders(old self, id)

  // A waiting proposal has nothing to release, so accepting it can't decide another.
  if @is_waiting(id) {
    _ = @waitlist.remove(id)
    admission.accept(edit @ledger, edit @waitlist, id, changes)
    return []
  }

  // The new amounts are held before any waiting proposal gets a turn.
  @apply(:revision(id, changes))
}

// A change to the ledger that may decide waiting proposals.
type Update<K: Key + Copy + Owned> =
  | settlement(ProposalId, Outcome)
  | part(ProposalId, read Changes<K>)
  | revision(ProposalId, Changes<K>)
  | new_limits(read K, Limits)

// Changes the ledger, and then reconsiders the proposals that wait on the keys that were changed.
// It's inline so that each caller's code, and its proof, only has its own kind of update.
inline fn Bag.apply(edit self, take update: Update<K>) -> List<Decision<K>> {
  proved require @can_apply(update)

  // The keys are noted first, since the ledger forgets those that a proposal gives up. As a slice,
  // a single key needs no list.
  changed: [K] = match update {
    :settlement(id, _) => @waitlist.contested(@ledger.open[id])
    :part(_, part) => @waitlist.contested(part)
    :revision(id, changes) => @waitlist.contested(@ledger.open[id]) + @waitlist.contested(changes)
    :new_limits(key, _) => [key]
  }

  match take update {
    :settlement(id, outcome) => @ledger.settle(id, outcome)
    :part(id, part) => @ledger.confirm_part(id, part)
    :revision(id, changes) => @ledger.revise(id, changes)
    :new_limits(key, limits) => @ledger.set_limits(key, limits)
  }

  proof waitlist.only_changed_keys_fall_behind(@waitlist, old @ledger, @ledger, changed)
  admission.reconsider(edit @ledger, edit @waitlist, changed)
}
