// One key's count, and the amounts that open proposals hold against it.

part proofs/tally

import ./ids { ProposalId }
import ./peak { Peak, trim }

// The least and the most that a count may be. Both are allowed.
pub data Limits { min: Int = 0, max: Int = Int.max_value() }

// What a proposal adds to one key, which is negative for a withdrawal. It's wider than a count,
// since a proposal may list a key several times.
pub type Amount = i128

// Whether a change fits the limits after every outcome of the open proposals, some, or none.
pub type Fit = certain | doubtful | hopeless

// The amounts from `least` to `most`, inclusive. A span always holds 0, since changing nothing
// fits.
internal type Span { internal readonly least: Amount, internal readonly most: Amount }
  claim @least <= 0 <= @most

internal fn Span.has(self, amount: Amount) -> Bool { @least <= amount <= @most }

// The amounts whose fit on a key is certain, and the wider span of those that aren't hopeless. The
// ones in between are doubtful.
internal data Room { certain: Span, not_hopeless: Span }

// The room that these limits leave, for a count that could end anywhere from `lowest` to `highest`.
internal fn Room.of(limits: Limits, lowest: Int, highest: Int) -> Room {
  proved require limits.min <= lowest <= highest <= limits.max

  floor = i128(limits.min)
  ceiling = i128(limits.max)
  Room {
    certain: Span { least: floor - lowest, most: ceiling - highest },
    not_hopeless: Span { least: floor - highest, most: ceiling - lowest },
  }
}

internal fn Room.fit(self, amount: Amount) -> Fit {
  if @certain.has(amount) { return :certain }
  if @not_hopeless.has(amount) { :doubtful } else { :hopeless }
}

pub type Outcome = confirmed | canceled

pub type Tally {
  pub readonly limits: Limits,
  pub readonly count: Int,
  pub readonly lowest: Int,
  pub readonly highest: Int,
  pub readonly holds: Map<ProposalId, Amount>,
  most_holds: Peak,
}
  claim @limits.min <= @lowest <= @count <= @highest <= @limits.max
  // The lowest count is reached by confirming just the withdrawals, and the highest by confirming
  // just the additions.
  claim @lowest == @count + @holds.entry_list().sum(hold => min(hold.value, 0))
  claim @highest == @count + @holds.entry_list().sum(hold => max(hold.value, 0))

// Returns none if the count is outside the limits.
internal fn Tally.of(count: Int, limits: Limits) -> Tally? {
  claim (result is not none) == (limits.min <= count <= limits.max)
  claim if result is some(tally) {
    tally.count == count and tally.limits == limits and tally.holds.is_empty()
  }

  if not limits.min <= count <= limits.max { return none }
  Tally { limits, count, lowest: count, highest: count, holds: Map(), most_holds: Peak.new() }
}

internal fn Tally.fit(self, amount: Amount) -> Fit {
  claim (result == :certain)
    == (@limits.min <= @lowest + amount and @highest + amount <= @limits.max)
  claim (result == :hopeless) == (@highest + amount < @limits.min or @limits.max < @lowest + amount)

  @room().fit(amount)
}

internal fn Tally.room(self) -> Room { Room.of(@limits, @lowest, @highest) }

// Returns the open proposals that would change this count.
internal fn Tally.holders(self) -> List<ProposalId> {
  claim every id: ProposalId { result.has(id) == ((@holds.get(id) else 0) != 0) }
  claim if @lowest < @highest { not result.is_empty() }

  @holds.filter_map((id, amount) => if amount != 0 { id } else { none })
}

// Sets an amount aside until its proposal is settled.
internal fn Tally.hold(edit self, id: ProposalId, amount: Amount) {
  proved require @fit(amount) == :certain and not @holds.has(id)
  claim @is_after_hold(old self, id, amount)

  @holds[id] = amount
  if amount < 0 { @lowest = Int(amount + @lowest) } else { @highest = Int(amount + @highest) }
}

internal fn Tally.settle(edit self, id: ProposalId, outcome: Outcome) {
  proved require @holds.has(id)
  claim @is_after_settling(old self, id, outcome)

  amount = @holds.swap_remove(id) else never
  trim(edit @holds, edit @most_holds)
  prove @lowest - min(amount, 0) <= @count <= @highest - max(amount, 0)
  match outcome {
    :confirmed => confirm_amount(amount, edit @lowest, edit @count, edit @highest)
    :canceled => {
      if amount < 0 { @lowest = Int(@lowest - amount) } else { @highest = Int(@highest - amount) }
    }
  }
}

// Whether an amount is between 0 and what a proposal holds.
internal fn Tally.is_held(self, id: ProposalId, amount: Amount) -> Bool {
  held = @holds.get(id) else 0
  min(held, 0) <= amount <= max(held, 0)
}

internal fn Tally.confirm_part(edit self, id: ProposalId, amount: Amount) {
  proved require @holds.has(id) and @is_held(id, amount)
  claim @is_after_part(old self, id, amount)

  @holds[id] -= amount
  confirm_amount(amount, edit @lowest, edit @count, edit @highest)
}

// A confirmed amount changes the count, and the end of the range that didn't include it yet. This
// can't take a Tally, whose claims don't hold until both the holds and the counts have changed.
fn confirm_amount(amount: Amount, edit lowest: Int, edit count: Int, edit highest: Int) {
  proved require lowest - min(amount, 0) <= count <= highest - max(amount, 0)

  count = Int(amount + count)
  if amount < 0 { highest = Int(amount + highest) } else { lowest = Int(amount + lowest) }
}

// Whether the count would be within these limits however the open proposals were settled.
internal fn Tally.stays_within(self, limits: Limits) -> Bool {
  limits.min <= @lowest and @highest <= limits.max
}

internal fn Tally.set_limits(edit self, limits: Limits) {
  proved require @stays_within(limits)
  claim @is_after_new_limits(old self, limits)

  @limits = limits
}

pub spec fn Tally.is_widening_of(self, before: Tally) -> Bool {
  @count == before.count
    and @limits == before.limits
    and @lowest <= before.lowest
    and before.highest <= @highest
}

pub spec fn Tally.is_after_hold(self, before: Tally, id: ProposalId, amount: Amount) -> Bool {
  @count == before.count
    and @limits == before.limits
    and @lowest == before.lowest + min(amount, 0)
    and @highest == before.highest + max(amount, 0)
    and @holds.get(id) == amount
    and @has_other_holds_of(before, id)
}

pub spec fn Tally.is_after_settling(self, before: Tally, id: ProposalId, outcome: Outcome) -> Bool {
  amount = before.holds.get(id) else return false
  applied = if outcome == :confirmed { amount } else { 0 }
  @count == before.count + applied
    and @limits == before.limits
    and @lowest == before.lowest + applied - min(amount, 0)
    and @highest == before.highest + applied - max(amount, 0)
    and not @holds.has(id)
    and @has_other_holds_of(before, id)
}

pub spec fn Tally.is_after_part(self, before: Tally, id: ProposalId, amount: Amount) -> Bool {
  held = before.holds.get(id) else return false
  @count == before.count + amount
    and @limits == before.limits
    and @lowest == before.lowest + max(amount, 0)
    and @highest == before.highest + min(amount, 0)
    and @holds.has(id)
    and @holds[id] == held - amount
    and @has_other_holds_of(before, id)
}

pub spec fn Tally.is_after_new_limits(self, before: Tally, limits: Limits) -> Bool {
  @count == before.count
    and @limits == limits
    and @lowest == before.lowest
    and @highest == before.highest
    and identical(@holds, before.holds)
}

spec fn Tally.has_other_holds_of(self, before: Tally, id: ProposalId) -> Bool {
  every other: ProposalId { other == id or @holds.get(other) == before.holds.get(other) }
}

// The count that results if the chosen holds are confirmed, and the others are canceled.
pub spec fn Tally.count_after(self, chosen: [ProposalId]) -> Int {
  @count + @holds.entry_list().sum(hold => if chosen.has(hold.key) { hold.value } else { 0 })
}
