// How a revision is judged differently from a new proposal.

import ./ids { ProposalId }
import ./tally { Amount, Fit, Room, Tally }

pub type Basis =
  // Against every open proposal. This is also how a waiting one is judged, since it holds nothing.
  | as_new
  // Against all but this one, whose amounts the changes would replace.
  | in_place_of(ProposalId)

// Returns the lowest and highest counts that the proposals which are judged against could reach.
fn Basis.ends(self, tally: Tally) -> (Int, Int) {
  claim tally.limits.min <= result.0 <= tally.count <= result.1 <= tally.limits.max

  :in_place_of(id) = self else return (tally.lowest, tally.highest)
  own = tally.holds.get(id) else 0
  prove tally.lowest - min(own, 0) <= tally.count <= tally.highest - max(own, 0)
  (Int(tally.lowest - min(own, 0)), Int(tally.highest - max(own, 0)))
}

internal fn Basis.fit(self, tally: Tally, amount: Amount) -> Fit {
  spec limits = tally.limits
  spec ends = @ends(tally)
  claim (result == :certain) == (limits.min <= ends.0 + amount and ends.1 + amount <= limits.max)
  claim (result == :hopeless) == (ends.1 + amount < limits.min or limits.max < ends.0 + amount)
  claim if self == :as_new { result == tally.fit(amount) }

  (lowest, highest) = @ends(tally)
  Room.of(tally.limits, lowest, highest).fit(amount)
}

// Returns the proposals that are judged against, and that would change the count.
internal fn Basis.holders(self, tally: Tally) -> List<ProposalId> {
  claim every id: ProposalId {
    result.has(id) == (self != :in_place_of(id) and (tally.holds.get(id) else 0) != 0)
  }

  claim if @ends(tally).0 < @ends(tally).1 { not result.is_empty() }

  :in_place_of(own) = self else return tally.holders()
  tally.holds.filter_map((id, amount) => if amount != 0 and id != own { id } else { none })
}
