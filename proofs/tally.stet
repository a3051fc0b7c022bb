// Lemmas about the counts that a key's holds can lead to.
part of tally

pub proof fn every_outcome_is_in_range(tally: Tally, chosen: [ProposalId]) {
  claim tally.lowest <= tally.count_after(chosen) <= tally.highest
}

// Adding up the chosen holds gives the same total in the order that they were chosen.
pub proof fn outcome_is_a_sum(tally: Tally, chosen: [ProposalId]) {
  require chosen.all_distinct(id => id)
  claim tally.count_after(chosen) == tally.count + chosen.sum(id => tally.holds.get(id) else 0)

  last = chosen.last() else return
  rest = chosen[..chosen.size - 1]
  outcome_is_a_sum(tally, rest)
  prove every id: ProposalId { chosen.has(id) == (rest.has(id) or id == last) }
}
