// The ids of proposals, which also record the order of their arrival.

// A proposal that arrived later has a larger number.
pub data ProposalId { number: Int }

// Sorts ids by arrival, and drops any repeats.
internal fn oldest_first(take ids: List<ProposalId>) -> List<ProposalId> {
  claim every id: ProposalId { result.has(id) == (old ids).has(id) }
  claim is_oldest_first(result)

  ids.sort_by_int(id => id.number)
  ids.dedup()
  ids
}

pub spec fn is_oldest_first(ids: [ProposalId]) -> Bool {
  every later in 0..ids.size {
    every earlier in 0..later { ids[earlier].number < ids[later].number }
  }
}
