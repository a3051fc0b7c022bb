// Lemmas about when changes are in doubt.
part of ledger

// Leaving out a proposal that isn't open makes no difference.
pub proof fn doubt_is_real<K: Key + Copy + Owned>(
  ledger: Ledger<K>,
  id: ProposalId,
  changes: Changes<K>,
) {
  require not ledger.open.has(id) and ledger.has_keys_of(changes)
  require ledger.has_fit(changes, :doubtful, id) and not ledger.has_fit(changes, :hopeless, id)
  claim ledger.is_in_doubt(changes)

  // It holds nothing in any key.
  prove every key, amount in changes {
    ledger.tallies[key].fit(amount, without: id) == ledger.tallies[key].fit(amount)
  }
}

pub proof fn doubt_survives_accepting<K: Key + Copy + Owned>(
  before: Ledger<K>,
  after: Ledger<K>,
  changes: Changes<K>,
) {
  require after.has_only_accepted_since(before)
  claim if before.is_in_doubt(changes) { after.is_in_doubt(changes) }
}
