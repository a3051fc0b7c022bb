// A lemma for the proof that a revision leaves bystanders in doubt.
part of ledger

pub proof fn doubt_survives_accepting<K: Key + Copy + Owned>(
  before: Ledger<K>,
  after: Ledger<K>,
  changes: Changes<K>,
) {
  require after.has_only_accepted_since(before)
  claim if before.is_in_doubt(changes) { after.is_in_doubt(changes) }
}
