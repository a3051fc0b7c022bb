// The bags that tests start from, and short ways to call them.
import escrow { Bag, Limits, ProposalId }

// There are 5 nuts and 5 bolts, with room for 10 of each.
pub fn hardware() -> Bag<Text> {
  var bag = Bag<Text>.new()
  for key in ["nuts", "bolts"] { bag.add_key(key, 5, Limits { max: 10 }) }
  bag
}

// Each key may be anything from 0 up.
pub fn stocked(counts: [(Text, Int)]) -> Bag<Text> {
  var bag = Bag<Text>.new()
  for (key, count) in counts { bag.add_key(key, count) }
  bag
}

// There's just one key.
pub fn limited(key: Str, count: Int, min: Int, max: Int) -> Bag<Text> {
  var bag = Bag<Text>.new()
  bag.add_key(key, count, Limits { min, max })
  bag
}

// Returns a key's lowest count, its confirmed count and its highest.
pub fn range(bag: Bag<Text>, key: Str) -> (Int, Int, Int) {
  counts = bag.counts(key) else panic("the key was added")
  (counts.lowest, counts.count, counts.highest)
}

// Makes a proposal that has to be accepted.
pub fn accepted(edit bag: Bag<Text>, amounts: [(Text, Int)]) -> ProposalId {
  :accepted(id) = bag.propose(amounts) else panic("the proposal should have been accepted")
  id
}

// Makes a proposal that has to wait.
pub fn waiting(edit bag: Bag<Text>, amounts: [(Text, Int)]) -> ProposalId {
  :undecided(id, _) = bag.propose(amounts) else panic("the proposal should have been undecided")
  id
}

// Makes a proposal that has to wait, and returns the open ones that its answer names.
pub fn deciders(edit bag: Bag<Text>, amounts: [(Text, Int)]) -> List<ProposalId> {
  :undecided(_, ids) = bag.propose(amounts) else panic("the proposal should have been undecided")
  ids
}
