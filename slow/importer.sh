#!/bin/sh
# A project that adds the package proves some of its claims again, for its own types of key. This
# checks that those proofs pass, and that the project is only told of the panic for the last id.
# It takes over two minutes with no cache, so run it by hand, from the package's folder.
set -eu

package=$PWD
project=$(mktemp -d)
trap 'rm -rf "$project"' EXIT
cd "$project"

stet new . tool empty
rm -f src/*.tests
report=$(stet add "$package" local/escrow 2>&1)
echo "$report"
echo "$report" | grep -qF 'has 1 call of `panic`.'

cat > src/main.stet <<'STET'
import local/escrow { Bag, Limits, ProposalId }

data Seat { row: Int, name: Text }

fn is_passed_on<K: Key + Copy + Owned>(key: K) -> Bool {
  var bag = Bag<K>.new()
  bag.add_key(key, 1)
  :accepted(ann) = bag.propose([(key, -1)]) else return false
  :undecided(bob, _) = bag.propose([(key, -1)]) else return false
  bag.cancel(ann) == [:admitted(bob)] and bag.confirm(bob).is_empty()
}

fn is_edited<K: Key + Copy + Owned>(key: K) -> Bool {
  var bag = Bag<K>.new()
  bag.add_key(key, 3)
  :accepted(ann) = bag.propose([(key, -3)]) else return false
  :undecided(bob, _) = bag.propose([(key, -1)]) else return false
  bag.revise(ann, [(key, -2)]) == :accepted([:admitted(bob)])
    and bag.confirm_part(ann, [(key, -1)]).is_empty()
    and bag.remaining(ann) == some([(key, -1)])
}

fn is_widened<K: Key + Copy + Owned>(key: K) -> Bool {
  var bag = Bag<K>.new()
  bag.add_key(key, 1)
  :accepted(_) = bag.propose([(key, -1)]) else return false
  :undecided(bob, _) = bag.propose([(key, -1)]) else return false
  bag.set_limits(key, Limits { min: -1 }) == [:admitted(bob)]
}

fn works<K: Key + Copy + Owned>(key: K) -> Bool {
  is_passed_on(key) and is_edited(key) and is_widened(key)
}

fn main() {
  Console.print("{works(Seat { row: 7, name: "aisle" })}")
  Console.print("{works(Moment.from_ms(0))} {works(ProposalId { number: 1 })}")
}
STET

stet prove
test "$(echo $(stet run))" = "true true true"
