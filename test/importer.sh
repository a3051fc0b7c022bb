#!/bin/sh
# A project that adds the package proves some of its claims again, for its own type of key. This
# checks that those proofs pass, and that the project is only told of the panic for the last id.
set -eu

package=$PWD
project=$(mktemp -d)
trap 'rm -rf "$project"' EXIT
cd "$project"

stet new . tool empty
rm -f src/*.tests
report=$(stet add "$package" local/escrow 2>&1)
echo "$report"
echo "$report" | grep -qF 'has 1 call of `panic`.'

cat > src/main.stet <<'STET'
import local/escrow { Bag }

data Seat { row: Int, name: Text }

fn main() {
  seat = Seat { row: 7, name: "aisle" }
  var seats = Bag<Seat>.new()
  seats.add_key(seat, 1)
  :accepted(ann) = seats.propose([(seat, -1)]) else return
  :undecided(bob, _) = seats.propose([(seat, -1)]) else return
  Console.print("{seats.cancel(ann) == [:admitted(bob)] and seats.confirm(bob).is_empty()}")
}
STET

stet prove
test "$(stet run)" = true
