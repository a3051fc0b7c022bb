#!/bin/sh
# Each kind of program should be able to add the package, make every call with any type of key, and
# be released. It takes minutes with no cache, so run it by hand, from the package's folder.
# test/release.sh is the short check.
set -eu

package=$PWD
projects=$(mktemp -d)
trap 'rm -rf "$projects"' EXIT

# Makes a project of some kind, with the package added, and with calls.stet in the given folder.
start() {
  cd "$(mktemp -d "$projects/importerXXXX")"
  sources=$1
  shift
  stet new . "$@"
  rm -f "$sources"/*.tests
  report=$(stet add "$package" local/escrow 2>&1)
  echo "$report"
  # One is for the last id, and the other is the sorted map's, which is proved out of reach.
  echo "$report" | grep -qF 'has 2 calls of `panic`'
  cp "$projects/calls.stet" "$sources"
}

cat > "$projects/calls.stet" <<'STET'
import local/escrow { Bag, Limits, ProposalId }

data Seat { row: Int, name: Text }
type Price = Decimal(2)
type Product = single(Int) | kit(List<Product>)

fn is_passed_on<K: Key + Copy + Owned>(key: K) -> Bool {
  var bag = Bag<K>.new()
  bag.add_key(key, 4)
  :accepted(ann) = bag.propose([(key, -1)]) else return false
  :undecided(bob, _) = bag.propose([(key, -4)]) else return false
  bag.waiting_on(bob) == some([ann])
    and bag.cancel(ann) == [:admitted(bob)]
    and bag.confirm(bob).is_empty()
    and bag.counts(key)?.count == 0
}

fn is_edited<K: Key + Copy + Owned>(key: K) -> Bool {
  var bag = Bag<K>.new()
  bag.add_key(key, 3)
  :accepted(ann) = bag.propose([(key, -3)]) else return false
  :undecided(bob, _) = bag.propose([(key, -1)]) else return false
  bag.revise(ann, [(key, -2)]) == :accepted([:admitted(bob)])
    and bag.confirm_part(ann, [(key, -1)]).is_empty()
    and bag.remaining(ann) == some([(key, -1)])
}

fn is_widened<K: Key + Copy + Owned>(key: K) -> Bool {
  var bag = Bag<K>.new()
  bag.add_key(key, 1)
  :accepted(_) = bag.propose([(key, -1)]) else return false
  :undecided(bob, _) = bag.propose([(key, -1)]) else return false
  bag.set_limits(key, Limits { min: -1 }) == [:admitted(bob)] and bag.limits(key)?.min == -1
}

fn works<K: Key + Copy + Owned>(key: K) -> Bool {
  (is_passed_on(key) and is_edited(key) and is_widened(key)) catch _ { false }
}

pub fn all_work() -> Bool {
  works<Text>("mugs")
    and works(7)
    and works(Seat { row: 7, name: "aisle" })
    and works(Moment.from_ms(0))
    and works(ProposalId { number: 1 })
    and works<Int?>(none)
    and works<(Text, Int)>(("row", 1))
    and works<List<u8>>([0])
    and works<Price>(1.50)
    and works<Product>(:kit([:single(1)]))
}
STET

start src tool empty
cat > src/main.stet <<'STET'
import ./calls

fn main() { Console.print("{calls.all_work()}") }
STET
stet prove
test "$(stet run)" = true
stet release
test "$(out/main)" = true

start src server empty
cat > src/main.stet <<'STET'
import server/auth
import server/http
import server/verbs { Verbs }
import ./calls

fn main() {
  http.serve("127.0.0.1", 8080, http.Config {}, auth.no_sign_in, http.json_errors, router => {
    router.read("GET /", (_: http.Anyone) => http.text(200, "{calls.all_work()}"))
  })
}
STET
sed -i 's/may listen on .*/may listen on 127.0.0.1:8080/' package.stet
stet release

start site/src web
cat > site/src/app.stet <<'STET'
import ./calls

view Page() { <main>{if calls.all_work() { "They work." } else { "They don't." }}</main> }
STET
stet release

start . package empty --name shop
cat > shop.stet <<'STET'
import ./calls

export fn all_work() -> Bool { calls.all_work() }
STET
stet release --lib python shop.stet -o dist/python
