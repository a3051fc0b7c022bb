// The proofs are checked for Text and Int keys. These are types of key that differ most from those.
import escrow { Bag, Limits, NotHeld }

type Price = Decimal(2)
type Product = single(Int) | kit(List<Product>)

fn expect_keys_are_told_apart<K: Key + Copy + Owned>(a: K, b: K) {
  var bag = Bag<K>.new()
  for key in [a, b] { bag.add_key(key, 1) }
  expect bag.propose([(b, -2), (a, -1), (a, -1)]) == :impossible([b, a])

  :accepted(both) = bag.propose([(a, -1), (b, -1)]) else panic("it fits")
  :undecided(first, _) = bag.propose([(a, -1)]) else panic("it may fit")
  :undecided(second, _) = bag.propose([(b, -1), (a, -1)]) else panic("it may fit")
  expect bag.revise(both, [(b, -1), (a, -1)]) == :accepted([])
  expect bag.confirm_part(both, [(a, 0), (b, 1)]) fails NotHeld { position: 1 }
  expect bag.remaining(both) == some([(b, -1), (a, -1)])
  expect bag.cancel(both) == [:admitted(first)]
  expect bag.confirm(first) == [:refused(second, [a])]

  _ = bag.propose([(b, -1)])
  :undecided(third, _) = bag.propose([(b, -1)]) else panic("it may fit")
  expect bag.set_limits(a, Limits { min: -1 }).is_empty()
  expect bag.set_limits(b, Limits { min: -1 }) == [:admitted(third)]
}

test "a key of none is reported like any other" { expect_keys_are_told_apart<Int?>(none, some(0)) }

test "a key can be a tuple, a list, a decimal or a recursive variant" {
  expect_keys_are_told_apart<(Text, Int)>(("row", 1), ("row", 2))
  expect_keys_are_told_apart<List<u8>>([], [0])
  expect_keys_are_told_apart<Price>(1.50, 1.05)
  expect_keys_are_told_apart<Product>(:single(1), :kit([:single(1)]))
}
