# escrow
A counted bag for quantities that have to be set aside before anyone knows whether they'll go
through, as in carts, job plans and uploads. A proposal changes several keys at once, and stays open
until it's confirmed or canceled. The bag only accepts one if every count would stay within its
limits however the open proposals end, so confirming it can't fail.

Add it to a project with `stet add PATH/TO/THIS/FOLDER local/escrow`, and then:

```stet
import local/escrow { Bag, Limits }

fn main() {
  var stock = Bag<Text>.new()
  stock.add_key("kettles", 2)  // It may be anything from 0 up.
  stock.add_key("mugs", 4, Limits { max: 12 })

  var carts = List<escrow.ProposalId>()
  for kettles in [2, 1, 3] {
    match stock.propose([("kettles", -kettles), ("mugs", -1)]) {
      :accepted(id) => carts.push(id)
      :undecided(id, deciders) =>
        Console.print("{id.number} waits on {deciders.map(d => d.number)}")
      :impossible(keys) => Console.print("not enough {keys.join(" or ")}")
    }
  }

  // Confirming or canceling returns what became of the proposals that were waiting.
  for decision in stock.cancel(carts[0]) {
    match decision {
      :admitted(id) => Console.print("{id.number} is admitted")
      :refused(id, _) => Console.print("{id.number} is refused")
    }
  }
}
```
```text
2 waits on [1]
not enough kettles
2 is admitted
```
demo/main.stet is a longer example, which `stet run demo/main.stet` runs.

## Calls
| Call | What it does |
|-|-|
| `Bag<K>.new()` | Makes an empty bag. A key can be a Text, a number or a type of your own. |
| `add_key(key, count, limits)` | Starts counting a key. Fails with `:already_added` or `:outside_limits`. |
| `propose(amounts)` | Answers a list of `(key, amount)`, where a withdrawal is negative. Fails with `UnknownKey`. |
| `confirm(id)` | Applies an open proposal, and returns decisions. Fails with `:still_waiting` or `:unknown_proposal`. |
| `cancel(id)` | Drops an open or waiting proposal, and returns decisions. Fails with `:unknown_proposal`. |
| `counts(key)`, `limits(key)` | Return a key's `lowest`, `count` and `highest`, and its `min` and `max`. |
| `is_open(id)`, `is_waiting(id)` | Say where a proposal stands. Both are false once it's settled or refused. |
| `waiting_on(id)` | Returns the open proposals that a waiting one depends on now. |

| Answer | What it means |
|-|-|
| `:accepted(id)` | It fits however the open proposals end. It's open until you confirm or cancel it. |
| `:undecided(id, deciders)` | That depends on the open proposals in `deciders`. It waits, and holds nothing, until a later `confirm` or `cancel` returns `:admitted(id)` or `:refused(id, keys)`. Cancel it if you won't wait. |
| `:impossible(keys)` | Each of these keys would leave its limits however the open proposals end. Nothing is kept. |

An admitted proposal is open like any other, so it still has to be confirmed or canceled. A waiting
proposal doesn't hold up later ones that are safe. NOTES.md has the finer rules.

A bag is a plain value in memory, with no clock or lock. A call takes time in proportion to the keys
that it names, and to the proposals that are open (for an undecided answer) or waiting (for a
settlement) on those keys. So a queue for one key takes quadratic time to drain: about a second for
10,000 proposals. A million proposals over 100,000 keys took four seconds.

## What's proved
- Every count is within its limits, and would be after any mix of confirmations and cancellations.
  Its lowest is the count with just the open withdrawals confirmed, and its highest with just the
  additions.
- A proposal is accepted exactly when each key's total fits at both the lowest and the highest
  count, and is then held in all of its keys. It's impossible exactly when some key's total fits
  nowhere between them. Unless it's accepted, it holds nothing.
- Whatever is done meanwhile, confirming an accepted proposal succeeds without a panic, and changes
  each count by just what was proposed. It can't be confirmed again, or after it's canceled. No
  other call changes a count, and a call that fails changes nothing.
- Waiting proposals are admitted or refused by the same rule, and never ahead of an earlier one that
  could be decided. None is left waiting once it can be decided. Each that's decided is reported
  once, in arrival order.
- An undecided proposal names just the open ones that change a key on which it's in doubt, and there
  is always at least one. Settling a proposal that `waiting_on` doesn't name leaves it waiting.
- A call that fails gives the right reason, and `UnknownKey` has the position of the first key that
  hasn't been added.
- Every call ends, and none panics, except `propose` once the bag has given out all of its
  2^63 - 2 ids. That's the one call of `panic` that `stet add` reports.

The proofs are checked for Text keys. Other types of key use the same code, and are only tested, as
is the order of the keys in a refusal. tests/model.tests compares the bag with a model that lists
every outcome of the open proposals.
