# escrow
A counted bag for quantities that have to be set aside before anyone knows whether they'll go
through, as in carts, job plans and uploads. A proposal changes several keys at once, and stays open
until it's confirmed or canceled. The bag only accepts one if every count would stay within its
limits however the open proposals end, so confirming it can't fail.

Add it to a project with `stet add PATH/TO/THIS/FOLDER local/escrow`, and then:

```stet
import local/escrow { Bag, Limits }

fn main() {
  var stock = Bag<Text>.new()
  stock.add_key("kettles", 2)  // It may be anything from 0 up.
  stock.add_key("mugs", 4, Limits { max: 12 })

  var carts = List<escrow.ProposalId>()
  for kettles in [2, 1, 3] {
    match stock.propose([("kettles", -kettles), ("mugs", -1)]) {
      :accepted(id) => carts.push(id)
      :undecided(id, deciders) =>
        Console.print("{id.number} waits on {deciders.map(d => d.number)}")
      :impossible(keys) => Console.print("not enough {keys.join(" or ")}")
    }
  }

  // Confirming or canceling returns what became of the proposals that were waiting.
  for decision in stock.cancel(carts[0]) {
    match decision {
      :admitted(id) => Console.print("{id.number} is admitted")
      :refused(id, _) => Console.print("{id.number} is refused")
    }
  }
}
```
```text
2 waits on [1]
not enough kettles
2 is admitted
```
demo/main.stet is a longer example, which `stet run demo/main.stet` runs.

## Calls
| Call | What it does |
|-|-|
| `Bag<K>.new()` | Makes an empty bag. A key can be a Text, a number or a type of your own. |
| `add_key(key, count, limits)` | Starts counting a key. Fails with `:already_added` or `:outside_limits`. |
| `propose(amounts)` | Answers a list of `(key, amount)`, where a withdrawal is negative. Fails with `UnknownKey`. |
| `confirm(id)` | Applies an open proposal, and returns decisions. Fails with `:still_waiting` or `:unknown_proposal`. |
| `cancel(id)` | Drops an open or waiting proposal, and returns decisions. Fails with `:unknown_proposal`. |
| `counts(key)`, `limits(key)` | Return a key's `lowest`, `count` and `highest`, and its `min` and `max`. |
| `is_open(id)`, `is_waiting(id)` | Say where a proposal stands. Both are false once it's settled or refused. |
| `waiting_on(id)` | Returns the open proposals that a waiting one depends on now. |

| Answer | What it means |
|-|-|
| `:accepted(id)` | It fits however the open proposals end. It's open until you confirm or cancel it. |
| `:undecided(id, deciders)` | That depends on the open proposals in `deciders`. It waits, and holds nothing, until a later `confirm` or `cancel` returns `:admitted(id)` or `:refused(id, keys)`. Cancel it if you won't wait. |
| `:impossible(keys)` | Each of these keys would leave its limits however the open proposals end. Nothing is kept. |

An admitted proposal is open like any other, so it still has to be confirmed or canceled. A waiting
proposal doesn't hold up later ones that are safe. Those can make it depend on proposals that its
answer didn't name, so read the decisions from every `confirm` and `cancel`. Use an id only with the
bag that gave it out. NOTES.md has the finer rules.

A bag is a plain value in memory, with no clock or lock.

## Speed
A call takes time for each key of its proposal. A million proposals over 100,000 keys took four
seconds. Waiting costs more, in two ways:

- An undecided answer goes through the proposals that are open on the keys where it's in doubt.
- A settlement judges again, on all of their keys, the waiting proposals that ask for over half of
  the sure room in a key that it changes. Sharing a key that has plenty to spare costs nothing.

So a queue for one key takes quadratic time to drain: under a second for 10,000 proposals, and 12
seconds for 40,000. One proposal that waits on that many keys, settled one by one, takes as long.

## What's proved
These hold for every bag, whatever calls led to it. The claims are in escrow.stet, and the laws
about several calls are in proved.stet.

- **Limits.** Whichever of a bag's open proposals are confirmed, each count ends between its lowest
  and its highest, and so within its limits. They can be settled in any order, and no call fails.
  Confirming just a key's withdrawals reaches its lowest, and just its additions its highest.
- **Answers.** A proposal is accepted exactly when each key's total fits however the open proposals
  end, and is then held in all of its keys. It's impossible exactly when some key's total fits after
  none of those outcomes, and it's told of just those keys. Unless it's accepted, it holds nothing.
- **Confirming.** Whatever is done meanwhile, confirming an accepted proposal succeeds, and changes
  each count by just what was proposed. It can't be confirmed again, or after it's canceled. No
  other call changes a count.
- **Waiting.** `confirm` and `cancel` give each waiting proposal the answer that a new one would get
  once the earlier ones had had their turns, with the same keys in a refusal. None is left waiting
  once it can be decided. Each that's decided is reported once, in arrival order.
- **Fairness.** Each key in a refusal would really leave its limits, from its count as it stands. If
  a call admits a waiting proposal, it admits every earlier waiting one whose amount for each key is
  between 0 and its own. A new proposal may still pass a waiting one, and nothing says that a wait
  will end.
- **Who matters.** An undecided proposal names just the open ones that change a key on which it's in
  doubt, oldest first, and there is always at least one. Settling another proposal that `waiting_on`
  doesn't name leaves it waiting.
- **Failures.** A call that fails changes nothing, and gives the right reason. `UnknownKey` has the
  position of the first key that hasn't been added.
- **Panics.** Every call ends, and none panics, except `propose` once the bag has given out all of
  its 2^63 - 2 ids. That's checked at run time, and is the one call of `panic` that `stet add`
  reports. Running out of memory isn't covered.

The claims on the calls are checked for Text and Int keys, and the laws in proved.stet for Text. The
three lemmas in escrow.stet that relate the lowest and highest counts to every mix of outcomes are
checked for Int. Other types of key use the same code. A project that adds the package proves some
of its inner claims again for each type of key that it uses, which takes 10 to 15 seconds a type the
first time.

## What's only tested
- The keys in an impossible answer or a refusal come once each, in the order that they were listed.
- The rules above hold for other types of key. tests/model.tests uses a variant, and compares the
  bag with a model that lists every outcome of the open proposals. It adds keys along the way, and
  tries amounts and limits up to the ends of an Int. test/importer.sh adds the package to a new
  project, and proves it there for three more types. tests/keys.tests tries optionals, tuples, lists
  and decimals.
- test/large.stet checks the answers for a million proposals, and for a queue of 10,000. The times
  above were measured by hand.
- test/bystanders.stet checks that settling stays quick while 200,000 proposals wait on other keys.
