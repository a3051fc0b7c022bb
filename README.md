# escrow
This Stet package keeps counts of things that have to be set aside before anyone knows whether
they'll be used, such as the stock in shopping carts, the workers in job plans or the disk space for
uploads. It only agrees to a change if every count would stay within its limits, however the
unfinished changes turn out. So confirming a change that it has agreed to can't fail.

## How it works
A **bag** has a **count** for each of its **keys**, and each key has **limits**, which are a minimum
and a maximum. Both are inclusive, and either may be negative. By default a count may be anything
from 0 up.

A **proposal** asks to add an amount to each of several keys, all together. A withdrawal is a
negative amount. Once it's accepted, a proposal is **open**, and its amounts are set aside. You
**settle** it later, either by confirming it, which changes the counts, or by canceling it.

While proposals are open, a count could end anywhere from its **lowest**, if just the withdrawals
are confirmed, to its **highest**, if just the additions are. Say that there are 4 mugs, with a cart
of -3 and a delivery of +2 open. The lowest is 1 and the highest is 6, so a new proposal gets one of
three answers:

- Taking 1 mug is **accepted**, since it's safe whatever happens.
- Taking 7 is **impossible**, since there will never be that many.
- Taking 2 is **undecided**, since it depends on the cart and the delivery. It's in doubt, so it
  **waits**, and nothing is set aside for it.

Each call that settles or changes an open proposal, or changes a limit, reconsiders the waiting ones
in arrival order. It returns a **decision** for each one that's now **admitted**, and so is open, or
**refused**, because it has become impossible.

## Getting started
Make a project, and add this folder to it:

```sh
stet new shop tool empty
cd shop
stet add PATH/TO/THIS/FOLDER local/escrow
```

Save this as src/main.stet, and run it with `stet run`. Each example is followed by what it prints.

```stet
import local/escrow { Bag, Limits }

fn main() {
  var stock = Bag<Text>.new()
  stock.add_key("kettles", 2)  // It may be anything from 0 up.
  stock.add_key("mugs", 4, Limits { max: 12 })

  var carts = List<escrow.ProposalId>()
  for kettles in [2, 1, 3] {
    match stock.propose([("kettles", -kettles), ("mugs", -1)]) {
      :accepted(id) => carts.push(id)
      :undecided(id, deciders) =>
        Console.print("{id.number} waits on {deciders.map(d => d.number)}")
      :impossible(keys) => Console.print("not enough {keys.join(" or ")}")
    }
  }

  // Confirming or canceling returns what became of the proposals that were waiting.
  for decision in stock.cancel(carts[0]) {
    match decision {
      :admitted(id) => Console.print("{id.number} is admitted")
      :refused(id, _) => Console.print("{id.number} is refused")
    }
  }
}
```
```text
2 waits on [1]
not enough kettles
2 is admitted
```

There's a longer example in this folder, which `stet run demo/main.stet` runs.

## Calls
| Call | What it does |
|-|-|
| `Bag<K>.new()` | Makes an empty bag. A key can be a Text, a number or a type of your own. |
| `add_key(key, count, limits)` | Starts counting a key. Fails with `:already_added` or `:outside_limits`. |
| `set_limits(key, limits)` | Replaces both of a key's limits, and returns decisions. Fails with `:unknown_key`, `:count_outside`, or `:not_now(open)` if open proposals could take the count outside them. |
| `propose(amounts)` | Answers a list of `(key, amount)`, where a withdrawal is negative. Fails with `UnknownKey`. |
| `revise(id, amounts)` | Asks to replace all that an open or waiting proposal has left, and returns a `Revision`. Fails with `:unknown_proposal` or `UnknownKey`. |
| `confirm_part(id, amounts)` | Applies some of what an open proposal has left, and returns decisions. The proposal stays open. Fails with `:unknown_proposal`, `:still_waiting`, `UnknownKey` or `NotHeld`. |
| `confirm(id)` | Applies all that an open proposal has left, and returns decisions. Fails with `:still_waiting` or `:unknown_proposal`. |
| `cancel(id)` | Drops an open or waiting proposal, and returns decisions. Fails with `:unknown_proposal`. |
| `counts(key)`, `limits(key)` | Return a key's `lowest`, `count` and `highest`, and its `min` and `max`. |
| `is_open(id)`, `is_waiting(id)` | Say where a proposal stands. Both are false once it's settled or refused. |
| `remaining(id)` | Returns the `(key, total)` pairs that an open or waiting proposal has left, or none. A total is an i128, since a key's amounts may add up to more than an Int holds. |
| `waiting_on(id)` | Returns the open proposals that a waiting one depends on now. |

`propose` gives one of these answers:

| Answer | What it means |
|-|-|
| `:accepted(id)` | It fits however the open proposals end. It's open until you confirm or cancel it. |
| `:undecided(id, deciders)` | That depends on the open proposals in `deciders`. It waits, and holds nothing, until a later call returns `:admitted(id)` or `:refused(id, keys)`. Cancel it if you won't wait. |
| `:impossible(keys)` | Each of these keys would leave its limits however the open proposals end. Nothing is kept. |

`revise` gives one of these:

| Revision | What it means |
|-|-|
| `:accepted(decisions)` | It fits however the other open proposals end. The proposal is open with the new amounts, and the decisions are about others that were waiting. |
| `:not_now(deciders)` | That depends on the open proposals in `deciders`. The proposal stays open with its old amounts. The request isn't kept, so ask again if you still want it. |
| `:undecided(deciders)` | The same doubt, for a proposal that was waiting. It waits with the new amounts, in its old place in line. |
| `:impossible(keys)` | Each of these keys would leave its limits however the others end. Nothing changes. |

An admitted proposal is open like any other, so it still has to be confirmed or canceled. A waiting
proposal doesn't hold up later ones that are safe. Those can make it depend on proposals that its
answer didn't name, so read the decisions from every `confirm`, `confirm_part`, `cancel`,
`set_limits` and accepted `revise`. Use an id only with the bag that gave it out. NOTES.md has the
finer rules, including some that may surprise you.

A bag is a plain value in memory, with no clock or lock.

## Revising a proposal, or confirming part of it
When a cart is edited, or a delivery comes short, there's no need to cancel and propose again:

```stet
import local/escrow { Bag }

fn main() {
  var stock = Bag<Text>.new()
  stock.add_key("mugs", 4)
  :accepted(cart) = stock.propose([("mugs", -3)]) else return
  :accepted(delivery) = stock.propose([("mugs", 10)]) else return
  :undecided(order, _) = stock.propose([("mugs", -8)]) else return

  // The cart goes down to 2 mugs, and nobody can take them in between.
  match stock.revise(cart, [("mugs", -2)]) {
    :accepted(decisions) => Console.print("revised, with {decisions.size} decided")
    :not_now(others) => Console.print("unchanged, so ask again after {others.map(o => o.number)}")
    :undecided(others) => Console.print("still waiting, on {others.map(o => o.number)}")
    :impossible(keys) => Console.print("unchanged, with too few {keys.join(" or ")}")
  }

  // Only 6 mugs arrive, which is enough for the order.
  if stock.confirm_part(delivery, [("mugs", 6)]) == [:admitted(order)] {
    Console.print("the order is admitted")
  }

  for (key, amount) in stock.remaining(delivery) else [] {
    Console.print("{amount} {key} are still to come")
  }
}
```
```text
revised, with 0 decided
the order is admitted
4 mugs are still to come
```

## Changing limits
A key's limits can be changed while proposals are open or waiting. They can't be narrowed past the
key's lowest or highest count, since open proposals can always be confirmed:

```stet
import local/escrow { Bag, Limits }

fn main() {
  var quota = Bag<Text>.new()
  quota.add_key("disk", 80, Limits { max: 100 })
  :accepted(_) = quota.propose([("disk", 20)]) else return
  :undecided(video, _) = quota.propose([("disk", 15)]) else return

  // Both limits are replaced, so a min that's left out becomes 0.
  if quota.set_limits("disk", Limits { min: 0, max: 200 }) == [:admitted(video)] {
    Console.print("the video is admitted")
  }

  // The count is still 80, but it could reach 115.
  decisions = quota.set_limits("disk", Limits { min: 0, max: 100 }) catch e {
    match e {
      :unknown_key => Console.print("there's no such quota")
      :count_outside => Console.print("too much is stored already")
      :not_now(open) => Console.print("unchanged, so ask again after {open.map(o => o.number)}")
    }

    return
  }

  Console.print("changed, with {decisions.size} decided")
}
```
```text
the video is admitted
unchanged, so ask again after [1, 2]
```

## Speed
A call takes time for each key of its proposal, or of just the part for `confirm_part`. A million
proposals over 100,000 keys took four seconds. Waiting costs more, in two ways:

- An undecided or "not now" answer goes through the proposals that are open on the keys where it's
  in doubt.
- A call that changes a key's counts or limits visits each waiting proposal for which that key goes
  from one of safe, in doubt and impossible to another. It only goes through the other keys of those
  that it decides. The rest of the queue, and the rest of the bag's keys, cost next to nothing.

So settling 100,000 open proposals on a key while 100,000 more wait takes under a second, and so
does freeing, in any order, the 100,000 keys that one proposal waits on. These still take quadratic
time:

- **Joining the queue for a key that many open proposals hold,** since each answer names them all.
- **A queue that's admitted one at a time,** since the key is safe for everyone in it until the
  first is admitted. That takes a second or two for 10,000 proposals, and 16 times that for 40,000.
  Each key that they all share adds to it, so 10,000 on the same 20 keys take about 18 seconds.
- **A key that keeps going in and out of doubt for a long queue,** even if the queue is held up by
  another key too. Each turn takes time for everyone in it.

A key's memory follows the proposals that are open or waiting on it now. Selling out 1,000 events of
20,000 seats in turn stays under 20 MB. Keys can't be removed, so each keeps a small fixed amount.

## What's proved
These hold whatever calls led to the bag. They're proved with Text or Int keys. Other types of key
run the same code, but are only tested. The claims are in escrow.stet, proofs/escrow.stet and
proved.stet.

- **Limits.** Whichever of a bag's open proposals are confirmed, each count ends between its lowest
  and its highest, and so within its limits. They can be settled in any order, and no call fails.
  Confirming just a key's withdrawals reaches its lowest, and just its additions its highest.
- **Answers.** A proposal is accepted exactly when each key's total fits however the open proposals
  end, and is then held in all of its keys. It's impossible exactly when some key would leave its
  limits however they end, and the answer names just those keys. Otherwise it waits, and holds
  nothing. Each key is judged alone, so it may wait even if its keys could never all fit at once.
- **Revising.** A revision is judged by the same rule, with the proposal's own old amounts left out.
  An open proposal stays open, with just what it asked for if that's accepted, and otherwise with
  what it had. It's always accepted if it asks for less, with each key between 0 and what it has
  left. Only a waiting proposal is answered undecided, and it then waits with the new amounts. "Not
  now" and impossible change nothing.
- **Confirming.** Whatever is done meanwhile, short of settling it, confirming what an open proposal
  has left succeeds, and so does confirming any part of that. Each count changes by just that much.
  Unless the proposal is revised, its parts and its confirmation add up to what was proposed. It
  can't be confirmed again, or after it's canceled. No other call changes a count.
- **Changing limits.** `set_limits` succeeds exactly when the key has been added, and its lowest and
  highest counts are within the new limits, which it then has. No confirmed count changes, nor
  another key's limits, nor what an open proposal has left, and no key is added or id used. Giving a
  key the limits that it has changes nothing. `:not_now` names just the open proposals that change
  the key, oldest first, and there is always at least one.
- **Reading back.** `remaining` gives each key for which an open or waiting proposal has something
  left, once, with its exact total. For any other id it gives none.
- **Waiting.** `confirm`, `confirm_part`, `cancel`, `set_limits` and an accepted `revise` take the
  waiting proposals in arrival order, and give each the answer that a new one would get at that
  point. None is left waiting if a new one like it would be accepted or impossible. Each that's
  decided is reported once, in that order. A revised proposal isn't among its own call's decisions.
- **Fairness.** Each key in a refusal would really leave its limits, from its confirmed count. If a
  call's decisions admit a waiting proposal, they also admit every earlier one that asks for no
  more, with each key between 0 and the later one's amount. A new proposal or a revision may still
  pass a waiting one, and nothing says that a wait will end.
- **Who matters.** When a proposal or a revision is undecided or "not now", the answer names just
  the other open proposals that change a key on which it's in doubt, however small they are. They
  come oldest first, and there is always at least one. A waiting proposal isn't decided by settling,
  revising or partly confirming another that `waiting_on` doesn't name at the time.
- **Failures.** A call that fails changes nothing. If several reasons apply, it gives the first that
  the table of calls lists. `UnknownKey` has the position of the first key that hasn't been added,
  and `NotHeld` the first position of a key whose total isn't held.
- **Panics.** Every call ends, and none panics, except `propose` once the bag has given out all of
  its 2^63 - 2 ids. That's checked at run time. `stet add` reports one other call of `panic`, for a
  full sorted map, which is never reached. Running out of memory isn't covered.

These are proved by the package's own checks. A project that adds it doesn't prove them again unless
its own claims need them, or it runs `stet prove deps`. So `stet add` and `stet release` also report
the package's guards, such as its indexes, as places that could panic. The rule above covers those.

## What's only tested
- The keys in an impossible answer or a refusal come once each, in the order that they were listed.
  `remaining` gives its keys in the order that the proposal's current list first named them.
- The rules above hold for other types of key. tests/model.tests uses a variant, and compares the
  bag with a model that lists every outcome of the open proposals. It adds keys and changes limits
  along the way, and tries amounts and limits up to the ends of an Int. tests/keys.tests tries
  optionals, tuples, lists and decimals.
- A program that adds the package can be released. test/release.sh releases every example above,
  and checks what each prints. slow/importer.sh, which is run by hand, releases a command, a
  server, a web page and a Python library, each with ten types of key.
- test/large.stet checks the answers for a million proposals, revisions and parts, for a queue of
  10,000, and for a change of limits that admits a million. The times above were measured by hand.
- test/bystanders.stet checks that settlements, revisions, parts and changes of limits stay quick
  while 200,000 proposals wait on other keys. test/queues.stet checks that while 100,000 wait on
  the same key, and test/wide.stet while one waits on 100,000 keys.
- test/memory.stet checks that memory stays under 60 MB as crowds come to new keys and leave them.

## Where things are
| Where | What's there |
|-|-|
| escrow.stet | This has the types and calls that users import. Each call begins with its claims. |
| terms.stet | This defines the terms that those claims are written in. |
| tally.stet, ledger.stet | A tally is one key's counts. The ledger has all the tallies, and the open proposals. |
| basis.stet | This leaves a proposal's old amounts out when its revision is judged. |
| waitlist.stet, line.stet | The waitlist has the waiting proposals, and a line of them for each key. |
| admission.stet | This opens proposals, and decides the waiting ones in turn. |
| ids.stet, peak.stet | These put ids in order, and give back a map's spare memory. |
| proofs/ | Every lemma is here, in a file named for its module. `stet prove` writes proofs/found/. |
| proved.stet | This has the claims that are about several calls. |
| tests/ | These test the calls, by subject and against a model. An inner module's tests are beside it. |
| test/ | These scripts measure time and memory, and try a release. Stet only runs scripts that are in a folder of this name, so they're apart from tests/. |
| slow/ | This has a long check that's run by hand. |

To check a change, run `stet prove --thorough` and then `stet test --thorough --scripts`.
