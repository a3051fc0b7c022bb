# Reviews

## 2027-01-09, at c264513

### Bug: a program that imports the package can't be released
**Input.** In an empty folder, run `stet new . tool empty` and
`stet add PATH/TO/THIS/FOLDER local/escrow`. Save this as src/main.stet, commit, and run
`stet release`.

```stet
import local/escrow { Bag }

fn main() {
  var bag = Bag<Text>.new()
  bag.add_key("mugs", 4)
  Console.print("{bag.propose([("mugs", -1)]) is :accepted(_)}")
}
```

**Right answer.** The release builds out/main. SPEC.md asks for "a package that other programs
import", README.md says to add it in just this way, and `stet release` is how a program ships.

**What it did.** It exits with 1 and "FAILED: 4 errors. Nothing was built." The first is:

```text
deps/local.escrow/ledger.stet:119:11: error: unproved: This index may be out of range, and
`must not panic` covers it. This is in package `local/escrow`. Its author needs to fix it.
```

README.md's three examples fail in the same way, each in a new project, with 12, 19 and 13 errors in
admission.stet, escrow.stet, ledger.stet and waitlist.stet. Int keys and a variant fail too. Running
`stet prove deps` first doesn't help, nor does `must only panic explicitly` in the caller. Without
the line that proposes, the program above is released.

In an importing project, `stet run`, `stet build` and `stet prove` pass. So does `stet release` in
the package's own folder. slow/importer.sh doesn't try a release.

### Gaps, for the owner to decide
README.md or NOTES.md names each of these. I tried them all, and each could hurt a user.

1. **A long queue takes minutes.** With 100,000 seats, all held, and 100,000 more requests waiting,
   queueing takes 15 s, and confirming the holders two minutes more, though only the last
   confirmation decides anything. A queue of 10,000 whose proposals each name the same 20 keys takes
   14 s to drain.
2. **`set_limits` can be slowed by other keys,** if a waiting proposal names them. With one proposal
   in doubt on each of 100,000 keys, widening each key once takes 67 s. README.md allows this, but
   the ticket and rule 9 in NOTES.md make no exception.
3. **A busy key may never get narrower limits.** Disk is 80 of 100, with +20 open. Limits of 0 to 90
   fail with `:not_now`, and after that's canceled another +20 is accepted, so they fail again. The
   ticket doesn't have this failure. It's the open question in NOTES.md.
4. **An id from another bag is taken as this bag's own,** even if their types of key differ.
   Confirming bag A's proposal 1 in bag B silently applied B's proposal 1, and took 100 to 10.
5. **A later proposal can take what a waiting one needed.** Mugs are 4, with -1 open and -4 waiting.
   A new -1 is accepted. Canceling the first and confirming the new one refuses the -4.
6. **A waiting proposal can grow, and keep its place.** Mugs are 4, with -4 open, and two of -1
   waiting. The first of those is revised to -4, and gets all the mugs when the holder cancels.
7. **An order can be refused by the call that admits its delivery.** Mugs are 0, with limits 0 to 10
   and +10 open. Then -5 waits, and +10 waits. Canceling the first refuses the -5, and admits
   the +10.
8. **A proposal that can never fit may be called undecided.** With a = 1, b = 0 and (a -1, b +1)
   open, (a -1, b -1) waits, and is refused whichever way that's settled.

### What else I tried, without finding a bug
- A built caller against a new model in Python that lists the reachable counts: 5,000 runs of 200
  mixed calls, reading the bag back after each. They had repeated keys, zeros, empty lists, stale
  ids, keys that look alike, and amounts and limits at the ends of an Int. Every answer matched.
- README.md's examples print what it says. An importer runs and proves with 19 types of key.
- Twenty patterns of load, at 10,000 and 40,000, and seven of the quick ones at a million. All the
  slow ones are of the kinds that README.md lists. 20 million proposals in turn stayed within 14 MB.

## 2027-01-09, at 590cd23
I found no new bug. The code is the same as in the review above, so I looked where that didn't.

### Still open: a program that imports the package can't be released
The input above fails as it did, and it also fails with the package at 36c9459, before `set_limits`.
These importers each build, but `stet release` rejects them for unproved guards in the package:

- A server from `stet new . server empty` that proposes, confirms and cancels: 12 errors.
- A page from `stet new . web` that just adds a key and proposes: 5 errors.
- A package that wraps the same two calls in `export fn`s, with `--lib python`: 5 errors. Without
  `--lib`, its release passes.

The last two have an error that the tool above doesn't, so try a fix on them too:
`ledger.stet:28:5: error: unproved: This arithmetic may overflow`.

### A new gap, for the owner to decide
**A key keeps the memory of its busiest moment, after all of its proposals are settled.** This sells
out 1,000 events, one after another, and never has more than 20,000 proposals open:

```stet
import local/escrow { Bag, ProposalId }

fn main() {
  var bag = Bag<Int>.new()
  for event in 0..1000 {
    bag.add_key(event, 20_000)
    var carts = List<ProposalId>()
    for _ in 0..20_000 {
      if bag.propose([(event, -1)]) is :accepted(id) { carts.push(id) }
    }

    for id in carts { _ = bag.confirm(id) }
  }
}
```

Built with `stet build`, it peaks at 1.2 GB, or at 121 MB for 100 events. Canceling in place of
confirming takes as much. It stays within 13 MB if each cart is confirmed at once, or if the rushes
are all on one key. A key can't be removed, so a server that runs for long keeps growing. NOTES.md
says that the bag forgets a settled proposal, but no rule limits its memory, so I don't call this a
bug.

### What else I tried, without finding a bug
- **Other builds.** 280,000 mixed calls gave the same answers in a plain build, a development build
  and JavaScript, and all matched a new model in Python. Amounts were small, around 2^31 and 2^53,
  and at the ends of an Int. The package's tests pass with `--js`, `--wasm` and `--optimized`,
  though the last two skip the test of running out of ids.
- **Callers at once.** A server kept 200 mugs in a shared bag, and 16 clients made 600 proposals,
  and then confirmed and canceled them in random order, with repeats. Just 200 were sold, and no
  decision came twice.
- **Importers.** A page can keep a bag in its state. `stet prove deps` passes, and an importer can
  prove its own claim that confirming an accepted proposal succeeds. A copy of a bag is independent
  of it, and ids that were never given out are unknown.
- **Older callers.** The 66 tests from before `set_limits` pass with today's code.
- **Load.** Each of these took under three seconds: 500,000 keys that differ only in their high
  bits, 100,000 keys of 2 KB with a long common start, one key listed five million times, a million
  refusals from one call, a chain of a million admissions, and a million revisions after a queue of
  a million had left. Smaller runs in JavaScript were quick too.
