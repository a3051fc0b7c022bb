# Notes

## Open questions about the spec
- **May a proposal pass one that's waiting?** The spec only orders the waiting ones. Here a waiting
  proposal sets nothing aside, so any later one that's safe is accepted. A steady stream of small
  proposals can therefore keep a large one waiting for good, or take what it needed, so that it's
  refused. The alternative is to make a safe proposal wait behind an earlier one for the same key.
- **Is "impossible" judged over all the keys together?** Here each key is judged by its own lowest
  and highest count. A proposal that needs an open one confirmed for one key, and canceled for
  another, is undecided until that one is settled, and is refused then. Judging the keys together is
  NP-hard.
- **Which open proposals "matter"?** Here, all that change a key on which the proposal is still in
  doubt. That may name one that's too small to tip the answer, and telling those apart is the subset
  sum problem. It leaves out those on its other keys, which can come to matter if a later proposal
  puts such a key in doubt. The alternative is to name all that change any of its keys.
- **Should a waiting addition count?** Here only open proposals do. A withdrawal that needs a
  waiting addition is impossible, or is refused in its turn, even if that addition is admitted just
  after it. The alternative is to let it wait on a proposal that isn't open.
- **Should a bag refuse another bag's id?** Here an id doesn't say which bag it came from, so giving
  it to the wrong bag settles whichever proposal has that number there. The alternative is for each
  bag to be given a name when it's made, which its ids carry.
- **How many proposals may wait for the same key?** The spec gives no sizes. Such a queue takes
  quadratic time to drain (README.md). Doing better would take a tree of each key's waiting amounts,
  and an undecided answer that names only some of the proposals that matter.

## Rules that must always hold
1. No count leaves its limits, whichever open proposals are confirmed or canceled, in any order.
2. Confirming an accepted proposal never fails. It changes each count by just what was proposed,
   once, and nothing else changes a count.
3. A proposal is accepted for all of its keys or for none.
4. The lowest and highest counts are the ones that a key could really reach.
5. A proposal that's safe is accepted, and one that could still fit isn't called impossible.
6. Waiting proposals are reconsidered in arrival order. None is lost, or left waiting once it can
   be decided.
7. `waiting_on` names every open proposal that could decide a waiting one by being settled next. An
   undecided answer has that list as it was then, and later calls can add to it.
8. A waiting proposal is judged by the same rule as a new one. It isn't refused if it fits the
   confirmed counts, or passed over for a later waiting one that asks for as much.
9. A settlement isn't slowed by waiting proposals that have plenty of room in its keys.

## Other rules
- Both limits are inclusive, and either may be negative. A key can't be removed, and its limits
  can't be changed. For a quota that changes, count what's free and propose changes to that.
- Adding a key again fails with `:already_added`, even if the count is outside the limits too.
- If a proposal lists a key more than once, only the total has to fit. An empty proposal is
  accepted, and so is a total of 0, whose key doesn't make it matter to others.
- Ids count up from 1 in arrival order, and an impossible proposal gets none. Named proposals are
  listed oldest first, and impossible keys in the order that the proposal first listed them.
- The bag forgets a proposal that's settled or refused, so settling it again fails with
  `:unknown_proposal`.
