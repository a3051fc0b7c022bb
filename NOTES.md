# Notes

## Open questions about the spec
- **May a proposal pass one that's waiting?** The spec only orders the waiting ones. Here a waiting
  proposal sets nothing aside, so any later one that's safe is accepted. A steady stream of small
  proposals can therefore keep a large one waiting for good. Its owner can cancel it.
- **Is "impossible" judged over all the keys together?** Here each key is judged by its own lowest
  and highest count. A proposal that needs an open one confirmed for one key, and canceled for
  another, is undecided until that one is settled, and is refused then. Judging the keys together is
  NP-hard.
- **Which open proposals "matter"?** Here, all that change a key on which the proposal is still in
  doubt. That misses none, but may name one that's too small to tip the answer. Telling those apart
  is the subset sum problem.

## Rules that must always hold
1. No count leaves its limits, whichever open proposals are confirmed or canceled, in any order.
2. Confirming an accepted proposal never fails. It changes each count by just what was proposed,
   once, and nothing else changes a count.
3. A proposal is accepted for all of its keys or for none.
4. The lowest and highest counts are the ones that a key could really reach.
5. A proposal that's safe is accepted, and one that could still fit isn't called impossible.
6. Waiting proposals are reconsidered in arrival order. None is lost, or left waiting once it can
   be decided.
7. An undecided proposal is told of every open proposal that could decide it.
