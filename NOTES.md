# Notes

## Rules that must always hold
1. No count leaves its limits, under any mix of revisions, parts, confirmations, cancellations and
   changes of limits.
2. Confirming what an open proposal has left, or any part of it, never fails. It changes each count
   by just that much, and nothing else changes a count. Nothing is applied twice, and neither
   canceling nor revising undoes a confirmed part.
3. A proposal or a revision is accepted for all of its keys or for none.
4. The lowest and highest counts are the ones that a key could really reach.
5. A proposal or a revision that's safe is accepted, and one that could still fit isn't called
   impossible. A revision is judged as a new proposal would be, with its own old amounts left out.
6. Waiting proposals are reconsidered in arrival order, after each settlement, part, accepted
   revision or change of limits. None is lost, or left waiting once it can be decided.
7. `waiting_on` names every open proposal that could decide a waiting one by being settled, revised
   or partly confirmed next. An undecided answer has that list as it was then, and later calls can
   add to it.
8. A waiting proposal is judged by the same rule as a new one. It isn't refused if it fits the
   confirmed counts, or passed over for a later waiting one that asks for as much.
9. A settlement, a revision, a part or a change of limits isn't slowed by waiting proposals that
   have plenty of room in its keys, or that stay in doubt on them, however long the queue is. Nor
   is it slowed by the number of other keys, even if one waiting proposal names them all, unless it
   decides that proposal.
10. An open proposal never loses what it holds by asking to revise. Asking for less, with each key
    between 0 and what's left, is always accepted.
11. Changing a key's limits never changes a confirmed count, another key's limits or what an open
    proposal has left. A change that fails leaves the bag just as it was.
12. A program that imports the package can be released, whatever its type of key.
13. A key's memory follows the proposals that are open or waiting on it now, and not its busiest
    moment. So does the bag's, apart from a fixed amount for each key.

## Other rules
- A change of limits that fails with `:not_now` isn't kept, so a key that's always busy may never
  get narrower limits. A waiting proposal never stops a change. If the new limits put it out of
  reach, it's refused, and changing them back doesn't bring it back.
- If a proposal, a revision or a part lists a key more than once, only the total counts. An empty
  list is allowed, and so is a total of 0, whose key doesn't make a proposal matter to others.
- Ids count up from 1 in arrival order, and an impossible proposal gets none. The bag forgets one
  that's settled or refused, so settling it again fails with `:unknown_proposal`. Another bag takes
  an id for its own proposal of that number, even if its type of key is different.
- Later proposals and revisions that are safe can keep a waiting one waiting for good, or take what
  it needed, so that it's refused.
- A proposal that needs an open one confirmed for one key, and canceled for another, waits until
  that one is settled, and is refused then.
- A waiting addition doesn't count. A withdrawal that needs one is impossible, or is refused in its
  turn, even if the same call admits that addition just after it.
- A revision may add keys, drop keys or change signs. The proposal keeps its id, and so its age. So
  a waiting one can ask for more, and still be served ahead of those that came after it.
- In a part, each key's total must lie between 0 and what the proposal has left for it, inclusive.
  The proposal stays open, even with nothing left, until it's confirmed or canceled.
