// Compares the bag with a model that lists every outcome of the open proposals, and that looks at
// every waiting proposal after each change to an open one or to a limit.
import escrow { Answer, Bag, Counts, Decision, Limits, NotHeld, ProposalId, Revision, UnknownKey }
import random

// The bag's keys. With few of them, and narrow limits, proposals often compete.
type Item = nuts | bolts | pins

table limits_of(key: Item) -> Limits {
  :nuts  => Limits { min: 0, max: 6 }
  :bolts => Limits { min: 1, max: 4 }
  :pins  => Limits { min: -2, max: 5 }
}

const first_count = 3

// A count for each key, in the order of Item.all. It's 0 until the key is added. An i128 has
// room for a count that's outside any limits.
type State = List<i128>

// Confirming some of a proposal adds the opposite amounts to its list, which an Int may not hold.
data Proposal { id: ProposalId, amounts: List<(Item, i128)> }

fn widened(amounts: [(Item, Int)]) -> List<(Item, i128)> {
  amounts.map(((key, amount)) => (key, i128(amount)))
}

type Model {
  limits: Map<Item, Limits> = Map(),
  state: State = [0, 0, 0],
  open: List<Proposal> = [],
  waiting: List<Proposal> = [],
  issued: Int = 0,
}

fn applied(state: State, amounts: [(Item, i128)]) -> State {
  var next = copy state
  for (key, amount) in amounts { next[Int(key)] += amount }
  next
}

// Returns the keys in the order that they're first named.
fn keys_of(amounts: [(Item, i128)]) -> List<Item> {
  var keys = List<Item>()
  for (key, _) in amounts { keys.push_unique(key) }
  keys
}

fn total(key: Item, amounts: [(Item, i128)]) -> i128 { applied([0, 0, 0], amounts)[Int(key)] }

fn Model.remaining(self, id: ProposalId) -> List<(Item, i128)>? {
  proposal = @open.first_where(other => other.id == id)
    else try @waiting.first_where(other => other.id == id)
  totals = keys_of(proposal.amounts).map(key => (key, total(key, proposal.amounts)))
  totals.filter(((_, left)) => left != 0)
}

fn Model.first_unknown(self, amounts: [(Item, Int)]) -> Int? {
  amounts.find_where(((key, _)) => not @limits.has(key))
}

fn Model.pick(self, pick: u8) -> Proposal? {
  live = @open + @waiting
  if live.is_empty() { none } else { live[Int(pick) % live.size] }
}

fn Model.is_within_limits(self, state: State, key: Item) -> Bool {
  @limits[key].min <= state[Int(key)] <= @limits[key].max
}

fn Model.outcomes(self) -> List<State> {
  var states = Set.of([@state])
  for proposal in @open {
    states.extend(states.map(state => applied(state, proposal.amounts)))
  }

  states.into_list()
}

// Returns the keys that these amounts take out of limits after some outcome, and after every one.
fn Model.overruns(self, outcomes: [State], amounts: [(Item, i128)]) -> (List<Item>, List<Item>) {
  ends = outcomes.map(state => applied(state, amounts))
  keys = keys_of(amounts)
  sometimes = keys.filter(key => ends.any(end => not @is_within_limits(end, key)))
  always = keys.filter(key => ends.all(end => not @is_within_limits(end, key)))
  (sometimes, always)
}

fn Model.deciders(self, outcomes: [State], amounts: [(Item, i128)]) -> List<ProposalId> {
  (keys, _) = @overruns(outcomes, amounts)
  changing = @open.filter(proposal => {
    keys.any(key => applied(@state, proposal.amounts)[Int(key)] != @state[Int(key)])
  })

  changing.map(proposal => proposal.id).sorted_by(id => id.number)
}

fn Model.propose(edit self, amounts: [(Item, i128)]) -> Answer<Item> {
  outcomes = @outcomes()
  (sometimes, always) = @overruns(outcomes, amounts)
  if not always.is_empty() { return :impossible(always) }

  @issued += 1
  id = ProposalId { number: @issued }
  if sometimes.is_empty() {
    @open.push(Proposal { id, amounts })
    return :accepted(id)
  }

  @waiting.push(Proposal { id, amounts })
  :undecided(id, @deciders(outcomes, amounts))
}

fn Model.settle(edit self, proposal: Proposal, is_confirmed: Bool) -> List<Decision<Item>> {
  if is_confirmed { @state = applied(@state, proposal.amounts) }
  @open.retain(other => other.id != proposal.id)
  @waiting.retain(other => other.id != proposal.id)
  @reconsider()
}

fn Model.revise(edit self, id: ProposalId, amounts: [(Item, i128)]) -> Revision<Item> {
  others = Model { ..self, open: @open.filter(proposal => proposal.id != id) }
  outcomes = others.outcomes()
  (sometimes, always) = others.overruns(outcomes, amounts)
  if not always.is_empty() { return :impossible(always) }

  if sometimes.is_empty() {
    @open = others.open + [Proposal { id, amounts }]
    @waiting.retain(proposal => proposal.id != id)
    return :accepted(@reconsider())
  }

  deciders = others.deciders(outcomes, amounts)
  at = @waiting.find_where(proposal => proposal.id == id) else return :not_now(deciders)
  @waiting[at].amounts = amounts
  :undecided(deciders)
}

fn Model.confirm_part(edit self, id: ProposalId, amounts: [(Item, i128)]) -> List<Decision<Item>> {
  @state = applied(@state, amounts)
  for edit proposal in @open {
    if proposal.id == id {
      proposal.amounts += amounts.map(((key, amount)) => (key, -amount))
    }
  }

  @reconsider()
}

fn Model.reconsider(edit self) -> List<Decision<Item>> {
  var decisions = List<Decision<Item>>()
  while @decide_oldest() is some(decision) { decisions.push(decision) }
  decisions
}

// Decides the oldest waiting proposal that can be decided. Each call starts again from the front.
fn Model.decide_oldest(edit self) -> Decision<Item>? {
  outcomes = @outcomes()
  for at in 0..@waiting.size {
    (sometimes, always) = @overruns(outcomes, @waiting[at].amounts)
    if not always.is_empty() { return :refused(@waiting.remove(at).id, always) }
    if sometimes.is_empty() {
      proposal = @waiting.remove(at)
      @open.push(proposal)
      return :admitted(proposal.id)
    }
  }

  none
}

type Amount = Int where -4 <= it <= 4
type Quarters = Int where 0 <= it <= 4

// Returns a share of what a proposal has left. Each total is listed in thirds, which fit an Int.
fn Proposal.share(self, quarters: Quarters) -> List<(Item, Int)> {
  var amounts = List<(Item, Int)>()
  for key in keys_of(@amounts) {
    share = total(key, @amounts) * quarters / 4
    for piece in [share / 3, share / 3, share - share / 3 * 2] { amounts.push((key, Int(piece))) }
  }

  amounts
}

// A list that's made up is seldom held, so some are worked out from the proposal that they're for.
type Request = listed(List<(Item, Int)>) | share(Quarters)

fn Request.amounts_for(self, proposal: Proposal) -> List<(Item, Int)> {
  match self {
    :listed(amounts) => amounts
    :share(quarters) => proposal.share(quarters)
  }
}

// N is the type of a call's amounts, counts and limits. A u8 picks one of the proposals that are
// open or waiting. Short proposals and shares have their own cases so that they're drawn often.
type Call<N> =
  | propose_one(Item, N)
  | propose_two(Item, N, Item, N)
  | propose(List<(Item, N)>)
  | confirm(u8)
  | cancel(u8)
  | confirm_part(u8, List<(Item, N)>)
  | confirm_share(u8, Quarters)
  | revise(u8, List<(Item, N)>)
  | revise_to_share(u8, Quarters)
  | add_key(Item, N, N, N)  // Its min, its count and its max.
  | set_limits(Item, N, N)  // Its min and its max.

fn narrow_keys(keys: [Item]) -> List<Call<Int>> {
  keys.map(key => Call<Int>.add_key(key, limits_of(key).min, first_count, limits_of(key).max))
}

// A bag and a model that are given the same calls, and have to agree after each.
type Trial { bag: Bag<Item> = Bag.new(), model: Model = Model {} }

// Makes each call of a new bag and a new model, and returns all the decisions that were made.
fn compare(calls: [Call<Int>]) -> List<Decision<Item>> {
  var trial = Trial {}
  calls.flat_map(call => trial.make(call))
}

// Small numbers would seldom do as new limits, so here they say how far those are from the first.
fn compare_small(first_keys: [Item], calls: [Call<Amount>]) {
  var trial = Trial {}
  for call in narrow_keys(first_keys) { _ = trial.make(call) }
  for call in calls {
    _ = if call is :set_limits(key, m, n) {
      trial.make(:set_limits(key, limits_of(key).min + m, limits_of(key).max + n))
    } else {
      trial.make_with(call, amount => amount)
    }
  }
}

fn Trial.make(edit self, call: Call<Int>) -> List<Decision<Item>> { @make_with(call, n => n) }

fn Trial.make_with<N: Plain>(edit self, call: Call<N>, int: fn(N) -> Int) -> List<Decision<Item>> {
  var decisions = List<Decision<Item>>()
  match call {
    :propose_one(a, m) => @propose([(a, int(m))])
    :propose_two(a, m, b, n) => @propose([(a, int(m)), (b, int(n))])
    :propose(all) => @propose(as_ints(all, int))
    :confirm(pick) => decisions = @settle(pick, true)
    :cancel(pick) => decisions = @settle(pick, false)
    :confirm_part(pick, all) => decisions = @confirm_part(pick, :listed(as_ints(all, int)))
    :confirm_share(pick, quarters) => decisions = @confirm_part(pick, :share(quarters))
    :revise(pick, all) => decisions = @revise(pick, :listed(as_ints(all, int)))
    :revise_to_share(pick, quarters) => decisions = @revise(pick, :share(quarters))
    :add_key(key, low, count, high) =>
      @add_key(key, int(count), Limits { min: int(low), max: int(high) })
    :set_limits(key, low, high) =>
      decisions = @set_limits(key, Limits { min: int(low), max: int(high) })
  }

  @expect_same_state()
  decisions
}

fn as_ints<N: Plain>(amounts: [(Item, N)], int: fn(N) -> Int) -> List<(Item, Int)> {
  amounts.map(((key, amount)) => (key, int(amount)))
}

fn Trial.add_key(edit self, key: Item, count: Int, limits: Limits) {
  if @model.limits.has(key) {
    expect @bag.add_key(key, count, limits) fails :already_added
  } else if count < limits.min or count > limits.max {
    expect @bag.add_key(key, count, limits) fails :outside_limits
  } else {
    expect @bag.add_key(key, count, limits) succeeds
    @model.limits[key] = limits
    @model.state[Int(key)] = count
  }
}

fn Trial.set_limits(edit self, key: Item, limits: Limits) -> List<Decision<Item>> {
  var changed = copy @model
  changed.limits[key] = limits
  if not @model.limits.has(key) {
    expect @bag.set_limits(key, limits) fails :unknown_key
  } else if not changed.is_within_limits(@model.state, key) {
    expect @bag.set_limits(key, limits) fails :count_outside
  } else if @model.outcomes().any(state => not changed.is_within_limits(state, key)) {
    changing = @model.open.filter(proposal => total(key, proposal.amounts) != 0)
    expect @bag.set_limits(key, limits) fails :not_now(open)
      and open == changing.map(proposal => proposal.id).sorted_by(id => id.number)
  } else {
    @model = changed
    decisions = @bag.set_limits(key, limits)
    expect decisions == @model.reconsider()
    return decisions
  }

  []
}

fn Trial.propose(edit self, amounts: [(Item, Int)]) {
  if @model.first_unknown(amounts) is some(first) {
    expect @bag.propose(amounts) fails UnknownKey { position } and position == first
  } else {
    expect @bag.propose(amounts) == @model.propose(widened(amounts))
  }
}

fn Trial.settle(edit self, pick: u8, is_confirmed: Bool) -> List<Decision<Item>> {
  proposal = @model.pick(pick) else return []
  if is_confirmed and @model.waiting.has(proposal) {
    expect @bag.confirm(proposal.id) fails :still_waiting
    return []
  }

  decisions = if is_confirmed { @bag.confirm(proposal.id) } else { @bag.cancel(proposal.id) }
  expect decisions == @model.settle(proposal, is_confirmed)
  expect @bag.confirm(proposal.id) fails :unknown_proposal
  expect @bag.cancel(proposal.id) fails :unknown_proposal
  expect @bag.confirm_part(proposal.id, []) fails :unknown_proposal
  expect @bag.revise(proposal.id, []) fails :unknown_proposal
  decisions
}

fn Trial.confirm_part(edit self, pick: u8, request: Request) -> List<Decision<Item>> {
  proposal = @model.pick(pick) else return []
  amounts = request.amounts_for(proposal)
  first_not_held = amounts.find_where(((key, _)) => {
    (asked, left) = (total(key, widened(amounts)), total(key, proposal.amounts))
    not (0 <= asked <= left or left <= asked <= 0)
  })

  if @model.waiting.has(proposal) {
    expect @bag.confirm_part(proposal.id, amounts) fails :still_waiting
  } else if @model.first_unknown(amounts) is some(first) {
    expect @bag.confirm_part(proposal.id, amounts) fails UnknownKey { position }
      and position == first
  } else if first_not_held is some(first) {
    expect @bag.confirm_part(proposal.id, amounts) fails NotHeld { position } and position == first
  } else {
    decisions = @bag.confirm_part(proposal.id, amounts)
    expect decisions == @model.confirm_part(proposal.id, widened(amounts))
    return decisions
  }

  []
}

fn Trial.revise(edit self, pick: u8, request: Request) -> List<Decision<Item>> {
  proposal = @model.pick(pick) else return []
  amounts = request.amounts_for(proposal)
  if @model.first_unknown(amounts) is some(first) {
    expect @bag.revise(proposal.id, amounts) fails UnknownKey { position } and position == first
    return []
  }

  is_less = request is :share(_) and @model.open.has(proposal)
  answer = @bag.revise(proposal.id, amounts)
  expect answer == @model.revise(proposal.id, widened(amounts))
  expect not is_less or answer is :accepted(_)
  if answer is :accepted(decisions) { decisions } else { [] }
}

fn Trial.expect_same_state(self) {
  outcomes = @model.outcomes()
  for key in Item.all {
    expect @bag.limits(key) == @model.limits.get(key)
    if not @model.limits.has(key) {
      expect @bag.counts(key) is none
      continue
    }

    expect outcomes.all(state => @model.is_within_limits(state, key))
    reachable = outcomes.map(state => state[Int(key)]).sorted()
    (lowest, highest) = (Int(reachable[0]), Int(reachable[reachable.size - 1]))
    count = Int(@model.state[Int(key)])
    expect @bag.counts(key) == Counts { lowest, count, highest }
  }

  for number in 0..=@model.issued + 1 {
    id = ProposalId { number }
    waiting = @model.waiting.first_where(proposal => proposal.id == id)
    expect @bag.is_open(id) == @model.open.any(proposal => proposal.id == id)
    expect @bag.is_waiting(id) == (waiting is not none)
    expect @bag.remaining(id) == @model.remaining(id)
    expect @bag.waiting_on(id)
      == waiting.map(proposal => @model.deciders(outcomes, proposal.amounts))
  }
}

// A run that decides few waiting proposals would agree with the model too easily.
fn expect_admitted_and_refused(decisions: [Decision<Item>], at_least: Int) {
  expect decisions.count(decision => decision is :admitted(_)) >= at_least
  expect decisions.count(decision => decision is :refused(_, _)) >= at_least
}

test "the bag agrees with the model" (calls: List<Call<Amount>>) { compare_small(Item.all, calls) }

test "the bag agrees with the model when keys are added along the way" (
  first_keys: List<Item>,
  calls: List<Call<Amount>>,
) {
  compare_small(first_keys, calls)
}

// Generated lists are often too short to build up a queue.
test "the bag agrees with the model over long runs, with many admitted and many refused" {
  var decisions = List<Decision<Item>>()
  for seed in 0..20 {
    var rng = random.new(seed)
    decisions += compare(narrow_keys(Item.all) + List.filled_by(200, _ => narrow_call(edit rng)))
  }

  expect_admitted_and_refused(decisions, at_least: 100)
}

test "the bag agrees with the model when a key is added to a busy bag" {
  var late_refusals = 0
  for seed in 0..20 {
    var rng = random.new(seed)
    var calls = List.filled_by(120, _ => narrow_call(edit rng))
    calls.insert(20, :add_key(:bolts, -1, 0, 4))
    calls.insert(40, :add_key(:pins, -4, -2, -1))
    late_refusals += compare(narrow_keys([:nuts]) + calls)
      .count(decision => decision is :refused(_, keys) and not keys.has(:nuts))
  }

  expect late_refusals >= 20
}

fn narrow_call(edit rng: random.Rng) -> Call<Int> {
  (a, b) = (Item.all[rng.below(3)], Item.all[rng.below(3)])
  (m, n) = (rng.below(7) - 3, rng.below(7) - 3)
  match rng.below(8) {
    0..=2 => :propose([(a, m)])
    3..=4 => :propose([(a, m), (b, n)])
    5..=6 => :confirm(u8(rng.below(256)))
    else => :cancel(u8(rng.below(256)))
  }
}

const least = Int.min_value()
const most = Int.max_value()

// Between them, these put a limit and a count at each end of an Int.
fn wide_keys() -> List<Call<Int>> {
  [
    :add_key(:nuts, least, least, most),
    :add_key(:bolts, 0, most, most),
    :add_key(:pins, least, -1, 0),
  ]
}

// Each open proposal may double the model's outcomes when the amounts are all different.
type FewCalls = List<Call<Int>> where it.size <= 12

// The lists are short, so each input has two runs.
test "the bag agrees with the model for any amounts and limits" (
  first: FewCalls,
  calls: FewCalls,
  other_first: FewCalls,
  other_calls: FewCalls,
) {
  compare_wide(first, calls)
  compare_wide(other_first, other_calls)
}

// Any keys that the first list adds take the place of the wide ones.
fn compare_wide(first: FewCalls, calls: FewCalls) {
  _ = compare(first.filter(call => call is :add_key(_, _, _, _)) + wide_keys() + calls)
}

test "the bag agrees with the model when amounts at the ends of an Int wait, and are decided" {
  var decisions = List<Decision<Item>>()
  for seed in 0..40 {
    var rng = random.new(seed)
    decisions += compare(wide_keys() + List.filled_by(150, _ => wide_call(edit rng)))
  }

  expect_admitted_and_refused(decisions, at_least: 100)
}

// A key that's listed twice may have a total that no Int holds.
fn wide_call(edit rng: random.Rng) -> Call<Int> {
  ends = [least, least + 1, least / 2, most / 2, most - 1, most]
  match rng.below(8) {
    0..=4 =>
      :propose(List.filled_by(1 + rng.below(2), _ => (Item.all[rng.below(3)], ends[rng.below(6)])))
    5..=6 => :confirm(u8(rng.below(256)))
    else => :cancel(u8(rng.below(256)))
  }
}

// Adds every key, and then takes some turns. Returns the decisions that those return.
fn long_run(
  seed: Int,
  is_wide: Bool,
  turns: Int,
  take_turn: fn(edit Trial, edit random.Rng, Int) -> List<Decision<Item>>,
) -> List<Decision<Item>> {
  var rng = random.new(seed), trial = Trial {}, decisions = List<Decision<Item>>()
  for call in if is_wide { wide_keys() } else { narrow_keys(Item.all) } { _ = trial.make(call) }
  for turn in 0..turns { decisions.append(take_turn(edit trial, edit rng, turn)) }
  decisions
}

// Makes long runs of calls, with small amounts and with wide ones, and edits some proposal after
// each call. Returns the decisions that the edits made.
fn decisions_of_edits(is_part_on_turn: fn(Int) -> Bool) -> List<Decision<Item>> {
  var decisions = List<Decision<Item>>()
  for seed in 0..40 {
    is_wide = seed % 2 == 0
    decisions += long_run(seed, is_wide, turns: 80, (edit trial, edit rng, turn) => {
      _ = trial.make(random_call(edit rng, is_wide))
      trial.make(random_edit(edit rng, is_wide, is_part_on_turn(turn)))
    })
  }

  decisions
}

fn random_call(edit rng: random.Rng, is_wide: Bool) -> Call<Int> {
  if is_wide { wide_call(edit rng) } else { narrow_call(edit rng) }
}

// Returns a part or a revision, whose amounts are either like a proposal's or a share.
fn random_edit(edit rng: random.Rng, is_wide: Bool, is_part: Bool) -> Call<Int> {
  if random_call(edit rng, is_wide) is :propose(amounts) {
    pick = u8(rng.below(256))
    return if is_part { :confirm_part(pick, amounts) } else { :revise(pick, amounts) }
  }

  (quarters, pick) = (Quarters(rng.below(5)), u8(rng.below(256)))
  if is_part { :confirm_share(pick, quarters) } else { :revise_to_share(pick, quarters) }
}

test "the bag agrees with the model over long runs in which parts admit and refuse many" {
  decisions = decisions_of_edits(is_part_on_turn: _ => true)
  expect_admitted_and_refused(decisions, at_least: 20)
}

test "the bag agrees with the model over long runs of revisions, with and without parts" {
  has_parts = each(false, true)
  decisions = decisions_of_edits(is_part_on_turn: turn => has_parts and turn % 2 == 0)
  expect_admitted_and_refused(decisions, at_least: 20)
}

// Most of these are close to the counts that the key could reach, or at the ends of an Int.
fn random_limits(edit rng: random.Rng, bag: Bag<Item>, is_wide: Bool) -> Call<Int> {
  key = Item.all[rng.below(3)]
  counts = bag.counts(key) else panic("the key was added")
  (min, max) = if is_wide {
    (
      [least, least / 2, counts.lowest][rng.below(3)],
      [most, most / 2, counts.highest][rng.below(3)],
    )
  } else {
    (counts.lowest + 1 - rng.below(4), counts.highest - 1 + rng.below(4))
  }

  :set_limits(key, min, max)
}

test "the bag agrees with the model over long runs in which new limits admit and refuse many" {
  is_wide = each(false, true)
  var decisions = List<Decision<Item>>()
  for seed in 0..100 {
    decisions += long_run(seed, is_wide, turns: 60, (edit trial, edit rng, turn) => {
      (pick, quarters) = (u8(rng.below(256)), Quarters(rng.below(5)))
      call: Call<Int> = match rng.below(8) {
        0 => :revise_to_share(pick, quarters)
        1 => :confirm_share(pick, quarters)
        // The widest amounts seldom fit beside another, whatever the limits are.
        2..=4 if is_wide => :propose([(Item.all[rng.below(3)], [least, most][rng.below(2)] / 4)])
        else => random_call(edit rng, is_wide)
      }

      _ = trial.make(call)
      if turn % 3 != 2 { return [] }  // This lets a queue build up.
      trial.make(random_limits(edit rng, trial.bag, is_wide))
    })
  }

  expect_admitted_and_refused(decisions, at_least: 20)
}
