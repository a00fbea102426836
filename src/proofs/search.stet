// Lemmas for the claims in search.stet.
//
// After each step, every route is a real set of the bids so far, and every allowed set of those
// bids is matched by a route that has its level and is no worse.
part of search

spec data Standing { level: Int, score: Score }

// How far the search has got.
spec data Progress { bids: [Bid], outlook: Outlook, decided: Int, day: Int }

spec fn Route.standing(self) -> Standing {
  Cost { short, below_reserve, cents, loads } = @cost
  Standing { level: @level, score: Score { short, below_reserve, cents, loads } }
}

spec fn Standing.plus(self, bid: Bid, is_taken: Bool) -> Standing {
  if not is_taken { return self }
  score = Score { ..@score, cents: @score.cents + bid.price.units, loads: @score.loads + 1 }
  Standing { level: @level + bid.load.liters, score }
}

spec fn Standing.washed(self, outlook: Outlook, day: Int) -> Standing {
  require 0 <= day < outlook.plan.flows.size

  flow = outlook.plan.flows[day]
  filled = min(@level + flow.delivered, outlook.plan.capacity)
  level = max(0, filled - flow.needed)
  if day >= outlook.window { return Standing { level, score: @score } }
  short = @score.short + max(0, flow.needed - filled)
  below_reserve = @score.below_reserve + max(0, outlook.reserve - level)
  Standing { level, score: Score { ..@score, short, below_reserve } }
}

spec fn Route.matches(self, standing: Standing) -> Bool {
  @level == standing.level and not standing.score.is_better_than(@standing().score)
}

spec fn has_match(routes: [Route], standing: Standing) -> Bool {
  any route in routes { route.matches(standing) }
}

// ## One step of one route

spec fn decides(next: Route, route: Route, bid: Bid, is_taken: Bool) -> Bool {
  next.standing() == route.standing().plus(bid, is_taken)
    and next.choices.is_after(route.choices, is_taken)
}

spec fn is_decided_from(next: Route, routes: [Route], bid: Bid) -> Bool {
  any route in routes {
    decides(next, route, bid, false) or decides(next, route, bid, true)
  }
}

spec fn washes(next: Route, route: Route, outlook: Outlook, day: Int) -> Bool {
  require 0 <= day < outlook.plan.flows.size

  next.standing() == route.standing().washed(outlook, day) and next.choices == route.choices
}

spec fn is_washed_from(
  next: Route,
  routes: [Route],
  outlook: Outlook,
  day: Int,
  highest: Int,
) -> Bool {
  require 0 <= day < outlook.plan.flows.size

  any route in routes { route.level <= highest and washes(next, route, outlook, day) }
}

// ## One step of one set

spec fn standing_on(set: [Bid], outlook: Outlook, day: Int) -> Standing {
  opaque

  if not (0 <= day <= outlook.plan.flows.size) {
    return Standing { level: 0, score: score_of(set, outlook, 0) }
  }

  level = dawn_with(outlook.plan, loads_of(set), day) + brought(loads_of(set), day)
  Standing { level, score: score_of(set, outlook, min(day, outlook.window)) }
}

// Whether the set adds to no overflow before that day.
spec fn fits_before(set: [Bid], plan: Plan, end: Int) -> Bool {
  opaque

  every day in 0..min(end, plan.flows.size) {
    spill_with(plan, loads_of(set), day) <= spill(plan, no_load, day)
  }
}

spec fn highest_on(plan: Plan, day: Int) -> Int {
  require 0 <= day < plan.flows.size

  plan.capacity + spill(plan, no_load, day) - plan.flows[day].delivered
}

proof fn fits_one_more_day(set: [Bid], outlook: Outlook, day: Int) {
  require 0 <= day < outlook.plan.flows.size

  spec plan = outlook.plan
  claim fits_before(set, plan, day + 1)
    == (fits_before(set, plan, day)
      and standing_on(set, outlook, day).level <= highest_on(plan, day))
}

proof fn adds_one_bid(set: [Bid], bid: Bid) {
  claim every day: Int {
    brought(loads_of(set + [bid]), day) == brought(loads_of(set), day) + share_on(bid.load, day)
  }
}

proof fn changes_no_earlier_dawn(set: [Bid], bid: Bid, plan: Plan, day: Int) {
  require 0 <= day <= bid.load.day and day <= plan.flows.size
  claim dawn_with(plan, loads_of(set + [bid]), day) == dawn_with(plan, loads_of(set), day)

  adds_one_bid(set, bid)
  if day > 0 { changes_no_earlier_dawn(set, bid, plan, day - 1) }
}

proof fn taking_a_bid(set: [Bid], bid: Bid, outlook: Outlook) {
  spec (day, plan) = (bid.load.day, outlook.plan)

  require 0 <= day < plan.flows.size

  claim standing_on(set + [bid], outlook, day) == standing_on(set, outlook, day).plus(bid, true)
  claim fits_before(set + [bid], plan, day) == fits_before(set, plan, day)

  adds_one_bid(set, bid)
  prove every earlier in 0..=day {
    dawn_with(plan, loads_of(set + [bid]), earlier) == dawn_with(plan, loads_of(set), earlier)
  } by {
    changes_no_earlier_dawn(set, bid, plan, earlier)
  }
}

proof fn ending_a_day(set: [Bid], outlook: Outlook, day: Int) {
  require 0 <= day < outlook.plan.flows.size and every bid in set { bid.load.day <= day }
  claim standing_on(set, outlook, day + 1) == standing_on(set, outlook, day).washed(outlook, day)

  prove brought(loads_of(set), day + 1) == 0
}

proof fn chooses_from_the_first(bids: [Bid], taken: [Bool], day: Int) {
  require taken.size <= bids.size and every at in 0..taken.size { bids[at].load.day <= day }
  claim every bid in chosen(bids, taken) { bid.load.day <= day }

  if taken.size > 0 { chooses_from_the_first(bids, taken[..taken.size - 1], day) }
}

// ## All the routes and all the sets

spec fn Progress.is_real(self, route: Route, shelf: [Choices]) -> Bool {
  taken = route.choices.answers(shelf)
  route.choices.shelved <= shelf.size
    and taken.size == @decided
    and fits_before(chosen(@bids, taken), @outlook.plan, @day)
    and route.standing() == standing_on(chosen(@bids, taken), @outlook, @day)
}

spec fn Progress.are_real(self, routes: [Route], shelf: [Choices]) -> Bool {
  opaque

  every route in routes { @is_real(route, shelf) }
}

spec fn Progress.is_covered(self, taken: [Bool], routes: [Route]) -> Bool {
  taken.size != @decided
    or not fits_before(chosen(@bids, taken), @outlook.plan, @day + 1)
    or has_match(routes, standing_on(chosen(@bids, taken), @outlook, @day))
}

spec fn Progress.miss_nothing(self, routes: [Route]) -> Bool {
  opaque

  every taken: List<Bool> { @is_covered(taken, routes) }
}

spec fn is_on_track(
  routes: [Route],
  shelf: [Choices],
  bids: [Bid],
  outlook: Outlook,
  decided: Int,
  day: Int,
) -> Bool {
  now = Progress { bids, outlook, decided, day }
  now.are_real(routes, shelf) and now.miss_nothing(routes)
}

proof fn starts_on_track(start: Route, bids: [Bid], outlook: Outlook) {
  require start == Route { level: outlook.plan.opening, cost: Cost {}, choices: Choices {} }
  claim is_on_track([start], [], bids, outlook, 0, 0)

  prove start.standing() == standing_on([], outlook, 0)
  prove has_match([start], standing_on([], outlook, 0))
}

// What `decide_on` does.
spec fn are_decided(after: [Route], before: [Route], bid: Bid, highest: Int) -> Bool {
  opaque

  every next in after { is_decided_from(next, before, bid) }
    and every route in before { has_match(after, route.standing()) }
    and every route in before {
      route.level + bid.load.liters > highest or has_match(after, route.standing().plus(bid, true))
    }
}

proof fn deciding_stays_on_track(after: [Route], before: [Route], shelf: [Choices], was: Progress) {
  spec (bids, outlook, decided, day) = (was.bids, was.outlook, was.decided, was.day)

  require 0 <= decided < bids.size
    and bids[decided].load.day == day
    and 0 <= day < outlook.plan.flows.size
  require is_on_track(before, shelf, bids, outlook, decided, day)
  require are_decided(after, before, bids[decided], highest_on(outlook.plan, day))

  claim is_on_track(after, shelf, bids, outlook, decided + 1, day)

  (bid, now) = (bids[decided], Progress { ..was, decided: decided + 1 })
  prove every next in after { now.is_real(next, shelf) } by {
    route = before.first_where(it => decides(next, it, bid, false) or decides(next, it, bid, true))
    if route is some(from) {
      decided_is_real(next, from, decides(next, from, bid, true), shelf, was)
    }
  }

  prove every taken: List<Bool> { now.is_covered(taken, after) } by {
    if taken.size == decided + 1 {
      prove was.is_covered(taken[..decided], before)
      decided_is_covered(taken, after, before, was)
    }
  }
}

proof fn decided_is_real(
  next: Route,
  route: Route,
  is_taken: Bool,
  shelf: [Choices],
  was: Progress,
) {
  require 0 <= was.decided < was.bids.size and 0 <= was.day < was.outlook.plan.flows.size

  spec bid = was.bids[was.decided]

  require bid.load.day == was.day
    and was.is_real(route, shelf)
    and decides(next, route, bid, is_taken)

  claim Progress { ..was, decided: was.decided + 1 }.is_real(next, shelf)

  taken = route.choices.answers(shelf)
  choices.adds_an_answer(next.choices, route.choices, is_taken, shelf)
  prove (taken + [is_taken])[..taken.size] == taken
  taking_a_bid(chosen(was.bids, taken), bid, was.outlook)
}

proof fn decided_is_covered(taken: [Bool], after: [Route], before: [Route], was: Progress) {
  spec (bids, outlook, decided, day) = (was.bids, was.outlook, was.decided, was.day)

  require 0 <= decided < bids.size
    and bids[decided].load.day == day
    and 0 <= day < outlook.plan.flows.size
  require taken.size == decided + 1 and was.is_covered(taken[..decided], before)
  require are_decided(after, before, bids[decided], highest_on(outlook.plan, day))

  claim Progress { ..was, decided: decided + 1 }.is_covered(taken, after)

  (bid, set) = (bids[decided], chosen(bids, taken[..decided]))
  taking_a_bid(set, bid, outlook)
  fits_one_more_day(set, outlook, day)
  fits_one_more_day(set + [bid], outlook, day)
  prove chosen(bids, taken) == if taken[decided] { set + [bid] } else { set }
  standing = standing_on(set, outlook, day)
  if before.first_where(it => it.matches(standing)) is some(route) {
    wanted = route.standing().plus(bid, taken[decided])
    if after.first_where(it => it.matches(wanted)) is some(next) {
      prove next.matches(standing.plus(bid, taken[decided]))
    }
  }
}

// What `end_day` does.
spec fn are_washed(
  after: [Route],
  before: [Route],
  outlook: Outlook,
  day: Int,
  highest: Int,
) -> Bool {
  opaque

  0 <= day < outlook.plan.flows.size
    and every next in after { is_washed_from(next, before, outlook, day, highest) }
    and every route in before {
      route.level > highest or has_match(after, route.standing().washed(outlook, day))
    }
}

proof fn washing_stays_on_track(after: [Route], before: [Route], shelf: [Choices], was: Progress) {
  spec (bids, outlook, decided, day) = (was.bids, was.outlook, was.decided, was.day)

  require 0 <= decided <= bids.size and 0 <= day < outlook.plan.flows.size
  require every at in 0..decided { bids[at].load.day <= day }
  require is_on_track(before, shelf, bids, outlook, decided, day)
  require are_washed(after, before, outlook, day, highest_on(outlook.plan, day))

  claim is_on_track(after, shelf, bids, outlook, decided, day + 1)

  (now, highest) = (Progress { ..was, day: day + 1 }, highest_on(outlook.plan, day))
  prove every next in after { now.is_real(next, shelf) } by {
    route = before.first_where(it => it.level <= highest and washes(next, it, outlook, day))
    if route is some(from) {
      prove was.is_real(from, shelf)
      taken = from.choices.answers(shelf)
      chooses_from_the_first(bids, taken, day)
      ending_a_day(chosen(bids, taken), outlook, day)
      fits_one_more_day(chosen(bids, taken), outlook, day)
    }
  }

  prove every taken: List<Bool> { now.is_covered(taken, after) } by {
    if taken.size == decided {
      prove was.is_covered(taken, before)
      chooses_from_the_first(bids, taken, day)
      washed_is_matched(chosen(bids, taken), after, before, outlook, day)
    }
  }
}

proof fn washed_is_matched(
  set: [Bid],
  after: [Route],
  before: [Route],
  outlook: Outlook,
  day: Int,
) {
  require 0 <= day < outlook.plan.flows.size and every bid in set { bid.load.day <= day }
  require are_washed(after, before, outlook, day, highest_on(outlook.plan, day))

  spec standing = standing_on(set, outlook, day)
  claim if fits_before(set, outlook.plan, day + 2) { fits_before(set, outlook.plan, day + 1) }
  claim if fits_before(set, outlook.plan, day + 1) and has_match(before, standing) {
    has_match(after, standing_on(set, outlook, day + 1))
  }

  ending_a_day(set, outlook, day)
  fits_one_more_day(set, outlook, day)
  if before.first_where(it => it.matches(standing)) is some(route) {
    wanted = route.standing().washed(outlook, day)
    if after.first_where(it => it.matches(wanted)) is some(next) {
      prove next.matches(standing.washed(outlook, day))
    }
  }
}

// What `shelve` does.
spec fn are_shelved(
  after: [Route],
  shelf: [Choices],
  before: [Route],
  old_shelf: [Choices],
) -> Bool {
  shelf == old_shelf + before.map(route => route.choices)
    and after.size == before.size
    and every at, route in after {
      route.level == before[at].level
        and route.cost == before[at].cost
        and route.choices.shelved == old_shelf.size + at + 1
        and route.choices.latest == 1
    }
}

proof fn shelving_stays_on_track(
  after: [Route],
  shelf: [Choices],
  before: [Route],
  old_shelf: [Choices],
  now: Progress,
) {
  require are_shelved(after, shelf, before, old_shelf)
  require now.are_real(before, old_shelf) and now.miss_nothing(before)
  claim now.are_real(after, shelf) and now.miss_nothing(after)

  prove every at in 0..after.size { now.is_real(after[at], shelf) } by {
    prove now.is_real(before[at], old_shelf)
    choices.shelving_keeps_answers(after[at].choices, shelf, before[at].choices, old_shelf)
  }

  prove every taken: List<Bool> { now.is_covered(taken, after) } by {
    prove now.is_covered(taken, before)
    standing = standing_on(chosen(now.bids, taken), now.outlook, now.day)
    if before.find_where(it => it.matches(standing)) is some(at) {
      prove after[at].matches(standing)
    }
  }
}

proof fn ends_with_the_best(
  best: Route,
  routes: [Route],
  shelf: [Choices],
  bids: [Bid],
  outlook: Outlook,
) {
  spec days = outlook.plan.flows.size

  require is_on_track(routes, shelf, bids, outlook, bids.size, days) and routes.has(best)
  require every route in routes {
    not route.standing().score.is_better_than(best.standing().score)
  }

  claim is_best(best.choices.answers(shelf), bids, outlook)

  now = Progress { bids, outlook, decided: bids.size, day: days }
  prove now.is_real(best, shelf)
  prove every other: List<Bool> {
    if other.size == bids.size and is_allowed(chosen(bids, other), outlook) {
      not score_of(chosen(bids, other), outlook, outlook.window)
        .is_better_than(best.standing().score)
    }
  } by {
    prove now.is_covered(other, routes)
    prove has_match(routes, standing_on(chosen(bids, other), outlook, days))
  }
}

// ## How many routes there are

spec fn is_rising(routes: [Route]) -> Bool {
  every j in 0..routes.size {
    every i in 0..j { routes[i].level < routes[j].level }
  }
}

spec fn sets_of(count: Int) -> Int {
  claim result >= 1

  if count <= 0 { 1 } else { 2 * sets_of(count - 1) }
}

// There's at most one for each level, and one for each set.
spec fn are_few(routes: [Route], capacity: Int, decided: Int) -> Bool {
  is_rising(routes)
    and every route in routes { 0 <= route.level <= capacity }
    and routes.size <= sets_of(decided)
}

proof fn are_within_the_limit(routes: [Route], capacity: Int, decided: Int, bid_count: Int) {
  require are_few(routes, capacity, decided) and decided <= bid_count
  claim if bid_count <= 18 { routes.size <= 262_144 }
  claim routes.size == 0 or routes.size <= capacity + 1

  if routes.size > 0 { rise_by_a_liter_each(routes, routes.size - 1) }
  if decided <= 18 { fewer_bids_make_fewer_sets(decided, 18) }
  prove sets_of(18) == 262_144 by { unfold sets_of(18) 19 }
}

proof fn rise_by_a_liter_each(routes: [Route], at: Int) {
  require is_rising(routes) and 0 <= at < routes.size
  claim routes[at].level >= routes[0].level + at

  if at > 0 { rise_by_a_liter_each(routes, at - 1) }
}

proof fn fewer_bids_make_fewer_sets(fewer: Int, more: Int) {
  require fewer <= more
  decreases more - fewer
  claim sets_of(fewer) <= sets_of(more)

  if fewer < more { fewer_bids_make_fewer_sets(fewer, more - 1) }
}
