// Finds the best set of offers, exactly.
//
// It goes through the days, and decides on each day's offers one at a time. Two sets of the offers
// so far that leave the tank at the same level have the same future, so only the better is kept. A
// tank therefore never has more sets in play than it has levels. A fuller tank isn't always better,
// since it may leave no room for a cheap load, so nothing else can be dropped.
part proofs/search

import ../share/forecast { Flow, Load, Plan, brought, no_load, share_on, spill }
import ../share/outlook { Outlook }
import ../share/pick { dawn_with, gap_with, shortage_with, spill_with }
import ../share/units { Price }
import ./choices { Choices, answers_per_shelving }

pub data Bid { load: Load, price: Price }

// Less is better, and each field only breaks a tie in those before it.
data Cost { short: Int = 0, below_reserve: Int = 0, cents: Int = 0, loads: Int = 0 }

// One set of the bids so far. `level` has those of them that came today, but no booked load of
// today's.
data Route { level: Int, cost: Cost, choices: Choices }

// The time grows with the number of bids times the number of routes, and the memory with the
// routes.
fn max_routes(bid_count: Int) -> Int { 40_000_000 / max(bid_count, 150) }

// Says of each bid whether to take it, or returns none if there are too many to compare.
pub fn best_set(bids: [Bid], outlook: Outlook) -> List<Bool>? {
  require every bid in bids { 0 <= bid.load.day < outlook.plan.flows.size }
  require every at in 1..bids.size { bids[at - 1].load.day <= bids[at].load.day }
  claim if result is some(taken) { is_best(taken, bids, outlook) }
  claim if bids.size <= 18 or (bids.size <= 150 and outlook.plan.capacity <= 250_000) {
    result is not none
  }

  plan = outlook.plan
  start = Route { level: plan.opening, cost: Cost {}, choices: Choices {} }
  var routes: List<Route> = [start]
  var decided = 0, shelf = List<Choices>()
  proof starts_on_track(start, bids, outlook)
  for day, booked in plan.levels() {
    invariant 0 <= decided <= bids.size and (decided == bids.size or bids[decided].load.day >= day)
    invariant every at in 0..decided { bids[at].load.day < day }
    invariant is_on_track(routes, shelf, bids, outlook, decided, day)
    invariant are_few(routes, plan.capacity, decided)

    // Any higher, and more would spill than with the booked loads alone.
    highest = plan.capacity + booked.spilled - plan.flows[day].delivered
    while decided < bids.size and bids[decided].load.day == day {
      invariant 0 <= decided <= bids.size
        and (decided == bids.size or bids[decided].load.day >= day)
      invariant every at in 0..decided { bids[at].load.day <= day }
      invariant is_on_track(routes, shelf, bids, outlook, decided, day)
      invariant are_few(routes, plan.capacity, decided)

      next = decide_on(bids[decided], routes, highest)
      proof are_within_the_limit(next, plan.capacity, decided + 1, bids.size)
      if next.size > max_routes(bids.size) { return none }
      proof deciding_stays_on_track(next, routes, shelf, Progress { bids, outlook, decided, day })
      routes = next
      decided += 1
      if decided % answers_per_shelving == 0 {
        spec (unshelved, old_shelf) = (routes, shelf)
        shelve(edit routes, edit shelf)
        proof shelving_stays_on_track(routes, shelf, unshelved, old_shelf, Progress {
          bids,
          outlook,
          decided,
          day,
        })
      }
    }

    washed = end_day(routes, outlook, day, highest)
    proof washing_stays_on_track(washed, routes, shelf, Progress { bids, outlook, decided, day })
    routes = washed
  }

  best = cheapest(routes)
  proof ends_with_the_best(best, routes, shelf, bids, outlook)
  best.choices.list(shelf)
}

// Each route goes on both without the bid and with it. Routes are in the order of their levels, so
// this is a merge.
fn decide_on(bid: Bid, routes: [Route], highest: Int) -> List<Route> {
  claim are_decided(result, routes, bid, highest)
  claim result.size <= 2 * routes.size
  claim if is_rising(routes) { is_rising(result) }
  claim every next in result {
    next.level <= highest or routes.any(route => route.level == next.level)
  }

  claim if routes.all(route => route.level >= 0) { result.all(next => next.level >= 0) }

  var kept = List<Route>(), passed = 0, taken = 0
  while passed < routes.size or taken < routes.size {
    invariant 0 <= passed <= routes.size and 0 <= taken <= routes.size
    invariant kept.size <= passed + taken
    invariant if is_rising(routes) {
      is_rising(kept) and every next in kept {
        (passed == routes.size or next.level <= routes[passed].level)
          and (taken == routes.size or next.level <= routes[taken].level + bid.load.liters)
      }
    }

    invariant every next in kept { is_decided_from(next, routes, bid) }
    invariant every at in 0..passed { has_match(kept, routes[at].standing()) }
    invariant every at in 0..taken {
      routes[at].level + bid.load.liters > highest
        or has_match(kept, routes[at].standing().plus(bid, true))
    }

    if taken == routes.size
        or (passed < routes.size
          and routes[passed].level <= routes[taken].level + bid.load.liters) {
      keep(edit kept, routes[passed].passing())
      passed += 1
    } else {
      if routes[taken].level + bid.load.liters <= highest {
        keep(edit kept, routes[taken].taking(bid))
      }

      taken += 1
    }
  }

  kept
}

fn end_day(routes: [Route], outlook: Outlook, day: Int, highest: Int) -> List<Route> {
  require 0 <= day < outlook.plan.flows.size
  claim are_washed(result, routes, outlook, day, highest)
  claim result.size <= routes.size and result.all(next => 0 <= next.level <= outlook.plan.capacity)
  claim if is_rising(routes) { is_rising(result) }

  var kept = List<Route>()
  for done, route in routes {
    invariant kept.size <= done
    invariant if is_rising(routes) {
      is_rising(kept) and every next in kept {
        done == routes.size or next.level <= routes[done].standing().washed(outlook, day).level
      }
    }

    invariant every next in kept { is_washed_from(next, routes, outlook, day, highest) }
    invariant every at in 0..done {
      routes[at].level > highest or has_match(kept, routes[at].standing().washed(outlook, day))
    }

    if route.level <= highest { keep(edit kept, route.washed(outlook, day)) }
  }

  kept
}

// Of two routes to one level, the first stays unless the second is better.
fn keep(edit kept: List<Route>, route: Route) {
  claim every it in kept { it == route or (old kept).has(it) }
  claim has_match(kept, route.standing()) and kept.size <= (old kept).size + 1
  claim if is_rising(old kept) and (old kept).all(it => it.level <= route.level) { is_rising(kept) }
  claim every standing: Standing {
    if has_match(old kept, standing) { has_match(kept, standing) }
  }

  if kept.is_empty() or kept[kept.size - 1].level != route.level {
    kept.push(route)
  } else if route.cost.beats(kept[kept.size - 1].cost) {
    kept[kept.size - 1] = route
  }
}

fn shelve(edit routes: List<Route>, edit shelf: List<Choices>) {
  claim are_shelved(routes, shelf, old routes, old shelf)

  for edit route in routes { route.choices = route.choices.put_on(edit shelf) }
}

fn cheapest(routes: [Route]) -> Route {
  claim routes.has(result)
  claim every route in routes {
    not route.standing().score.is_better_than(result.standing().score)
  }

  var best = 0
  for at, route in routes {
    if route.cost.beats(routes[best].cost) { best = at }
  }

  routes[best]
}

fn Route.passing(self) -> Route {
  Route { level: @level, cost: @cost, choices: @choices.plus(false) }
}

fn Route.taking(self, bid: Bid) -> Route {
  Route {
    level: @level + bid.load.liters,
    cost: Cost { ..@cost, cents: @cost.cents + bid.price.units, loads: @cost.loads + 1 },
    choices: @choices.plus(true),
  }
}

fn Route.washed(self, outlook: Outlook, day: Int) -> Route {
  Flow { delivered, needed } = outlook.plan.flows[day]
  filled = min(@level + delivered, outlook.plan.capacity)
  closing = max(0, filled - needed)
  var cost = @cost
  if day < outlook.window {
    cost.short += max(0, needed - filled)
    cost.below_reserve += max(0, outlook.reserve - closing)
  }

  Route { level: closing, cost, choices: @choices }
}

fn Cost.beats(self, other: Cost) -> Bool {
  (@short, @below_reserve, @cents, @loads)
    < (other.short, other.below_reserve, other.cents, other.loads)
}

// ## What the claims mean

// `taken` gives an allowed set of the bids, and no allowed set is better.
pub spec fn is_best(taken: [Bool], bids: [Bid], outlook: Outlook) -> Bool {
  opaque

  score = score_of(chosen(bids, taken), outlook, outlook.window)
  taken.size == bids.size and is_allowed(chosen(bids, taken), outlook) and every other: List<Bool> {
    if other.size == bids.size and is_allowed(chosen(bids, other), outlook) {
      not score_of(chosen(bids, other), outlook, outlook.window).is_better_than(score)
    }
  }
}

pub spec fn chosen(bids: [Bid], taken: [Bool]) -> [Bid] {
  if not (0 < taken.size <= bids.size) { return [] }
  last = taken.size - 1
  if taken[last] { chosen(bids, taken[..last]) + [bids[last]] } else { chosen(bids, taken[..last]) }
}

spec fn loads_of(set: [Bid]) -> [Load] { set.map(bid => bid.load) }

// The set adds to no overflow on any day, inside the window or after it.
spec fn is_allowed(set: [Bid], outlook: Outlook) -> Bool {
  every day in 0..outlook.plan.flows.size {
    spill_with(outlook.plan, loads_of(set), day) <= spill(outlook.plan, no_load, day)
  }
}

spec data Score { short: Int, below_reserve: Int, cents: Int, loads: Int }

spec fn score_of(set: [Bid], outlook: Outlook, days: Int) -> Score {
  Score {
    short: range_list(0, days).sum(day => shortage_with(outlook.plan, loads_of(set), day)),
    below_reserve: range_list(0, days).sum(day => gap_with(outlook, loads_of(set), day)),
    cents: set.sum(bid => bid.price.units),
    loads: set.size,
  }
}

spec fn Score.is_better_than(self, other: Score) -> Bool {
  if @short != other.short { return @short < other.short }
  if @below_reserve != other.below_reserve { return @below_reserve < other.below_reserve }
  if @cents != other.cents { return @cents < other.cents }
  @loads < other.loads
}
