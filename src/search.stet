// Finds the best set of offers, exactly.
//
// It goes through the days, and decides on each day's offers one at a time. Two sets of the offers
// so far that leave the tank at the same level have the same future, so only the better is kept. A
// tank therefore never has more sets in play than it has levels. A fuller tank isn't always better,
// since it may leave no room for a cheap load, so nothing else can be dropped.
import ../share/forecast { Flow, Load }
import ../share/outlook { Outlook }
import ../share/units { Price }
import ./choices { Choices, answers_per_shelving }

pub data Bid { load: Load, price: Price }

// Less is better, and each field only breaks a tie in those before it.
data Cost { short: Int = 0, below_reserve: Int = 0, cents: Int = 0, loads: Int = 0 }

// One set of the bids so far. `level` has those of them that came today, but no booked load of
// today's.
data Route { level: Int, cost: Cost, choices: Choices }

// The time grows with the number of bids times the number of routes, and the memory with the
// routes.
fn max_routes(bid_count: Int) -> Int { 40_000_000 / max(bid_count, 150) }

// Says of each bid whether to take it, or returns none if there are too many to compare. The bids
// have to be in the order of their days.
pub fn best_set(bids: [Bid], outlook: Outlook) -> List<Bool>? {
  plan = outlook.plan
  var routes: List<Route> = [Route { level: plan.opening, cost: Cost {}, choices: Choices {} }]
  var decided = 0, shelf = List<Choices>()
  for day, booked in plan.levels() {
    // Any higher, and more would spill than with the booked loads alone.
    highest = plan.capacity + booked.spilled - plan.flows[day].delivered
    routes.retain(route => route.level <= highest)
    while decided < bids.size and bids[decided].load.day == day {
      routes = decide_on(bids[decided], routes, highest)
      if routes.size > max_routes(bids.size) { return none }
      decided += 1
      if decided % answers_per_shelving == 0 { shelve(edit routes, edit shelf) }
    }

    routes = end_day(routes, outlook, day)
  }

  cheapest(routes).choices.list(shelf)
}

// Each route goes on both without the bid and with it. Routes are in the order of their levels, so
// this is a merge.
fn decide_on(bid: Bid, routes: [Route], highest: Int) -> List<Route> {
  var kept = List<Route>(), passed = 0
  for route in routes {
    level = route.level + bid.load.liters
    if level > highest { continue }
    while passed < routes.size and routes[passed].level <= level {
      keep(edit kept, routes[passed].passing())
      passed += 1
    }

    keep(edit kept, route.taking(bid))
  }

  for route in routes[passed..] { keep(edit kept, route.passing()) }
  kept
}

fn end_day(routes: [Route], outlook: Outlook, day: Int) -> List<Route> {
  var kept = List<Route>()
  for route in routes { keep(edit kept, route.washed(outlook, day)) }
  kept
}

// Of two routes to one level, the first stays unless the second is better.
fn keep(edit kept: List<Route>, route: Route) {
  if kept.is_empty() or kept[kept.size - 1].level != route.level {
    kept.push(route)
  } else if route.cost.beats(kept[kept.size - 1].cost) {
    kept[kept.size - 1] = route
  }
}

fn shelve(edit routes: List<Route>, edit shelf: List<Choices>) {
  for edit route in routes { route.choices = route.choices.put_on(edit shelf) }
}

fn cheapest(routes: [Route]) -> Route {
  var best = 0
  for at, route in routes {
    if route.cost.beats(routes[best].cost) { best = at }
  }

  routes[best]
}

fn Route.passing(self) -> Route {
  Route { level: @level, cost: @cost, choices: @choices.plus(false) }
}

fn Route.taking(self, bid: Bid) -> Route {
  Route {
    level: @level + bid.load.liters,
    cost: Cost { ..@cost, cents: @cost.cents + bid.price.units, loads: @cost.loads + 1 },
    choices: @choices.plus(true),
  }
}

fn Route.washed(self, outlook: Outlook, day: Int) -> Route {
  Flow { delivered, needed } = outlook.plan.flows[day]
  filled = min(@level + delivered, outlook.plan.capacity)
  closing = max(0, filled - needed)
  var cost = @cost
  if day < outlook.window {
    cost.short += max(0, needed - filled)
    cost.below_reserve += max(0, outlook.reserve - closing)
  }

  Route { level: closing, cost, choices: @choices }
}

fn Cost.beats(self, other: Cost) -> Bool {
  (@short, @below_reserve, @cents, @loads)
    < (other.short, other.below_reserve, other.cents, other.loads)
}
