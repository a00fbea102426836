// What several loads would do to the tank together.
import ./forecast { Load, Plan, at_dawn, brought, has_more, no_load, shortage, spill }
import ./outlook { Outlook }

// Some liters that add up over the coming days, and the first day that has any of them.
pub data Total { from_day: Size, liters: Int }

pub data Effect {
  covered: Int,            // of the shortage within the window, or on a load's own day
  still_needed: Total?,    // within the window
  below_reserve: Size?,    // the first day in the window that ends below it
  added_overflow: Total?,  // on any day
}

pub fn effect_of(loads: [Load], outlook: Outlook) -> Effect {
  spec days = range_list(0, outlook.plan.flows.size)
  spec in_window = range_list(0, outlook.window)
  claim result.covered == days.sum(day => covered_on(outlook, loads, day))
  claim is_total(result.still_needed, in_window.map(day => shortage_with(outlook.plan, loads, day)))
  claim is_total(result.added_overflow, days.map(day => spill_added(outlook.plan, loads, day)))
  claim every day in 0..(result.below_reserve else outlook.window) {
    gap_with(outlook, loads, day) == 0
  }

  claim if result.below_reserve is some(day) {
    day < outlook.window and gap_with(outlook, loads, day) > 0
  }

  Outlook { plan, window, reserve, .. } = outlook
  more = plan.plus(loads)
  (before, after) = (plan.levels(), more.levels())
  prove every day in 0..=plan.flows.size {
    at_dawn(more, no_load, day) == dawn_with(plan, loads, day)
  } by {
    has_the_same_level(more, plan, loads, day)
  }

  covered = List.filled_by(before.size, day => {
    does_count = day < window or loads.any(load => load.day == day)
    if does_count { before[day].short - after[day].short } else { 0 }
  })

  needed = List.filled_by(window, day => Int(after[day].short))
  spilled = List.filled_by(before.size, day => after[day].spilled - before[day].spilled)
  prove needed == range_list(0, window).map(day => shortage_with(plan, loads, day))
  prove spilled == range_list(0, plan.flows.size).map(day => spill_added(plan, loads, day))
  Effect {
    covered: covered.sum(),
    still_needed: total(needed),
    below_reserve: after[..window].find_where(level => level.closing < reserve),
    added_overflow: total(spilled),
  }
}

fn total(by_day: [Int]) -> Total? {
  claim is_total(result, by_day)

  Total { from_day: try by_day.find_where(liters => liters > 0), liters: by_day.sum() }
}

// ## What the claims mean
// This is the tank with several loads on top of the plan's own. It shares no code with `Plan.plus`
// or `Plan.levels`.

pub spec fn dawn_with(plan: Plan, loads: [Load], day: Int) -> Int {
  require 0 <= day <= plan.flows.size

  if day == 0 { return plan.opening }
  yesterday = plan.flows[day - 1]
  arrived = dawn_with(plan, loads, day - 1) + yesterday.delivered + brought(loads, day - 1)
  max(0, min(arrived, plan.capacity) - yesterday.needed)
}

spec fn arrived_with(plan: Plan, loads: [Load], day: Int) -> Int {
  require 0 <= day < plan.flows.size

  dawn_with(plan, loads, day) + plan.flows[day].delivered + brought(loads, day)
}

pub spec fn spill_with(plan: Plan, loads: [Load], day: Int) -> Int {
  if not (0 <= day < plan.flows.size) { return 0 }
  max(0, arrived_with(plan, loads, day) - plan.capacity)
}

pub spec fn shortage_with(plan: Plan, loads: [Load], day: Int) -> Int {
  if not (0 <= day < plan.flows.size) { return 0 }
  max(0, plan.flows[day].needed - min(arrived_with(plan, loads, day), plan.capacity))
}

// How far below the reserve the day ends.
pub spec fn gap_with(outlook: Outlook, loads: [Load], day: Int) -> Int {
  if not (0 <= day < outlook.plan.flows.size) { return 0 }
  max(0, outlook.reserve - dawn_with(outlook.plan, loads, day + 1))
}

spec fn spill_added(plan: Plan, loads: [Load], day: Int) -> Int {
  if not (0 <= day < plan.flows.size) { return 0 }
  spill_with(plan, loads, day) - spill(plan, no_load, day)
}

pub spec fn covered_on(outlook: Outlook, loads: [Load], day: Int) -> Int {
  if not (0 <= day < outlook.plan.flows.size) { return 0 }
  if day >= outlook.window and every load in loads { load.day != day } { return 0 }
  shortage(outlook.plan, no_load, day) - shortage_with(outlook.plan, loads, day)
}

spec fn is_total(found: Total?, by_day: [Int]) -> Bool {
  Total { from_day, liters } = found else return every it in by_day { it <= 0 }
  from_day < by_day.size
    and by_day[from_day] > 0
    and every day in 0..from_day { by_day[day] <= 0 }
    and liters == by_day.sum()
}

proof fn has_the_same_level(more: Plan, plan: Plan, loads: [Load], day: Int) {
  require has_more(more, plan, loads) and 0 <= day <= plan.flows.size
  claim at_dawn(more, no_load, day) == dawn_with(plan, loads, day)

  if day > 0 { has_the_same_level(more, plan, loads, day - 1) }
}
