// Tests a load against the tank's coming days, by comparing the levels with it and without it.
part proofs/verdict

import ./forecast { Load, Plan, after_deliveries, at_dawn, no_load, shortage, spill }
import ./units { Liters }

pub table Mark      | label: Str {
  prevents_shortage | "Prevents a shortage"
  fits              | "Fits"
  causes_shortage   | "Causes a shortage"
  overflows         | "Overflows"
}

// `day` is the first one that the load makes a difference to, and `liters` is the total.
pub type Verdict =
  | prevents_shortage(day: Size, liters: Int)
  | fits
  | overflows(day: Size, liters: Int)
  // These two are only for moving a booked load.
  | causes_shortage(day: Size, liters: Int)
  | makes_no_difference

pub fn Verdict.mark(self) -> Mark {
  match self {
    :prevents_shortage(_, _) => :prevents_shortage
    :fits | :makes_no_difference => :fits
    :causes_shortage(_, _) => :causes_shortage
    :overflows(_, _) => :overflows
  }
}

// An overflow counts on any day. A shortage only counts in the first `window` days or on the load's
// own day, since the tank always runs dry in the end, and so every load would prevent one.
pub fn judge(plan: Plan, load: Load, window: Int) -> Verdict {
  spec spills = spills_from(plan, load, 0)
  spec helps = any day in 0..plan.flows.size {
    (day < window or day == load.day) and shortage(plan, load, day) < shortage(plan, no_load, day)
  }

  claim (result is :overflows(_, _)) == spills
  claim (result is :prevents_shortage(_, _)) == (helps and not spills)
  claim (result is :fits) == (not helps and not spills)

  // The harm: a load that passes never takes a day that was within the brim over it.
  claim if result is not :overflows(_, _) {
    every day in 0..plan.flows.size {
      after_deliveries(plan, no_load, day) > plan.capacity
        or after_deliveries(plan, load, day) <= plan.capacity
    }
  }

  // The day that's quoted is the first that the load makes a difference to, and the liters are all
  // the difference that it makes.
  claim if result is :overflows(first, liters) {
    first < plan.flows.size
      and added_spill(plan, load, first) > 0
      and every day in 0..first { added_spill(plan, load, day) == 0 }
      and liters == range_list(0, plan.flows.size).sum(day => added_spill(plan, load, day))
  }

  claim if result is :prevents_shortage(first, liters) {
    first < plan.flows.size
      and relief(plan, load, window, first) > 0
      and every day in 0..first { relief(plan, load, window, day) == 0 }
      and liters == range_list(0, plan.flows.size).sum(day => relief(plan, load, window, day))
  }

  // The harm: a load is never blamed or credited for a day before it comes, or for more water than
  // it brings.
  claim if result is :overflows(first, liters) | :prevents_shortage(first, liters) {
    first >= load.day and 0 < liters <= load.liters
  }

  proof load_is_accounted_for(plan, load, window, plan.flows.size)
  (before, after) = (plan.levels(), plan.levels(load))
  spilled = List.filled_by(before.size, day => after[day].spilled - before[day].spilled)
  if spilled.find_where(liters => liters > 0) is some(day) { return :overflows(day, spilled.sum()) }

  covered = List.filled_by(before.size, day => {
    if day < window or day == load.day { before[day].short - after[day].short } else { 0 }
  })

  if covered.find_where(liters => liters > 0) is some(day) {
    return :prevents_shortage(day, covered.sum())
  }

  :fits
}

// Tests moving a load that's booked for the day `booked_for`, against its keeping that day. The
// plan leaves the load out.
pub fn judge_move(plan: Plan, load: Load, booked_for: Int) -> Verdict {
  spec spills = spills_from(plan, load, 0)
  spec hurts = any day in 0..plan.flows.size { added_shortage(plan, load, booked_for, day) > 0 }
  spec helps = any day in 0..plan.flows.size { added_shortage(plan, load, booked_for, day) < 0 }

  claim (result is :overflows(_, _)) == spills
  claim (result is :causes_shortage(_, _)) == (hurts and not spills)
  claim (result is :prevents_shortage(_, _)) == (helps and not spills)
  claim (result is :makes_no_difference) == (not hurts and not helps and not spills)
  claim if spills { result == judge(plan, load, 0) }

  claim if result is :causes_shortage(first, liters) | :prevents_shortage(first, liters) {
    first < plan.flows.size
      and added_shortage(plan, load, booked_for, first) != 0
      and every day in 0..first { added_shortage(plan, load, booked_for, day) == 0 }
      and liters == range_list(0, plan.flows.size)
        .sum(day => added_shortage(plan, load, booked_for, day).abs())
  }

  alone = judge(plan, load, 0)
  if alone is :overflows(_, _) { return alone }

  proof only_a_later_day_hurts(plan, load, booked_for)
  (kept, moved) = (plan.levels(Load { ..load, day: booked_for }), plan.levels(load))
  (earlier, later) = (min(booked_for, load.day), max(booked_for, load.day))
  differences = List.filled_by(kept.size, day => {
    if earlier <= day < later { (moved[day].short - kept[day].short).abs() } else { 0 }
  })

  first = differences.find_where(liters => liters > 0) else return :makes_no_difference
  if load.day > booked_for { return :causes_shortage(first, differences.sum()) }
  :prevents_shortage(first, differences.sum())
}

// The largest load that would fit on each day. It has to fit under the brim that day, and whatever
// that day's shortage doesn't use up has to fit on the next one.
pub fn room(plan: Plan) -> List<Int> {
  claim result.size == plan.flows.size
  claim every day, most in result {
    0 <= most <= plan.capacity and every liters: Liters {
      spills_from(plan, Load { day, liters }, 0) == (liters > most)
    }
  } by {
    room_is_exact(plan)
  }

  var rooms = List<Int>(), next_room: Int = plan.capacity
  for day, level in reverse plan.levels() {
    invariant next_room == room_on(plan, day) and rooms.size == plan.flows.size - day
    invariant every back, most in rooms { most == room_on(plan, plan.flows.size - 1 - back) }

    next_room = min(plan.capacity - level.filled, level.short + next_room)
    rooms.push(next_room)
  }

  rooms.reversed()
}

// ## What the claims mean

// Whether the load adds to what spills on the day `first`, or on any later one.
pub spec fn spills_from(plan: Plan, load: Load, first: Int) -> Bool {
  require 0 <= first

  any day in first..plan.flows.size { spill(plan, load, day) > spill(plan, no_load, day) }
}

pub spec fn added_spill(plan: Plan, load: Load, day: Int) -> Int {
  if not (0 <= day < plan.flows.size) { return 0 }
  spill(plan, load, day) - spill(plan, no_load, day)
}

// How much of a day's shortage the load covers, if that day counts.
pub spec fn relief(plan: Plan, load: Load, window: Int, day: Int) -> Int {
  if not (0 <= day < plan.flows.size and (day < window or day == load.day)) { return 0 }
  shortage(plan, no_load, day) - shortage(plan, load, day)
}

// What moving the load adds to a day's shortage, if that day is from the earlier of its two dates
// up to the day before the later one.
pub spec fn added_shortage(plan: Plan, load: Load, booked_for: Int, day: Int) -> Int {
  if not (0 <= day < plan.flows.size) { return 0 }
  if not (booked_for <= day < load.day or load.day <= day < booked_for) { return 0 }
  shortage(plan, load, day) - shortage(plan, Load { day: booked_for, liters: load.liters }, day)
}
