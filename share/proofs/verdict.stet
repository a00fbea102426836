// Lemmas for the claims in verdict.stet.
part of verdict

// How much of the load is still in the tank at dawn.
spec fn left_over(plan: Plan, load: Load, day: Int) -> Int {
  require 0 <= day <= plan.flows.size

  at_dawn(plan, load, day) - at_dawn(plan, no_load, day)
}

proof fn load_only_raises_the_level(plan: Plan, load: Load, day: Int) {
  require 0 <= day <= plan.flows.size
  claim left_over(plan, load, day) >= 0
  claim if day <= load.day { left_over(plan, load, day) == 0 }

  if day > 0 { load_only_raises_the_level(plan, load, day - 1) }
}

// After any number of days, no more of the load has spilled, been used or been kept than there was.
proof fn load_is_accounted_for(plan: Plan, load: Load, window: Int, days: Int) {
  require 0 <= days <= plan.flows.size

  spec spilled = range_list(0, days).sum(day => added_spill(plan, load, day))
  spec used = range_list(0, days).sum(day => relief(plan, load, window, day))
  claim spilled + used + left_over(plan, load, days)
    <= if load.day < days { load.liters } else { 0 }
  claim spilled >= 0 and used >= 0 and left_over(plan, load, days) >= 0
  claim every day in 0..days {
    added_spill(plan, load, day) >= 0
      and relief(plan, load, window, day) >= 0
      and (day >= load.day or added_spill(plan, load, day) + relief(plan, load, window, day) == 0)
  }

  load_only_raises_the_level(plan, load, days)
  if days > 0 {
    load_only_raises_the_level(plan, load, days - 1)
    load_is_accounted_for(plan, load, window, days - 1)
  }
}

// Between its two dates, the load has come by one of them and not by the other.
proof fn only_a_later_day_hurts(plan: Plan, load: Load, booked_for: Int) {
  claim every day in 0..plan.flows.size {
    added = added_shortage(plan, load, booked_for, day)
    if load.day > booked_for { added >= 0 } else { added <= 0 }
  } by {
    load_only_raises_the_level(plan, load, day)
    load_only_raises_the_level(plan, Load { day: booked_for, liters: load.liters }, day)
  }
}

// What the loop in `room` works out for a day.
spec fn room_on(plan: Plan, day: Int) -> Int {
  require 0 <= day <= plan.flows.size
  decreases plan.flows.size - day
  claim 0 <= result <= plan.capacity

  if day == plan.flows.size { return plan.capacity }
  under_brim = max(0, plan.capacity - after_deliveries(plan, no_load, day))
  min(under_brim, shortage(plan, no_load, day) + room_on(plan, day + 1))
}

proof fn spills_if_more_is_left_than_fits(plan: Plan, load: Load, day: Int) {
  require 0 <= load.day <= day <= plan.flows.size and load.day < plan.flows.size
  decreases plan.flows.size - day
  claim spills_from(plan, load, day)
    == (left_over(plan, load, day) + forecast.share_on(load, day) > room_on(plan, day))

  load_only_raises_the_level(plan, load, day)
  if day < plan.flows.size { spills_if_more_is_left_than_fits(plan, load, day + 1) }
}

proof fn spills_if_larger_than_the_room(plan: Plan, load: Load) {
  require 0 <= load.day < plan.flows.size
  claim spills_from(plan, load, 0) == (load.liters > room_on(plan, load.day))

  spills_if_more_is_left_than_fits(plan, load, load.day)
  prove every day in 0..=load.day { left_over(plan, load, day) == 0 } by {
    load_only_raises_the_level(plan, load, day)
  }
}

proof fn room_is_exact(plan: Plan) {
  claim every day in 0..plan.flows.size {
    every liters: Liters {
      spills_from(plan, Load { day, liters }, 0) == (liters > room_on(plan, day))
    }
  } by {
    spills_if_larger_than_the_room(plan, Load { day, liters })
  }
}
