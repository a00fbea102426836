// The level of the tank, day by day. Days are counted from the first one of the plan, which is 0.
import ./units { Liters, Volume }

// What goes into the tank on one day, and what that day's washing takes.
pub data Flow { delivered: Size, needed: Liters }

// `opening` is the level before the first day's deliveries.
pub data Plan { capacity: Volume, opening: Liters, flows: List<Flow> } where opening <= capacity

// A load to try on top of a plan's own.
pub data Load { day: Int, liters: Liters }

pub const no_load = Load { day: 0, liters: 0 }

// One day in the tank. It's at `filled` once the deliveries are in, and at `closing` after washing.
pub data Level { opening: Liters, filled: Liters, closing: Liters, spilled: Int, short: Liters }

fn run_day(capacity: Volume, opening: Liters, flow: Flow, extra: Liters) -> Level {
  // Every liter is accounted for.
  claim result.closing
    == opening + flow.delivered + extra - result.spilled - (flow.needed - result.short)

  // Water only spills from a full tank, and washing is only cut short by an empty one.
  claim result.spilled == 0 or (result.spilled > 0 and result.filled == capacity)
  claim result.short == 0 or result.closing == 0

  arrived = opening + flow.delivered + extra
  filled = min(arrived, capacity)
  used = min(filled, flow.needed)
  Level {
    opening,
    filled,
    closing: filled - used,
    spilled: arrived - filled,
    short: flow.needed - used,
  }
}

pub fn Plan.levels(self, load: Load = no_load) -> List<Level> {
  claim result.size == @flows.size
  claim every day in 0..result.size { describes(result[day], self, load, day) }

  var levels = List<Level>(), opening = @opening
  for day, flow in @flows {
    level = run_day(@capacity, opening, flow, if day == load.day { load.liters } else { 0 })
    opening = level.closing
    levels.push(level)
  }

  levels
}

// The plan as it would be if these loads were booked too.
pub fn Plan.plus(self, loads: [Load]) -> Plan {
  claim has_more(result, self, loads)

  flows = List.filled_by(@flows.size, day => Flow {
    delivered: @flows[day].delivered
      + loads.sum(load => if load.day == day { Int(load.liters) } else { 0 }),
    needed: @flows[day].needed,
  })

  Plan { capacity: @capacity, opening: @opening, flows }
}

// The plan as it would be if one of its loads were canceled.
pub fn Plan.minus(self, load: Load) -> Plan {
  claim has_more(self, result, [load])

  var flows = copy @flows
  flows[load.day].delivered -= load.liters
  Plan { capacity: @capacity, opening: @opening, flows }
}

// ## What the claims mean
// These say what happens in the tank without sharing any code with the functions above.

pub spec fn after_deliveries(plan: Plan, load: Load, day: Int) -> Int {
  require 0 <= day < plan.flows.size

  at_dawn(plan, load, day) + plan.flows[day].delivered + share_on(load, day)
}

pub spec fn at_dawn(plan: Plan, load: Load, day: Int) -> Int {
  require 0 <= day <= plan.flows.size
  claim 0 <= result <= plan.capacity

  if day == 0 { return plan.opening }
  yesterday = plan.flows[day - 1]
  arrived = at_dawn(plan, load, day - 1) + yesterday.delivered + share_on(load, day - 1)
  max(0, min(arrived, plan.capacity) - yesterday.needed)
}

pub spec fn share_on(load: Load, day: Int) -> Int {
  if day == load.day { load.liters } else { 0 }
}

pub spec fn brought(loads: [Load], day: Int) -> Int { loads.sum(load => share_on(load, day)) }

pub spec fn has_more(more: Plan, plan: Plan, loads: [Load]) -> Bool {
  (more.capacity, more.opening, more.flows.size) == (plan.capacity, plan.opening, plan.flows.size)
    and every day, flow in plan.flows {
      more.flows[day].delivered == flow.delivered + brought(loads, day)
        and more.flows[day].needed == flow.needed
    }
}

pub spec fn spill(plan: Plan, load: Load, day: Int) -> Int {
  require 0 <= day < plan.flows.size

  max(0, after_deliveries(plan, load, day) - plan.capacity)
}

pub spec fn shortage(plan: Plan, load: Load, day: Int) -> Int {
  require 0 <= day < plan.flows.size

  max(0, plan.flows[day].needed - min(after_deliveries(plan, load, day), plan.capacity))
}

pub spec fn describes(level: Level, plan: Plan, load: Load, day: Int) -> Bool {
  require 0 <= day < plan.flows.size

  level.opening == at_dawn(plan, load, day)
    and level.filled == min(after_deliveries(plan, load, day), plan.capacity)
    and level.closing == at_dawn(plan, load, day + 1)
    and level.spilled == spill(plan, load, day)
    and level.short == shortage(plan, load, day)
}
