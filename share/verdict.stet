// Tests a load against the tank's coming days, by comparing the levels with it and without it.
import ./forecast { Load, Plan, after_deliveries, no_load, shortage, spill }

pub table Mark      | label: Str {
  prevents_shortage | "Prevents a shortage"
  fits              | "Fits"
  overflows         | "Overflows"
}

// `day` is the first one that the load helps or spills on, and `liters` is the total from then on.
pub type Verdict =
  | prevents_shortage(day: Size, liters: Int)
  | fits
  | overflows(day: Size, liters: Int)

pub fn Verdict.mark(self) -> Mark {
  match self {
    :prevents_shortage(_, _) => :prevents_shortage
    :fits => :fits
    :overflows(_, _) => :overflows
  }
}

// An overflow counts on any day. A shortage only counts in the first `window` days or on the load's
// own day, since the tank always runs dry in the end, and so every load would prevent one.
pub fn judge(plan: Plan, load: Load, window: Int) -> Verdict {
  spec spills = any day in 0..plan.flows.size { spill(plan, load, day) > spill(plan, no_load, day) }
  spec helps = any day in 0..plan.flows.size {
    (day < window or day == load.day) and shortage(plan, load, day) < shortage(plan, no_load, day)
  }

  claim (result is :overflows(_, _)) == spills
  claim (result is :prevents_shortage(_, _)) == (helps and not spills)

  // The harm: a load that passes never takes a day that was within the brim over it.
  claim if result is not :overflows(_, _) {
    every day in 0..plan.flows.size {
      after_deliveries(plan, no_load, day) > plan.capacity
        or after_deliveries(plan, load, day) <= plan.capacity
    }
  }

  (before, after) = (plan.levels(), plan.levels(load))
  spilled = List.filled_by(before.size, day => after[day].spilled - before[day].spilled)
  if spilled.find_where(liters => liters > 0) is some(day) { return :overflows(day, spilled.sum()) }

  covered = List.filled_by(before.size, day => {
    if day < window or day == load.day { before[day].short - after[day].short } else { 0 }
  })

  if covered.find_where(liters => liters > 0) is some(day) {
    return :prevents_shortage(day, covered.sum())
  }

  :fits
}

// The largest load that would fit on each day. It has to fit under the brim that day, and whatever
// that day's shortage doesn't use up has to fit on the next one.
pub fn room(plan: Plan) -> List<Int> {
  var rooms = List<Int>(), next_room: Int = plan.capacity
  for level in reverse plan.levels() {
    next_room = min(plan.capacity - level.filled, level.short + next_room)
    rooms.push(next_room)
  }

  rooms.reversed()
}
