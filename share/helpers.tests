// Small tanks for the tests of the arithmetic. The scenes' helpers are in src/helpers.
import time { Date }
import ./forecast { Flow, Plan }
import ./outlook { Outlook, PlanningDays, booking_days }
import ./units { Liters }

// A tank of 100 liters. Each day is what's delivered, and then what's needed.
pub fn plan_of(opening: Liters, days: [(Int, Int)]) -> Plan {
  flows = days.map(((delivered, needed)) => Flow { delivered, needed })
  Plan { capacity: 100, opening, flows }
}

// A tank of 100 liters. After the days that are given, nothing comes and 10 liters are washed.
pub fn outlook_of(
  opening: Liters,
  days: [(Int, Int)],
  window: PlanningDays,
  reserve: Liters = 0,
) -> Outlook {
  plan = plan_of(opening, days + List.filled(booking_days, (0, 10)))
  Outlook { today: Date { year: 2027, month: 3, day: 1 }, plan, window, reserve }
}
