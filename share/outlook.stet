// The tank's coming days, on the calendar.
import time { Date }
import ./forecast { Load, Plan }
import ./units { Liters }
import ./verdict { Verdict, judge, judge_move }

// Loads can be dated today or on the days after it, for six weeks in all.
pub const booking_days = 42

// How many days the plant wants to have water for, counting today.
pub type PlanningDays = Int where 3 <= it <= booking_days, "Choose from 3 to 42 days."

// The plan starts today. It has all the booking days, and every load that's booked.
pub data Outlook { today: Date, plan: Plan, window: PlanningDays, reserve: Liters }
  where plan.flows.size >= booking_days

pub fn Outlook.date(self, index: Int) -> Date {
  @today.plus_days(index) else panic("the year is over 9999")
}

pub fn Outlook.load(self, day: Date, liters: Liters) -> Load {
  Load { day: time.days_between(@today, day), liters }
}

// Returns none for a day that has passed, or is too far ahead.
pub fn Outlook.verdict(self, day: Date, liters: Liters) -> Verdict? {
  load = @load(day, liters)
  if 0 <= load.day < booking_days { judge(@plan, load, @window) } else { none }
}

// The same, but a load that's `booked_for` a date is compared with its keeping that one.
pub fn Outlook.move_verdict(self, day: Date, liters: Liters, booked_for: Date?) -> Verdict? {
  kept = booked_for else return @verdict(day, liters)
  load = @load(day, liters)
  if not (0 <= load.day < booking_days) { return none }
  judge_move(@plan, load, time.days_between(@today, kept))
}
