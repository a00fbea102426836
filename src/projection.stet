// Works out the tank's coming days from what's saved.
import time { Date }
import ../share/forecast { Flow, Plan }
import ../share/outlook { Outlook, booking_days }
import ../share/units { Liters }
import ./plant { Plant }
import ./state { State }

// The days since the last reading are played through first, to find today's level.
pub fn outlook(db: State, plant: Plant, now: Moment) -> Outlook {
  today = plant.today(now)
  last_day = today.plus_days(booking_days - 1) else panic("the year is over 9999")
  flows = plant.reading.day.through(last_day).map(day => flow_on(db, plant, day))
  since_reading = Plan { capacity: plant.capacity, opening: plant.reading.liters, flows }

  days_past = time.days_between(plant.reading.day, today)
  plan = Plan {
    capacity: plant.capacity,
    opening: since_reading.levels()[days_past].opening,
    flows: since_reading.flows[days_past..],
  }

  Outlook { today, plan, window: plant.planning_days }
}

// This leaves out whatever the gauge had already shown when it was read.
fn flow_on(db: State, plant: Plant, day: Date) -> Flow {
  is_washed = day == plant.reading.day and plant.reading.is_after_washing
  Flow { delivered: 0, needed: if is_washed { 0 } else { usual_need(db, day) } }
}

pub fn usual_need(db: State, day: Date) -> Liters {
  latest = db.routines.all().through(day).reversed().limit(1).values()
  week = latest.first() else panic("the first routine is as old as the first reading")
  week[day.weekday() - 1]
}
