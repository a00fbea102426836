// Works out the tank's coming days from what's saved.
import time { Date }
import ../share/forecast { Flow, Plan }
import ../share/outlook { Outlook, booking_days }
import ../share/units { Liters }
import ./plant { Plant }
import ./state { State }

// The days since the last reading are played through first, to find today's level. To test a load
// that may already be booked, leave it out by passing its id as `without`.
pub fn outlook(db: State, plant: Plant, now: Moment, without: Str = "") -> Outlook {
  today = plant.today(now)
  days = plant.reading.day.through(last_day(db, today))
  flows = days.map(day => flow_on(db, plant, day, without))
  since_reading = Plan { capacity: plant.capacity, opening: plant.reading.liters, flows }

  days_past = time.days_between(plant.reading.day, today)
  plan = Plan {
    capacity: plant.capacity,
    opening: since_reading.levels()[days_past].opening,
    flows: since_reading.flows[days_past..],
  }

  Outlook { today, plan, window: plant.planning_days }
}

// A booked load can be beyond the booking days if a change of time zone has set the date back.
fn last_day(db: State, today: Date) -> Date {
  last_bookable = today.plus_days(booking_days - 1) else panic("the year is over 9999")
  beyond = db.offers.all_by(it => it.fills_on).from(last_bookable).values()
  beyond.last()?.day else last_bookable
}

// This leaves out whatever the gauge already showed when it was read.
fn flow_on(db: State, plant: Plant, day: Date, without: Str) -> Flow {
  needed = db.special_days.get(day)?.liters else usual_need(db, day)
  var flow = Flow { delivered: 0, needed }
  for row in db.offers.all_with_key(it => it.fills_on, day) {
    // Water that has been delivered can't be moved, and the reading may already have it.
    offer = row.value()
    if row.key() != without or offer.status is :delivered { flow.delivered += offer.liters }
  }

  if day == plant.reading.day { flow.delivered -= plant.reading.delivered_so_far }
  if plant.reading.includes_washing_on(day) { flow.needed = 0 }
  flow
}

pub fn usual_need(db: State, day: Date) -> Liters {
  latest = db.routines.all().through(day).reversed().limit(1).values()
  week = latest.first() else panic("the first routine is as old as the first reading")
  week[day.weekday() - 1]
}
