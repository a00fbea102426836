// Works out the tank's coming days from what's saved.
part proofs/projection

import time { Date, epoch_day }
import ../share/forecast { Flow, Load, Plan, no_load }
import ../share/outlook { Outlook, booking_days }
import ../share/units { Liters, Volume }
import ../share/verdict
import ./offer { Offer }
import ./plant { Plant }
import ./records {
  Records, all_but, booked, brings, can_book, is_new_water, records_of, routine_need,
}
import ./state { State }

// The days since the last reading are played through first, to find today's level. To test a load
// that may already be booked, leave it out by passing its id as `without`.
pub fn outlook(db: State, plant: Plant, now: Moment, without: Str? = none) -> Outlook {
  claim result.today == plant.today(now) and result.window == plant.planning_days
  claim result.reserve == plant.reserve
  claim follows(result, records_of(db, plant).without(without))

  // It even reaches the day of the load that's left out.
  claim every (_, load) in db.offers.entries() {
    load.status is not :accepted
      or epoch_day(load.day) < epoch_day(result.today) + result.plan.flows.size
  }

  today = plant.today(now)
  days = plant.reading.day.through(last_day(db, today))
  flows = days.map(day => flow_on(db, plant, day, without))
  since_reading = Plan { capacity: plant.capacity, opening: plant.reading.liters, flows }

  days_past = time.days_between(plant.reading.day, today)
  spec saved = records_of(db, plant).without(without)
  prove has_days_from(since_reading, saved, saved.read_on())
  proof has_the_saved_level(since_reading, saved, saved.read_on(), days_past)
  plan = Plan {
    capacity: plant.capacity,
    opening: since_reading.levels()[days_past].opening,
    flows: since_reading.flows[days_past..],
  }

  Outlook { today, plan, window: plant.planning_days, reserve: plant.reserve }
}

// Whether the load `id` can be booked for `day`, beside all the others.
pub fn has_room(db: State, id: Str, day: Date, liters: Volume, now: Moment) -> Bool {
  claim result == can_book(db, id, day, liters, now)

  plant = db.plant else return false
  others = outlook(db, plant, now, without: id)
  found = others.verdict(day, liters) else return false
  proof finds_every_overflow(others, records_of(db, plant).without(id), day, liters)
  found.mark() != :overflows
}

// A booked load can be beyond the booking days if an earlier release let a time zone set the date
// back.
fn last_day(db: State, today: Date) -> Date {
  claim epoch_day(result) >= epoch_day(today) + booking_days - 1
  claim every (_, load) in db.offers.entries() {
    if load.status is :accepted | :delivered { epoch_day(load.day) <= epoch_day(result) }
  }

  last_bookable = today.plus_days(booking_days - 1) else panic("the year is over 9999")
  latest = db.offers.all_by(it => it.fills_on).reversed().limit(1).values()
  if latest.first() is some(load) and load.day > last_bookable { load.day } else { last_bookable }
}

// This leaves out whatever the gauge already showed when it was read.
fn flow_on(db: State, plant: Plant, day: Date, without: Str?) -> Flow {
  spec saved = records_of(db, plant).without(without)
  claim result.delivered == saved.arriving(epoch_day(day))
  claim result.needed == saved.washing(epoch_day(day))

  proof time.epoch_day_round_trip(day)
  prove db.special_days.contents().get(day) == db.special_days.row(day)
  needed = db.special_days.get(day)?.liters else usual_need(db, day)
  var flow = Flow { delivered: booked_on(db, day, without), needed }
  if day == plant.reading.day { flow.delivered -= plant.reading.delivered_so_far }
  if plant.reading.includes_washing_on(day) { flow.needed = 0 }
  flow
}

fn booked_on(db: State, day: Date, without: Str?) -> Int {
  spec others = all_but(db.offers.entries(), without)
  claim result == booked(others, epoch_day(day))

  // Water that has been delivered can't be moved, and the reading may already have it.
  counted = loads_on(db, day).filter(((id, load)) => id != without or load.status is :delivered)
  proof same_loads_bring_the_same(counted, others, epoch_day(day))
  prove every row in counted { brings(row.1, epoch_day(day)) == row.1.liters }
  prove counted.sum(((_, load)) => load.liters) == booked(counted, epoch_day(day))
  counted.sum(((_, load)) => load.liters)
}

// Returns the day's loads that are booked or delivered, with their ids.
fn loads_on(db: State, day: Date) -> List<(Text, Offer)> {
  claim has_each_id_once(result)
  claim every row in result {
    db.offers.entries().has(row) and brings(row.1, epoch_day(day)) == row.1.liters
  }

  claim every row in db.offers.entries() { brings(row.1, epoch_day(day)) == 0 or result.has(row) }

  loads = db.offers.all_with_key(it => it.fills_on, day).to_list()
  prove every (id, load) in loads {
    db.offers.row(id) == load and load.day == day and load.status is :accepted | :delivered
  }

  prove every (id, load) in db.offers.entries() {
    if load.day == day and load.status is :accepted | :delivered { loads.has((id, load)) }
  }

  prove every (_, load) in db.offers.entries() {
    (load.day == day) == (epoch_day(load.day) == epoch_day(day))
  } by {
    time.epoch_day_round_trip(load.day)
    time.epoch_day_round_trip(day)
  }

  loads
}

// A proof doesn't know what a walk gives once it's narrowed by a date, so this starts at the
// newest.
pub fn usual_need(db: State, day: Date) -> Liters {
  claim result == routine_need(db.routines.entries(), day)

  for row in db.routines.all().reversed() {
    if row.key() <= day { return row.value()[day.weekday() - 1] }
  }

  panic("the first routine is as old as the first reading")
}

// ## What the claims mean

// The outlook has the level, the loads and the washing that are saved, and leaves no load out.
pub spec fn follows(coming: Outlook, saved: Records) -> Bool {
  today = epoch_day(coming.today)
  has_days_from(coming.plan, saved, today) and every (_, load) in saved.offers {
    load.status is not :accepted | :delivered
      or epoch_day(load.day) < today + coming.plan.flows.size
  }
}

pub spec fn has_days_from(plan: Plan, saved: Records, first: Int) -> Bool {
  first >= saved.read_on()
    and plan.capacity == saved.plant.capacity
    and plan.opening == saved.at_dawn(first)
    and every i, flow in plan.flows {
      flow.delivered == saved.arriving(first + i) and flow.needed == saved.washing(first + i)
    }
}
