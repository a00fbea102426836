// What a planner says about the plant and its tank.
import calls { Edit }
import text_search
import time { Date }
import tzdata
import server/backend { Now, Staff }
import ../share/outlook { PlanningDays }
import ../share/units { Liters, Volume }
import ../share/wording { liters_text }
import ./checks { check_tank_holds, existing_plant }
import ./plant { Currency, Plant, PlantName, Reading, local_date }
import ./state { State }

pub data Setup {
  name: PlantName,
  capacity: Volume,
  level: Liters,
  is_after_washing: Bool,
  daily_need: Liters,
  zone: Text,
  currency: Currency,
}

export mutation set_up(_: Staff, edit db: State, now: Now, setup: Setup) {
  if db.plant is not none {
    fail calls.invalid("Another planner has already set up the plant.")
  }

  Setup { name, capacity, level, is_after_washing, daily_need, zone, currency } = setup
  today = today_in(zone, now)
  check_tank_holds(level, capacity, "level")

  reading = Reading { day: today, liters: level, is_after_washing }
  db.plant = Plant { name, capacity, zone, currency, reading }
  db.routines.put(today, List.filled(7, daily_need))
}

// `zone` is none while its field has no choice in it.
pub data Settings {
  name: PlantName,
  capacity: Volume,
  reserve: Liters,
  planning_days: PlanningDays,
  zone: Text?,
  currency: Currency,
}

fn Settings.new(plant: Plant) -> Settings {
  Plant { name, capacity, reserve, planning_days, zone, currency, .. } = plant
  Settings { name, capacity, reserve, planning_days, zone, currency }
}

export query settings(_: Staff, db: State) -> Settings { Settings(existing_plant(db)) }

export mutation change(_: Staff, edit db: State, now: Now, edited: Edit<Settings>) -> Settings {
  plant = existing_plant(db)
  wanted = edited.over(Settings(plant))
  Settings { name, capacity, reserve, planning_days, currency, .. } = wanted
  zone = wanted.zone else ""
  _ = today_in(zone, now)
  if capacity != plant.capacity { check_new_size(plant, capacity, now) }
  if reserve > capacity {
    field = if reserve == plant.reserve { "capacity" } else { "reserve" }
    fail calls.invalid("The reserve can't be more than the tank's size.", field: field)
  }

  if currency != plant.currency and db.offers.size() > 0 {
    fail calls.invalid("Loads have already been priced in {plant.currency}.", field: "currency")
  }

  changed = Plant { name, capacity, reserve, planning_days, zone, currency, reading: plant.reading }

  // An earlier date would revive what has expired. A reading today holds the date where it is.
  if changed.today(now) < plant.today(now) {
    fail calls.invalid("Record today's level on the board first.", field: "zone")
  }

  db.plant = changed
  wanted
}

// With an older reading, the days since then would be worked out again for the wrong tank.
fn check_new_size(plant: Plant, capacity: Volume, now: Moment) {
  if plant.reading.day != plant.today(now) {
    fail calls.invalid("Record today's level on the board first.", field: "capacity")
  }

  if capacity < plant.reading.liters {
    fail calls.invalid("The tank has {liters_text(plant.reading.liters)} in it.", field: "capacity")
  }
}

// The time zones whose names have what's been typed.
export query zones(_: Staff, typed: Text) -> List<Text> {
  wanted = typed.trim().replace(" ", "_")
  var found = tzdata.names().filter(name => text_search.contains(name, wanted))
  found.truncate(30)
  found
}

fn today_in(zone: Str, now: Moment) -> Date {
  local_date(zone, now) else fail calls.invalid("Choose a time zone from the list.", field: "zone")
}
