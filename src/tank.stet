// What a planner says about the plant and its tank.
import calls
import text_search
import time { Date }
import tzdata
import server/backend { Now, Staff }
import ../share/units { Liters, Volume }
import ./checks { check_level }
import ./plant { Currency, Plant, PlantName, Reading, local_date }
import ./state { State }

pub data Setup {
  name: PlantName,
  capacity: Volume,
  level: Liters,
  is_after_washing: Bool,
  daily_need: Liters,
  zone: Text,
  currency: Currency,
}

export mutation set_up(_: Staff, edit db: State, now: Now, setup: Setup) {
  if db.plant is not none {
    fail calls.invalid("Another planner has already set up the plant.")
  }

  Setup { name, capacity, level, is_after_washing, daily_need, zone, currency } = setup
  today = today_in(zone, now)
  check_level(level, capacity)

  reading = Reading { day: today, liters: level, is_after_washing }
  db.plant = Plant { name, capacity, zone, currency, reading }
  db.routines.put(today, List.filled(7, daily_need))
}

// The time zones whose names have what's been typed.
export query zones(_: Staff, typed: Text) -> List<Text> {
  wanted = typed.trim().replace(" ", "_")
  var found = tzdata.names().filter(name => text_search.contains(name, wanted))
  found.truncate(30)
  found
}

fn today_in(zone: Str, now: Moment) -> Date {
  local_date(zone, now) else fail calls.invalid("Choose a time zone from the list.", field: "zone")
}
