// The water that washing takes: a weekly routine, and the days that differ from it.
import calls { Edit }
import fields
import time { Date }
import server/backend { Now, Staff }
import ../share/forecast { Level }
import ../share/outlook { booking_days }
import ../share/units { Liters }
import ./checks { check_day, existing_plant }
import ./plant { Reason, SpecialDay, Week }
import ./projection { usual_need }
import ./state { State }

pub data Need { liters: Liters, reason: Reason = "" }

pub data WashingDay {
  key day: Date,
  need: Need,
  usual: Liters,
  is_done: Bool,
  delivered: Int,
  level: Level,
}

pub WashingDay is fields.Fields

pub data WashingPlan { routine: Week, days: List<WashingDay> }

export query plan(_: Staff, db: State, now: Now) -> WashingPlan {
  plant = existing_plant(db)
  coming = projection.outlook(db, plant, now)
  levels = coming.plan.levels()
  days = List.filled_by(booking_days, index => {
    day = coming.date(index)
    WashingDay {
      day,
      need: need_on(db, day),
      usual: usual_need(db, day),
      is_done: plant.reading.includes_washing_on(day),
      delivered: coming.plan.flows[index].delivered,
      level: levels[index],
    }
  })

  WashingPlan { routine: latest_routine(db), days }
}

// The new routine starts tomorrow, since today's washing may be over.
export mutation set_routine(_: Staff, edit db: State, now: Now, change: Edit<Week>) -> Week {
  today = existing_plant(db).today(now)
  week = change.over(latest_routine(db))

  // It replaces any that hasn't started yet.
  for day in db.routines.all().keys() {
    invariant every begun: Date {
      if begun <= today { db.routines.row(begun) == (old db).routines.row(begun) }
    }

    if day > today { db.routines.remove(day) }
  }

  db.routines.put(today.plus_days(1) else panic("the year is over 9999"), week)
  week
}

export mutation set_day(_: Staff, edit db: State, now: Now, day: Date, change: Edit<Need>) -> Need {
  plant = existing_plant(db)
  check_day(day, plant.today(now))
  if plant.reading.includes_washing_on(day) {
    fail calls.invalid("That day's washing is already done.")
  }

  need = change.over(need_on(db, day))
  if need == Need { liters: usual_need(db, day) } {
    db.special_days.remove(day)
  } else {
    db.special_days.put(day, SpecialDay { liters: need.liters, reason: need.reason })
  }

  need
}

fn need_on(db: State, day: Date) -> Need {
  special = db.special_days.get(day) else return Need { liters: usual_need(db, day) }
  Need { liters: special.liters, reason: special.reason }
}

fn latest_routine(db: State) -> Week {
  db.routines.all().values().last() else panic("setting up the plant saves a routine")
}
