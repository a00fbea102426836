// The tests that several mutations make. Each refuses in words that the person will understand.
import calls
import time { Date }
import ../share/outlook { booking_days }
import ./plant { Plant }
import ./state { State }

pub fn existing_plant(db: State) -> Plant {
  db.plant else fail calls.invalid("The plant hasn't been set up yet.")
}

pub fn check_day(day: Date, today: Date) {
  if day < today { fail calls.invalid("That day has passed.", field: "day") }
  if time.days_between(today, day) >= booking_days {
    fail calls.invalid("Choose a day in the next six weeks.", field: "day")
  }
}
