// The tests that several mutations make. Each refuses in words that the person will understand.
import calls { Seen }
import time { Date }
import server/backend { Tx }
import ../share/outlook { booking_days }
import ../share/stages { Action }
import ../share/units { Liters, Volume }
import ../share/verdict { Mark }
import ../share/wording { day_text, liters_text }
import ./access { Visible }
import ./deal { Deal }
import ./offer { Offer }
import ./plant { Plant }
import ./projection
import ./records { can_book, records_of }
import ./state { State }

pub fn existing_plant(db: State) -> Plant {
  db.plant else fail calls.invalid("The plant hasn't been set up yet.")
}

pub fn check_day(day: Date, today: Date) {
  if day < today { fail calls.invalid("That day has passed.", field: "day") }
  if time.days_between(today, day) >= booking_days {
    fail calls.invalid("Choose a day in the next six weeks.", field: "day")
  }
}

// `field` is the one that the liters were typed in.
pub fn check_tank_holds(liters: Liters, capacity: Volume, field: Str) {
  if liters > capacity {
    fail calls.invalid("The tank only holds {liters_text(capacity)}.", field: field)
  }
}

// Returns the offer, if `action` is the caller's to take, and it's neither too late nor too early.
pub fn allowed_now(action: Action, db: State, tx: Tx, id: Str, today: Date) -> Visible {
  visible = access.for_action(db, tx, id, action)
  if visible.offer.refusal(action, today) is some(reason) { fail calls.invalid(reason) }
  visible
}

// The same for a deal that the caller saw, which also has to be unchanged.
pub fn offer_to(action: Action, db: State, tx: Tx, seen: Seen<Deal>) -> Offer {
  today = existing_plant(db).today(tx.now)
  visible = allowed_now(action, db, tx, seen.value.id, today)
  seen.check_unchanged(Deal(visible, today))
  visible.offer
}

// Refuses unless the load `id` would fit on `day` beside all the others. Returns its mark there.
pub fn check_room(db: State, id: Str, day: Date, liters: Volume, now: Moment) -> Mark {
  // It refuses no load that would fit.
  claim succeeds == can_book(db, id, day, liters, now)

  others = projection.outlook(db, existing_plant(db), now, without: id)
  check_day(day, others.today)
  proof projection.finds_every_overflow(
    others,
    records_of(db, existing_plant(db)).without(id),
    day,
    liters,
  )
  verdict = others.verdict(day, liters) else panic("the day has just been checked")
  if verdict is :overflows(first_day, spilled) {
    (amount, start) = (liters_text(spilled), day_text(others.date(first_day)))
    fail calls.invalid("That load would overflow the tank by {amount}, starting on {start}.")
  }

  verdict.mark()
}
