// What a planner decides about a load.
import calls { Seen }
import server/backend { Staff, Tx, User }
import ../share/verdict { Mark }
import ./checks { check_room, offer_to }
import ./deal { Deal }
import ./history
import ./state { State }

// `shown_as` is the mark that the planner saw. If two planners each take a load for the same
// shortage, the second is told, and doesn't buy water that's no longer needed without knowing it.
export mutation accept(
  staff: Staff,
  edit db: State,
  edit tx: Tx,
  seen: Seen<Deal>,
  shown_as: Mark,
) {
  id = seen.value.id
  offer = offer_to(:accept, db, User.of_staff(staff), seen, tx.now)
  mark = check_room(db, id, offer.day, offer.liters, tx.now)
  if shown_as is :prevents_shortage and mark is :fits {
    fail calls.invalid(
      "That shortage has just been covered. Accept again if you still want the load."
    )
  }

  history.save(edit db, edit tx, :accept, id, offer.decided(:accepted))
}

export mutation decline(staff: Staff, edit db: State, edit tx: Tx, seen: Seen<Deal>) {
  offer = offer_to(:decline, db, User.of_staff(staff), seen, tx.now)
  history.save(edit db, edit tx, :decline, seen.value.id, offer.decided(:declined))
}

export mutation confirm_delivery(staff: Staff, edit db: State, edit tx: Tx, seen: Seen<Deal>) {
  offer = offer_to(:confirm_delivery, db, User.of_staff(staff), seen, tx.now)
  history.save(edit db, edit tx, :confirm_delivery, seen.value.id, offer.decided(:delivered))
}

export mutation cancel(staff: Staff, edit db: State, edit tx: Tx, seen: Seen<Deal>) {
  offer = offer_to(:cancel, db, User.of_staff(staff), seen, tx.now)
  history.save(edit db, edit tx, :cancel, seen.value.id, offer.decided(:canceled))
}

// A hauler who can't sign in would never learn that one of their offers had been accepted.
pub fn decline_all_from(edit db: State, edit tx: Tx, hauler_id: Str) {
  plant = db.plant else return
  for id in db.open_offer_ids(plant.today(tx.now)) {
    if db.offers.get(id) is some(offer) and offer.hauler_id == hauler_id {
      history.save(edit db, edit tx, :decline, id, offer.decided(:declined))
    }
  }
}
