// What a planner decides about a load.
part proofs/planning

import calls { Seen }
import time { Date }
import server/backend { Staff, Tx }
import ../share/verdict { Mark }
import ./checks { allowed_now, check_room, existing_plant, offer_to }
import ./deal { Deal }
import ./disabled_haulers { is_disabled }
import ./history
import ./offer { Offer }
import ./records { can_book }
import ./roles { Role }
import ./state { State }

// `shown_as` is the mark that the planner saw. If two planners each take a load for the same
// shortage, the second is told, and doesn't buy water that's no longer needed without knowing it.
export mutation accept(_: Staff, edit db: State, edit tx: Tx, seen: Seen<Deal>, shown_as: Mark) {
  id = seen.value.id
  offer = offer_to(:accept, db, tx, seen)
  mark = check_room(db, id, offer.day, offer.liters, tx.now)
  if shown_as is :prevents_shortage and mark is :fits {
    fail calls.invalid(
      "That shortage has just been covered. Accept again if you still want the load."
    )
  }

  history.save(edit db, edit tx, :accept, id, offer.decided(:accepted))

  // These steps are for the proof of `State.rules`.
  prove can_book(db, id, offer.day, offer.liters, tx.now)
  prove changed_loads_fit(db, old db, tx.now)
}

export mutation decline(_: Staff, edit db: State, edit tx: Tx, seen: Seen<Deal>) {
  offer = offer_to(:decline, db, tx, seen)
  history.save(edit db, edit tx, :decline, seen.value.id, offer.decided(:declined))
}

// This is for today's loads. An earlier one may have come after the last reading, and so be in no
// level, which is why `gauge.record` signs for those.
export mutation confirm_delivery(_: Staff, edit db: State, edit tx: Tx, seen: Seen<Deal>) {
  offer = offer_to(:confirm_delivery, db, tx, seen)
  if offer.day < existing_plant(db).today(tx.now) {
    fail calls.invalid("That load was due on an earlier day. Record the level to sign for it.")
  }

  history.save(edit db, edit tx, :confirm_delivery, seen.value.id, offer.decided(:delivered))
}

// A disabled hauler isn't told, and the planner's screen may not have known that they are one.
pub data Canceled { is_hauler_disabled: Bool }

export mutation cancel(_: Staff, edit db: State, edit tx: Tx, seen: Seen<Deal>) -> Canceled {
  offer = offer_to(:cancel, db, tx, seen)
  history.save(edit db, edit tx, :cancel, seen.value.id, offer.decided(:canceled))
  Canceled { is_hauler_disabled: is_disabled(tx, offer.hauler_id) }
}

// A hauler who can't sign in would never learn that one of their offers had been accepted.
pub fn decline_all_from(edit db: State, edit tx: Tx, hauler_id: Str) {
  plant = db.plant else return
  today = plant.today(tx.now)
  for id in db.open_offer_ids(today) {
    // This and the step below are for the proof of `State.rules`.
    invariant only_declines(db, old db, old tx, today)

    if db.offers.get(id)?.hauler_id != hauler_id { continue }
    offer = allowed_now(:decline, db, tx, id, today).offer
    prove (old db).offers.row(id) == offer and may_decline(offer, old tx, today)
    history.save(edit db, edit tx, :decline, id, offer.decided(:declined))
  }
}
