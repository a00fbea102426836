// Moving a load to another date. A planner proposes one, and nothing moves until the hauler agrees.
import calls { Seen }
import time { Date }
import server/backend { Now, Staff, Tx, User }
import ../share/outlook { Outlook }
import ./account
import ./checks { check_room, existing_plant, offer_to }
import ./deal { Deal }
import ./disabled_haulers { is_disabled }
import ./history
import ./offer { Offer }
import ./projection
import ./state { State }

// The coming days without this load, against which the page tries it on each date.
export query outlook_without(_: Staff, db: State, now: Now, id: Text) -> Outlook {
  projection.outlook(db, existing_plant(db), now, without: id)
}

export mutation propose(_: Staff, edit db: State, edit tx: Tx, seen: Seen<Deal>, day: Date) {
  id = seen.value.id
  offer = offer_to(:propose, db, tx, seen)
  if is_disabled(tx, offer.hauler_id) {
    fail calls.invalid("{account.name_of(db, offer.hauler_id)} is disabled, and can't answer.")
  }

  if day == offer.day {
    fail calls.invalid("The load already has that date.", field: "day")
  }

  _ = check_room(db, id, day, offer.liters, tx.now)
  history.save(edit db, edit tx, :propose, id, Offer { ..offer, proposed_day: day })
}

export mutation retract(_: Staff, edit db: State, edit tx: Tx, seen: Seen<Deal>) {
  offer = offer_to(:retract, db, tx, seen)
  history.save(edit db, edit tx, :retract, seen.value.id, Offer { ..offer, proposed_day: none })
}

// A proposal holds no room in the tank, so the load is tested again.
export mutation agree(_: User, edit db: State, edit tx: Tx, seen: Seen<Deal>) {
  id = seen.value.id
  offer = offer_to(:agree, db, tx, seen)
  day = offer.proposed_day else panic("only a proposal can be agreed to")
  _ = check_room(db, id, day, offer.liters, tx.now)
  history.save(edit db, edit tx, :agree, id, Offer { ..offer.decided(:accepted), day })
}

export mutation keep_date(_: User, edit db: State, edit tx: Tx, seen: Seen<Deal>) {
  offer = offer_to(:keep_date, db, tx, seen)
  history.save(edit db, edit tx, :keep_date, seen.value.id, Offer { ..offer, proposed_day: none })
}
