// What has happened lately, so that no load leaves the board without a word.
import server/backend { Tx, User }
import ../share/stages { Action }
import ./access
import ./account { name_of }
import ./event { Event }
import ./load_mail
import ./offer { Offer }
import ./projection
import ./records { all_but, can_book, is_new_water, spills_no_more }
import ./roles { Role }
import ./state { State }

const latest_count = 6

// Saves an offer as `action` has left it, records who did that, and tells those who need to know.
pub fn save(edit db: State, edit tx: Tx, action: Action, id: Str, offer: Offer) {
  proved require db.offers.row(id)?.status != :delivered
  proved require if is_new_water(db.offers.row(id), offer) {
    offer.status is :accepted and can_book(db, id, offer.day, offer.liters, tx.now)
  }

  claim db.offers.row(id) == offer
  claim every other: Text {
    other == id or db.offers.row(other) == (old db).offers.row(other)
  }

  // The harm: whatever is done to a load, no more spills on any day than was already set to.
  claim spills_no_more(db, old db)

  // `State.rules` tests the load again once it's saved, and no other load has changed by then.
  claim if is_new_water((old db).offers.row(id), offer) {
    offer.status is :accepted and can_book(db, id, offer.day, offer.liters, tx.now)
  }

  happened = Event {
    at: tx.now,
    actor_id: tx.user_id,
    hauler_id: offer.hauler_id,
    action,
    liters: offer.liters,
    day: offer.proposed_day else offer.day,
    was_booked: db.offers.get(id)?.status == :accepted,
  }

  event_id = tx.new_id()
  load_mail.queue(edit db.outbox, edit tx, id, event_id, happened)
  db.events.insert(event_id, happened)
  db.offers.put(id, offer)
  prove if offer.status is :accepted {
    identical(all_but(db.offers.entries(), id), all_but((old db).offers.entries(), id))
  }

  proof if db.plant is some(plant) {
    projection.saving_adds_no_spill(db, old db, plant, id, offer)
  }
}

pub data News { at: Moment, text: Text }

export query latest(user: User, db: State) -> List<News> {
  access.newest_events(db, user, latest_count)
    .map(it => News { at: it.at, text: describe(db, it, user.id, user.role) })
}

// Puts an event into words for one reader, who has to be its hauler or a planner.
pub fn describe(db: State, happened: Event, reader_id: Str, reader_role: Int) -> Text {
  proved require happened.hauler_id == reader_id or reader_role >= Role.planner.rank()

  happened.sentence(name_of(db, happened.actor_id), name_of(db, happened.hauler_id))
}
