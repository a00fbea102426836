// What a hauler does.
import calls { Seen }
import time { Date }
import server/backend { Tx, User }
import server/private_rows { Private }
import ../share/units { Price, Volume }
import ./access
import ./checks { check_day, check_tank_holds, existing_plant, offer_to }
import ./deal { Deal }
import ./history
import ./offer { Note, Offer, Quote }
import ./state { State, max_idle_offers }

// Anyone can join, so this keeps one account from burying the others' offers.
const max_open_offers = 50

pub data NewOffer { day: Date, liters: Volume, price: Price, note: Note }

// `currency` is the one that the hauler was shown, so that their price means what they meant.
export mutation offer_load(
  user: User,
  edit db: State,
  edit tx: Tx,
  currency: Text,
  load: NewOffer,
) {
  access.check_may_offer(user)
  NewOffer { day, liters, price, note } = load
  plant = existing_plant(db)
  today = plant.today(tx.now)
  check_day(day, today)
  check_tank_holds(liters, plant.capacity, "liters")
  if currency != plant.currency {
    fail calls.invalid("The plant now pays in {plant.currency}. Check your price.", field: "price")
  }

  if access.among(db, user, db.open_offer_ids(today)).size >= max_open_offers {
    fail calls.invalid("You have {max_open_offers} offers waiting. Withdraw one to make another.")
  }

  if db.idle_offer_count(user.id, day) >= max_idle_offers {
    fail calls.invalid("You've made too many offers for that day. Choose another.", field: "day")
  }

  id = tx.new_id()
  db.offers.insert(id, Offer { hauler_id: user.id, day, liters })
  db.quotes.insert(id, Private(user.id, Quote { price, note }))
}

export mutation withdraw(_: User, edit db: State, edit tx: Tx, seen: Seen<Deal>) {
  offer = offer_to(:withdraw, db, tx, seen)
  history.save(edit db, edit tx, :withdraw, seen.value.id, offer.decided(:withdrawn))
}
