// Choosing several loads at once.
part proofs/picking

import calls { Seen }
import time { Date, epoch_day }
import server/backend { Now, Staff, Tx, User }
import ../share/outlook { Outlook }
import ../share/pick { effect_of }
import ../share/wording { liters_text, load_text, total_text }
import ./access
import ./checks { allowed_now, check_room, existing_plant }
import ./deal { Deal }
import ./history
import ./offer { Offer }
import ./plant { Plant }
import ./projection
import ./records { Records, can_book, records_of, spills_no_more }
import ./roles { Role }
import ./search { Bid }
import ./state { State }

// Returns the ids of the best set of offers, and books nothing.
export query suggest(staff: Staff, db: State, now: Now) -> List<Text> {
  outlook = projection.outlook(db, existing_plant(db), now)
  deals = candidates(db, User.of_staff(staff), outlook)
  bids = deals.map(deal => Bid { load: outlook.load(deal.day, deal.liters), price: deal.price })
  taken =
    search.best_set(bids, outlook) else fail calls.invalid("There are too many offers to compare.")

  var ids = List<Text>()
  for at, deal in deals {
    if taken[at] { ids.push(deal.id) }
  }

  ids
}

// The offers under "To decide" that are within the window and aren't the planner's own. They're in
// a fixed order, so that a tie goes the same way each time.
fn candidates(db: State, planner: User, outlook: Outlook) -> List<Deal> {
  claim every deal in result {
    db.offers.row(deal.id) is some(offer)
      and (deal.day, deal.liters) == (offer.day, offer.liters)
      and offer.status is :open
      and offer.proposal(outlook.today) is none
      and offer.hauler_id != planner.id
      and 0 <= epoch_day(offer.day) - epoch_day(outlook.today) < outlook.window
  }

  today = outlook.today
  access.among(db, planner, db.open_offer_ids(today))
    .filter(visible => visible.party is :planner and visible.offer.status is :open)
    .map(visible => Deal(visible, today))
    .filter(deal => {
      deal.proposed_day is none and 0 <= time.days_between(today, deal.day) < outlook.window
    })
    .sorted_by(deal => (time.days_between(today, deal.day), deal.id[..]))
}

// `shown_cover` is how much shortage the pick covered on the planner's screen. Like any mutation,
// this saves nothing and mails nobody if it fails partway.
export mutation accept_all(
  _: Staff,
  edit db: State,
  edit tx: Tx,
  seen: Seen<List<Deal>>,
  shown_cover: Int,
) {
  // The whole pick is booked, and no other offer is touched.
  claim if succeeds {
    every deal in seen.value { db.offers.row(deal.id)?.status == :accepted }
  }

  claim only_books(seen.value, db, old db, old tx)

  // `State.rules` tests each load again, beside the rest of the pick.
  claim if succeeds {
    every id: Text {
      if db.offers.row(id) is some(load) and (old db).offers.row(id) != load {
        can_book(db, id, load.day, load.liters, tx.now)
      }
    }
  }

  // The harm: no more spills on any day than was already set to.
  claim spills_no_more(db, old db)

  check_together(db, tx, seen, shown_cover)
  plant = existing_plant(db)
  today = plant.today(tx.now)
  for done, deal in seen.value {
    invariant has_booked_first(done, seen.value, db, old db, old tx)

    offer = allowed_now(:accept, db, tx, deal.id, today).offer
    _ = check_room(db, deal.id, offer.day, offer.liters, tx.now)
    proof is_untouched(deal.id, offer, seen.value, db, old db, old tx)
    history.save(edit db, edit tx, :accept, deal.id, offer.decided(:accepted))
  }

  proof each_load_still_fits(seen.value, db, old db, plant, old tx)
}

fn check_together(db: State, tx: Tx, seen: Seen<List<Deal>>, shown_cover: Int) {
  outlook = projection.outlook(db, existing_plant(db), tx.now)
  deals = seen.value.map(deal => as_it_stands(deal, db, tx, outlook.today))
  seen.check_unchanged(deals, message: "Nothing was booked, since one of the offers has changed.")

  effect = effect_of(deals.map(deal => outlook.load(deal.day, deal.liters)), outlook)
  if effect.added_overflow is some(spilled) {
    fail calls.invalid(
      "Nothing was booked. The pick would overflow the tank by {total_text(spilled, outlook)}."
    )
  }

  if effect.covered < shown_cover {
    fail calls.invalid(
      "Nothing was booked. The pick now covers {liters_text(effect.covered)} of shortage, and not {liters_text(shown_cover)}. Accept again if you still want it."
    )
  }
}

// A refusal says which load it's about, since the pick has several.
fn as_it_stands(shown: Deal, db: State, tx: Tx, today: Date) -> Deal {
  visible = allowed_now(:accept, db, tx, shown.id, today) catch refusal {
    load = load_text(shown.liters, shown.day)
    fail calls.invalid("Nothing was booked, because of {load}. {refusal.message}")
  }

  Deal(visible, today)
}

// ## What the claims mean

// Each offer is as it was, unless it's in the pick, was the caller's to accept, and is now booked.
spec fn only_books(pick: [Deal], after: State, before: State, tx: Tx) -> Bool {
  every id: Text {
    after.offers.row(id) == before.offers.row(id)
      or (before.offers.row(id) is some(was)
        and before.plant is some(plant)
        and may_accept(was, plant, tx)
        and after.offers.row(id) == was.decided(:accepted)
        and any deal in pick { deal.id == id })
  }
}

spec fn may_accept(offer: Offer, plant: Plant, tx: Tx) -> Bool {
  today = plant.today(tx.now)
  offer.status is :open
    and offer.day >= today
    and epoch_day(offer.day) - epoch_day(today) < 42
    and offer.hauler_id != tx.user_id
    and tx.role >= Role.planner.rank()
}
