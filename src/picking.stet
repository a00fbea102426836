// Choosing several loads at once.
import calls { Seen }
import time { Date }
import server/backend { Now, Staff, Tx, User }
import ../share/outlook { Outlook }
import ../share/pick { effect_of }
import ../share/wording { day_text, liters_text, total_text }
import ./access
import ./checks { allowed_now, check_room, existing_plant }
import ./deal { Deal }
import ./history
import ./projection
import ./search { Bid }
import ./state { State }

// Returns the ids of the best set of offers, and books nothing.
export query suggest(staff: Staff, db: State, now: Now) -> List<Text> {
  outlook = projection.outlook(db, existing_plant(db), now)
  deals = candidates(db, User.of_staff(staff), outlook)
  bids = deals.map(deal => Bid { load: outlook.load(deal.day, deal.liters), price: deal.price })
  taken =
    search.best_set(bids, outlook) else fail calls.invalid("There are too many offers to compare.")

  var ids = List<Text>()
  for at, deal in deals {
    if taken[at] { ids.push(deal.id) }
  }

  ids
}

// The offers under "To decide" that are within the window and aren't the planner's own. They're in
// a fixed order, so that a tie goes the same way each time.
fn candidates(db: State, planner: User, outlook: Outlook) -> List<Deal> {
  today = outlook.today
  access.among(db, planner, db.open_offer_ids(today))
    .filter(visible => visible.party is :planner)
    .map(visible => Deal(visible, today))
    .filter(deal => {
      deal.proposed_day is none and 0 <= time.days_between(today, deal.day) < outlook.window
    })
    .sorted_by(deal => (time.days_between(today, deal.day), deal.id[..]))
}

// `shown_cover` is how much shortage the pick covered on the planner's screen. Like any mutation,
// this saves nothing and mails nobody if it fails partway.
export mutation accept_all(
  _: Staff,
  edit db: State,
  edit tx: Tx,
  seen: Seen<List<Deal>>,
  shown_cover: Int,
) {
  check_together(db, tx, seen, shown_cover)
  today = existing_plant(db).today(tx.now)
  for deal in seen.value {
    offer = allowed_now(:accept, db, tx, deal.id, today).offer
    _ = check_room(db, deal.id, offer.day, offer.liters, tx.now)
    history.save(edit db, edit tx, :accept, deal.id, offer.decided(:accepted))
  }
}

fn check_together(db: State, tx: Tx, seen: Seen<List<Deal>>, shown_cover: Int) {
  outlook = projection.outlook(db, existing_plant(db), tx.now)
  deals = seen.value.map(deal => as_it_stands(deal, db, tx, outlook.today))
  seen.check_unchanged(deals, message: "Nothing was booked, since one of the offers has changed.")

  effect = effect_of(deals.map(deal => outlook.load(deal.day, deal.liters)), outlook)
  if effect.added_overflow is some(spilled) {
    fail calls.invalid(
      "Nothing was booked. The pick would overflow the tank by {total_text(spilled, outlook)}."
    )
  }

  if effect.covered < shown_cover {
    fail calls.invalid(
      "Nothing was booked. The pick now covers {liters_text(effect.covered)} of shortage, and not {liters_text(shown_cover)}. Accept again if you still want it."
    )
  }
}

// A refusal says which load it's about, since the pick has several.
fn as_it_stands(shown: Deal, db: State, tx: Tx, today: Date) -> Deal {
  visible = allowed_now(:accept, db, tx, shown.id, today) catch refusal {
    load = "{liters_text(shown.liters)} on {day_text(shown.day)}"
    fail calls.invalid("Nothing was booked, because of {load}. {refusal.message}")
  }

  Deal(visible, today)
}
