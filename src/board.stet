// What the first screen shows: the tank's coming days, and the loads that are still in play.
part proofs/board

import time { Date, epoch_day }
import server/backend { Now, User }
import ../share/forecast { Load }
import ../share/outlook { Outlook, booking_days }
import ../share/stages { Action }
import ../share/verdict { Verdict }
import ./access { Visible }
import ./account
import ./deal { Deal }
import ./disabled_haulers { is_shown_as_disabled }
import ./obstacles { Booking, InTheWay }
import ./projection
import ./records { move_adds_shortage }
import ./state { State }

pub data Board {
  plant_name: Text,
  currency: Text,
  read_on: Date,
  outlook: Outlook,
  cards: List<Card>,
}

// `verdict` is for the load's own day, and is none once it's booked or that day has passed.
pub data Card {
  deal: Deal,
  hauler: Text,
  is_hauler_disabled: Bool,
  note: Text,
  verdict: Verdict?,
  in_the_way: InTheWay,  // empty unless that verdict is an overflow
  booked_for: Date?,     // the date that another is marked against, unless that has passed
  proposal_verdict: Verdict?,
  actions: List<Action>,
}

// This is none until a planner has set up the plant.
export query current(user: User, db: State, now: Now) -> Board? {
  claim if succeeds and result is some(shown) {
    every card in shown.cards {
      access.is_theirs_to_see(db, user.id, user.role, card.deal.id)
    }
  }

  // The harm: a move that leaves the plant short is never shown as helpful or harmless.
  claim if succeeds and result is some(shown) {
    every card in shown.cards {
      not (is_reassuring(card.proposal_verdict) and move_adds_shortage(db, card.deal.id, now))
    }
  }

  // A card that overflows lists three of the board's loads that are in its way, or all of them if
  // there are fewer, and counts the rest. Any other card lists none.
  claim if succeeds and result is some(shown) {
    db.plant?.today(now) == shown.outlook.today and every card in shown.cards {
      lists_its_obstacles(card, shown.cards.map(other => other.deal.id), db, shown.outlook.today)
    }
  }

  plant = try db.plant
  outlook = projection.outlook(db, plant, now)
  ids = db.open_offer_ids(outlook.today) + db.offers.all_by(it => it.due_on).keys()
  Board {
    plant_name: plant.name,
    currency: plant.currency,
    read_on: plant.reading.day,
    outlook,
    cards: cards_for(db, access.among(db, user, ids), outlook, now),
  }
}

fn cards_for(db: State, offers: [Visible], outlook: Outlook, now: Moment) -> List<Card> {
  proved require obstacles.is_current(outlook, db)
  proved require every visible in offers { db.offers.row(visible.id) == visible.offer }

  claim every card in result {
    any visible in offers { visible.id == card.deal.id }
  }

  claim every card in result {
    not (is_reassuring(card.proposal_verdict) and move_adds_shortage(db, card.deal.id, now))
  }

  claim every card in result {
    lists_its_obstacles(card, result.map(other => other.deal.id), db, outlook.today)
  }

  booked = obstacles.bookings(db, offers, outlook)
  cards = offers.map(visible => card_for(db, visible, booked, outlook, now))
  spec unsorted = cards
  by_day = cards.sorted_by(card => card.deal.day)
  proof sorted_cards_list_their_obstacles(by_day, unsorted, offers, booked, db, outlook.today)
  by_day
}

fn card_for(db: State, visible: Visible, booked: [Booking], outlook: Outlook, now: Moment) -> Card {
  Visible { offer, quote, party, .. } = visible
  verdict = if offer.fills_tank() { none } else { outlook.verdict(offer.day, offer.liters) }
  is_hauler_disabled = is_shown_as_disabled(db, offer.hauler_id)
  Card {
    deal: Deal(visible, outlook.today),
    hauler: account.name_of(db, offer.hauler_id),
    is_hauler_disabled,
    note: quote.note,
    verdict,
    in_the_way: if verdict?.mark() == :overflows {
      obstacles.in_the_way(outlook.load(offer.day, offer.liters), booked)
    } else {
      InTheWay {}
    },
    booked_for: offer.booked_for(outlook.today),
    proposal_verdict: judge_proposal(db, visible, now),
    actions: Action.all.filter(action => {
      action.party == party
        and offer.refusal(action, outlook.today) is none
        and not (action is :propose and is_hauler_disabled)
    }),
  }
}

fn judge_proposal(db: State, visible: Visible, now: Moment) -> Verdict? {
  claim if db.offers.row(visible.id) == visible.offer and is_reassuring(result) {
    not move_adds_shortage(db, visible.id, now)
  }

  Visible { id, offer, .. } = visible
  (day, plant) = (try offer.proposed_day, try db.plant)
  others = projection.outlook(db, plant, now, without: id)
  booked_for = offer.booked_for(others.today)
  verdict = try others.move_verdict(day, offer.liters, booked_for)
  proof if db.offers.row(id) == offer and booked_for is not none {
    projection.finds_every_added_shortage(others, db, plant, id, offer, day)
  }

  verdict
}

spec fn is_reassuring(verdict: Verdict?) -> Bool {
  verdict is some(shown) and shown.mark() is :prevents_shortage | :fits
}

spec fn lists_its_obstacles(card: Card, ids: [Text], db: State, today: Date) -> Bool {
  if card.verdict is not some(:overflows(_, _)) { return card.in_the_way == InTheWay {} }
  card.in_the_way.is_right(ids, db, card.deal.day, card.deal.liters, today)
}
