// The tests that `State.rules` puts offers through, in the order of its list. They don't use
// `Offer.refusal` or checks.stet, so that they'd catch a slip there.
import time { Date }
import server/saved_state { Tx }
import ./offer { Offer }
import ./projection
import ./records { is_new_water, records_of }
import ./state { Change, State, max_idle_offers }

// Tests each offer that has changed, by its id. It's none before it's made, and once it's erased.
fn each_offer(change: Change, passes: fn(Text, Offer?, Offer?) -> Bool) -> Bool {
  change.after.offers.all_changes(change.before.offers, passes)
}

// The same, for a test that needs the plant's date. No offer can change until there's a plant.
fn each_offer_today(change: Change, passes: fn(Text, Offer?, Offer?, Date) -> Bool) -> Bool {
  each_offer(change, (id, before, after) => {
    change.today() is some(today) and passes(id, before, after, today)
  })
}

// Whether this change was the user's to make.
pub fn may_make(change: Change) -> Bool {
  Change { user_id, is_planner, .. } = change
  each_offer(change, (_, before, after) => {
    offer = after else return false
    previous = before else {
      is_fresh = offer.status is :open and offer.proposed_day is none
      return is_fresh and offer.hauler_id == user_id and not is_planner
    }

    if user_id != previous.hauler_id { return is_planner and offer.status is not :withdrawn }

    // A hauler only books a load by taking the date that a planner proposed.
    is_agreement = offer.status is :accepted and previous.proposed_day == offer.day
    offer.proposed_day is none
      and (offer.status == previous.status or offer.status is :withdrawn or is_agreement)
  })
}

pub fn moves_by_agreement(change: Change) -> Bool {
  each_offer(change, (_, before, after) => {
    (some(previous), some(offer)) = (before, after) else return true
    is_agreement = change.user_id == previous.hauler_id and previous.proposed_day == offer.day
    offer.day == previous.day or (is_agreement and offer.status is :accepted)
  })
}

pub fn can_be_answered(change: Change, tx: Tx) -> Bool {
  each_offer(change, (_, before, after) => {
    offer = after else return true
    offer.proposed_day is none
      or offer.proposed_day == before?.proposed_day
      or tx.members.get(offer.hauler_id)?.disabled != true
  })
}

pub fn keeps_terms(change: Change) -> Bool {
  change.after.quotes.all_old_rows(change.before.quotes, _ => false)
    and each_offer(change, (_, before, after) => is_same_load(before, after))
}

fn is_same_load(before: Offer?, after: Offer?) -> Bool {
  previous = before else return true
  after is some(offer) and offer.hauler_id == previous.hauler_id and offer.liters == previous.liters
}

pub fn leaves_closed_loads(change: Change) -> Bool {
  change.after.offers.all_old_rows(change.before.offers, offer => offer.status is :open | :accepted)
}

pub fn goes_forward(change: Change) -> Bool {
  each_offer(change, (_, before, after) => {
    (some(previous), some(offer)) = (before, after) else return true
    match offer.status {
      :open | :declined => previous.status is :open
      :accepted | :withdrawn => previous.status is :open | :accepted
      :delivered | :canceled => previous.status is :accepted
    }
  })
}

// A date that's left as it was may have passed, but not one that's newly offered, proposed or
// booked.
pub fn sets_no_past_date(change: Change) -> Bool {
  each_offer_today(change, (_, before, after, today) => {
    offer = after else return true
    if offer.proposed_day is some(day) and day < today and before?.proposed_day != day {
      return false
    }

    is_booking = offer.status is :accepted and before?.status != :accepted
    offer.day >= today or (before?.day == offer.day and not is_booking)
  })
}

pub fn is_due_if_signed_for(change: Change) -> Bool {
  each_offer_today(change, (_, _, after, today) => {
    offer = after else return true
    offer.status is not :delivered or offer.day <= today
  })
}

// A load counts on its own date, so one that came later is only in the level if a reading has it.
pub fn is_read_if_late(change: Change) -> Bool {
  each_offer_today(change, (id, _, after, today) => {
    offer = after else return true
    if offer.status is not :delivered or offer.day >= today { return true }
    plant = change.after.plant else return false
    plant.reading.day == today and plant.reading.late_ids.has(id)
  })
}

// An offer that has expired isn't revived, and a load that was due isn't withdrawn afterward.
pub fn is_in_time(change: Change) -> Bool {
  each_offer_today(change, (_, before, after, today) => {
    (some(previous), some(offer)) = (before, after) else return true
    if previous.day >= today { return true }
    if previous.status is :accepted { return offer.status is not :withdrawn }
    previous.proposed_day is some(day) and day >= today
  })
}

pub fn all_fit(change: Change) -> Bool {
  each_offer(change, (id, before, after) => {
    fits_if_booked(change.after, id, before, after, change.now)
  })
}

// A load that's newly booked or moved has to fit beside all the others.
fn fits_if_booked(db: State, id: Str, before: Offer?, after: Offer?, now: Moment) -> Bool {
  // This is the rule by the saved rows alone, so a slip in working out the coming days can't pass.
  claim if result
      and is_same_load(before, after)
      and db.offers.row(id) == after
      and after is some(offer)
      and is_new_water(before, offer) {
    db.plant is some(plant) and records_of(db, plant).spills_nothing_for(id)
  }

  offer = after else return true
  if not offer.fills_tank() or booked_day(before) == offer.day { return true }
  proof if db.plant is some(plant) and db.offers.row(id) == offer and offer.status is :accepted {
    projection.booked_load_has_room(db, plant, id, offer)
  }

  offer.status is :accepted and projection.has_room(db, id, offer.day, offer.liters, now)
}

fn booked_day(saved: Offer?) -> Date? {
  if saved is some(offer) and offer.fills_tank() { offer.day } else { none }
}

pub fn piles_none_up(change: Change) -> Bool {
  each_offer(change, (_, before, after) => {
    (none, some(offer)) = (before, after) else return true
    change.after.idle_offer_count(offer.hauler_id, offer.day) <= max_idle_offers
  })
}
