// The tests that `State.rules` puts each changed offer through. `before` is none for a new offer.
import time { Date }
import ./offer { Offer }
import ./projection
import ./records { is_new_water, records_of }
import ./state { State }

pub fn keeps_terms(before: Offer?, after: Offer?) -> Bool {
  previous = before else return true
  after is some(offer) and offer.hauler_id == previous.hauler_id and offer.liters == previous.liters
}

pub fn moves_by_agreement(before: Offer?, after: Offer?, user_id: Str) -> Bool {
  (some(previous), some(offer)) = (before, after) else return true
  is_agreement = user_id == previous.hauler_id and previous.proposed_day == offer.day
  offer.day == previous.day or (is_agreement and offer.status is :accepted)
}

// This and the four tests below don't use `Offer.refusal`, so that they'd catch a slip in it.
pub fn goes_forward(before: Offer?, after: Offer?) -> Bool {
  (some(previous), some(offer)) = (before, after) else return true
  match offer.status {
    :open | :declined => previous.status is :open
    :accepted | :withdrawn => previous.status is :open | :accepted
    :delivered | :canceled => previous.status is :accepted
  }
}

// A date that's left as it was may have passed, but not one that's newly offered, proposed or
// booked.
pub fn sets_no_past_date(before: Offer?, after: Offer?, today: Date) -> Bool {
  offer = after else return true
  if offer.proposed_day is some(day) and day < today and before?.proposed_day != day {
    return false
  }

  is_booking = offer.status is :accepted and before?.status != :accepted
  offer.day >= today or (before?.day == offer.day and not is_booking)
}

pub fn is_due_if_signed_for(after: Offer?, today: Date) -> Bool {
  offer = after else return true
  offer.status is not :delivered or offer.day <= today
}

// A load counts on its own date, so one that came later is only in the level if a reading has it.
pub fn is_read_if_late(db: State, id: Str, after: Offer?, today: Date) -> Bool {
  offer = after else return true
  if offer.status is not :delivered or offer.day >= today { return true }
  db.plant is some(plant) and plant.reading.day == today and plant.reading.late_ids.has(id)
}

// An offer that has expired isn't revived, and a load that was due isn't withdrawn afterward.
pub fn is_in_time(before: Offer?, after: Offer?, today: Date) -> Bool {
  (some(previous), some(offer)) = (before, after) else return true
  if previous.day >= today { return true }
  if previous.status is :accepted { return offer.status is not :withdrawn }
  previous.proposed_day is some(day) and day >= today
}

// Whether this change was the user's to make.
pub fn is_theirs_to_make(before: Offer?, after: Offer?, user_id: Str, is_planner: Bool) -> Bool {
  offer = after else return false
  previous = before else {
    is_fresh = offer.status is :open and offer.proposed_day is none
    return is_fresh and offer.hauler_id == user_id and not is_planner
  }

  if user_id != previous.hauler_id { return is_planner and offer.status is not :withdrawn }

  // A hauler only books a load by taking the date that a planner proposed.
  is_agreement = offer.status is :accepted and previous.proposed_day == offer.day
  offer.proposed_day is none
    and (offer.status == previous.status or offer.status is :withdrawn or is_agreement)
}

// A load that's newly booked or moved has to fit beside all the others.
pub fn fits_if_booked(db: State, id: Str, before: Offer?, after: Offer?, now: Moment) -> Bool {
  // This is the rule by the saved rows alone, so a slip in working out the coming days can't pass.
  claim if result
      and keeps_terms(before, after)
      and db.offers.row(id) == after
      and after is some(offer)
      and is_new_water(before, offer) {
    db.plant is some(plant) and records_of(db, plant).spills_nothing_for(id)
  }

  offer = after else return true
  if not offer.fills_tank() or booked_day(before) == offer.day { return true }
  proof if db.plant is some(plant) and db.offers.row(id) == offer and offer.status is :accepted {
    projection.booked_load_has_room(db, plant, id, offer)
  }

  offer.status is :accepted and projection.has_room(db, id, offer.day, offer.liters, now)
}

fn booked_day(saved: Offer?) -> Date? {
  if saved is some(offer) and offer.fills_tank() { offer.day } else { none }
}
