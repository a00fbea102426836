// Lemmas for the claims about the loads that are in the way.
part of obstacles

pub spec fn is_current(coming: Outlook, db: State) -> Bool {
  db.plant is some(plant) and projection.follows(coming, records_of(db, plant))
}

spec fn makes_room(booking: Booking, offer: Load) -> Bool {
  booking.room_without.get(offer.day) is some(most) and offer.liters <= most
}

// The booking has room for just the loads that the saved rows would have room for without it.
spec fn knows_its_room(booking: Booking, db: State, today: Date) -> Bool {
  opaque

  plant = db.plant else return false
  every day: Date {
    every liters: Volume {
      ahead = epoch_day(day) - epoch_day(today)
      if 0 <= ahead < booking_days {
        makes_room(booking, Load { day: ahead, liters })
          == records_of(db, plant).without(booking.load.deal.id).has_room(day, liters)
      }
    }
  }
}

spec fn is_booked(db: State, id: Str, today: Date) -> Bool {
  db.offers.row(id) is some(load) and load.status is :accepted and load.day >= today
}

pub spec fn are_the_bookings(booked: [Booking], ids: [Text], db: State, today: Date) -> Bool {
  opaque

  is_permutation(
    booked.map(booking => booking.load.deal.id),
    ids.filter(id => is_booked(db, id, today)),
  ) and every booking in booked { knows_its_room(booking, db, today) }
}

pub spec fn is_short_list(found: InTheWay, offer: Load, booked: [Booking]) -> Bool {
  loads = booked.filter(booking => makes_room(booking, offer)).map(booking => booking.load)
  found.listed == loads[..min(3, loads.size)] and found.listed.size + found.more == loads.size
}

proof fn keeps_the_booked(offers: [Visible], db: State, today: Date) {
  require every visible in offers { db.offers.row(visible.id) == visible.offer }
  claim offers
      .filter(visible => visible.offer.booked_for(today) is not none)
      .map(visible => visible.id)
    == offers.map(visible => visible.id).filter(id => is_booked(db, id, today))

  if offers.size > 0 { keeps_the_booked(offers[..offers.size - 1], db, today) }
}

pub proof fn in_any_order(
  booked: [Booking],
  ids: [Text],
  reordered: [Text],
  db: State,
  today: Date,
) {
  require are_the_bookings(booked, ids, db, today) and is_permutation(reordered, ids)
  claim are_the_bookings(booked, reordered, db, today)

  permutation_filter(reordered, ids, id => is_booked(db, id, today))
}

proof fn room_is_the_saved_room(booking: Booking, rest: Outlook, db: State, plant: Plant) {
  spec saved = records_of(db, plant).without(booking.load.deal.id)

  require db.plant == plant and projection.follows(rest, saved)
  require booking.room_without.size == rest.plan.flows.size
  require every day, most in booking.room_without {
    every liters: Liters {
      spills_from(rest.plan, Load { day, liters }, 0) == (liters > most)
    }
  }

  claim knows_its_room(booking, db, rest.today)

  prove every day: Date {
    every liters: Volume {
      ahead = epoch_day(day) - epoch_day(rest.today)
      if 0 <= ahead < booking_days {
        makes_room(booking, Load { day: ahead, liters }) == saved.has_room(day, liters)
      }
    }
  } by {
    if 0 <= epoch_day(day) - epoch_day(rest.today) < booking_days {
      projection.finds_every_overflow(rest, saved, day, liters)
    }
  }
}

pub proof fn short_list_is_right(
  found: InTheWay,
  booked: [Booking],
  ids: [Text],
  db: State,
  day: Date,
  liters: Volume,
  today: Date,
) {
  spec offer = Load { day: epoch_day(day) - epoch_day(today), liters }

  require 0 <= offer.day < booking_days
  require are_the_bookings(booked, ids, db, today) and is_short_list(found, offer, booked)

  claim found.is_right(ids, db, day, liters, today)

  (booked_ids, due) =
    (booked.map(booking => booking.load.deal.id), ids.filter(id => is_booked(db, id, today)))
  permutation_has_same_items(booked_ids, due)
  prove every booking in booked {
    ids.has(booking.load.deal.id) and is_booked(db, booking.load.deal.id, today)
  }

  prove every booking in booked {
    makes_room(booking, offer) == canceling_makes_room(db, booking.load.deal.id, day, liters, today)
  } by {
    has_room_as_saved(booking, db, day, liters, today)
  }

  prove booked.count(booking => makes_room(booking, offer))
    == booked_ids.count(id => canceling_makes_room(db, id, day, liters, today))
  permutation_filter(booked_ids, due, id => canceling_makes_room(db, id, day, liters, today))
  prove due.count(id => canceling_makes_room(db, id, day, liters, today))
    == ids.count(id => canceling_makes_room(db, id, day, liters, today))
}

proof fn has_room_as_saved(booking: Booking, db: State, day: Date, liters: Volume, today: Date) {
  spec offer = Load { day: epoch_day(day) - epoch_day(today), liters }

  require 0 <= offer.day < booking_days
  require knows_its_room(booking, db, today) and is_booked(db, booking.load.deal.id, today)

  claim makes_room(booking, offer)
    == canceling_makes_room(db, booking.load.deal.id, day, liters, today)
}
