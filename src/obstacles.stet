// Finds the booked loads that are in the way of an offer: those whose canceling would make room.
part proofs/obstacles

import time { Date, epoch_day }
import ../share/forecast { Load }
import ../share/outlook { Outlook, booking_days }
import ../share/units { Liters, Volume }
import ../share/verdict { room, spills_from }
import ./access { Visible }
import ./account
import ./deal { Deal }
import ./offer { Offer }
import ./plant { Plant }
import ./projection
import ./records { canceling_makes_room, records_of }
import ./state { State }

const max_listed = 3

pub data Obstacle { deal: Deal, hauler: Text }

// `more` is how many others are in the way.
pub data InTheWay { listed: List<Obstacle> = [], more: Size = 0 }

// `room_without` has the largest load that would fit on each day, if this one were canceled. That's
// worked out once, however many offers it's compared with.
pub data Booking { load: Obstacle, room_without: List<Int> }

// Returns those of `offers` that could be in the way, in the order that they're listed in. Only
// what the user may see goes in, so a hauler's list neither names nor counts another's load.
pub fn bookings(db: State, offers: [Visible], outlook: Outlook) -> List<Booking> {
  proved require is_current(outlook, db)
  proved require every visible in offers { db.offers.row(visible.id) == visible.offer }

  claim are_the_bookings(result, offers.map(visible => visible.id), db, outlook.today)

  booked = offers.filter(visible => visible.offer.booked_for(outlook.today) is not none)
  spec unsorted = booked
  in_order = booked.sorted_by(visible => (visible.offer.day, -visible.offer.liters, visible.id[..]))
  found = in_order.map(visible => booking_for(db, visible, outlook))
  proof permutation_map(in_order, unsorted, visible => visible.id)
  prove found.map(booking => booking.load.deal.id) == in_order.map(visible => visible.id)
  proof keeps_the_booked(offers, db, outlook.today)
  found
}

fn booking_for(db: State, visible: Visible, outlook: Outlook) -> Booking {
  proved require is_current(outlook, db) and db.offers.row(visible.id) == visible.offer
  proved require visible.offer.status is :accepted and visible.offer.day >= outlook.today

  claim result.load.deal.id == visible.id and knows_its_room(result, db, outlook.today)

  Offer { hauler_id, day, liters, .. } = visible.offer
  rest = outlook.plan.minus(outlook.load(day, liters))
  booking = Booking {
    load: Obstacle { deal: Deal(visible, outlook.today), hauler: account.name_of(db, hauler_id) },
    room_without: room(rest),
  }

  proof if db.plant is some(plant) {
    projection.follows_without(
      Outlook { ..outlook, plan: rest },
      outlook,
      db,
      plant,
      visible.id,
      visible.offer,
    )
    room_is_the_saved_room(booking, Outlook { ..outlook, plan: rest }, db, plant)
  }

  booking
}

// This is for an offer that overflows as things stand.
pub fn in_the_way(offer: Load, booked: [Booking]) -> InTheWay {
  claim is_short_list(result, offer, booked)

  var found = InTheWay {}
  for booking in booked {
    if offer.liters > booking.room_without[offer.day] { continue }
    if found.listed.size < max_listed { found.listed.push(booking.load) } else { found.more += 1 }
  }

  found
}

// ## What the claims mean

// Of the loads `ids`, three that are in the way are listed, or all of them if there are fewer, and
// the rest are counted.
pub spec fn InTheWay.is_right(
  self,
  ids: [Text],
  db: State,
  day: Date,
  liters: Volume,
  today: Date,
) -> Bool {
  opaque

  total = ids.count(id => canceling_makes_room(db, id, day, liters, today))
  @listed.size == min(3, total) and @more == total - @listed.size and every load in @listed {
    ids.has(load.deal.id) and canceling_makes_room(db, load.deal.id, day, liters, today)
  }
}
