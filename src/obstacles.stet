// Finds the booked loads that are in the way of an offer: those whose canceling would make room.
import ../share/forecast { Load }
import ../share/outlook { Outlook }
import ../share/verdict { room }
import ./access { Visible }
import ./account
import ./deal { Deal }
import ./offer { Offer }
import ./state { State }

const max_listed = 3

pub data Obstacle { deal: Deal, hauler: Text }

// `more` is how many others are in the way.
pub data InTheWay { listed: List<Obstacle> = [], more: Size = 0 }

// `room_without` has the largest load that would fit on each day, if this one were canceled. That's
// worked out once, however many offers it's compared with.
pub data Booking { load: Obstacle, room_without: List<Int> }

// Returns those of `offers` that could be in the way, in the order that they're listed in. Only
// what the user may see goes in, so a hauler's list neither names nor counts another's load.
pub fn bookings(db: State, offers: [Visible], outlook: Outlook) -> List<Booking> {
  offers
    .filter(visible => visible.offer.booked_for(outlook.today) is not none)
    .sorted_by(visible => (visible.offer.day, -visible.offer.liters, visible.id[..]))
    .map(visible => booking_for(db, visible, outlook))
}

fn booking_for(db: State, visible: Visible, outlook: Outlook) -> Booking {
  Offer { hauler_id, day, liters, .. } = visible.offer
  Booking {
    load: Obstacle { deal: Deal(visible, outlook.today), hauler: account.name_of(db, hauler_id) },
    room_without: room(outlook.plan.minus(outlook.load(day, liters))),
  }
}

// This is for an offer that overflows as things stand.
pub fn in_the_way(offer: Load, booked: [Booking]) -> InTheWay {
  var found = InTheWay {}
  for booking in booked {
    if offer.liters > booking.room_without[offer.day] { continue }
    if found.listed.size < max_listed { found.listed.push(booking.load) } else { found.more += 1 }
  }

  found
}
