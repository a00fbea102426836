// An offer as the page knows it.
import time { Date }
import ../share/stages { Stage }
import ../share/units { Price, Volume }
import ./access { Visible }

// All that a decision depends on. A screen may be out of date, so the page passes this back in
// place of an id, and the mutation refuses if any of it has changed.
pub data Deal {
  key id: Text,
  day: Date,
  liters: Volume,
  price: Price,
  stage: Stage,
  proposed_day: Date?,
}

pub fn Deal.new(visible: Visible, today: Date) -> Deal {
  Visible { id, offer, quote, .. } = visible
  Deal {
    id,
    day: offer.day,
    liters: offer.liters,
    price: quote.price,
    stage: offer.stage(today),
    proposed_day: offer.proposal(today),
  }
}
