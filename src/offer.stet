// A hauler's offer of one load, and what may still happen to it.
import time { Date }
import ../share/stages { Action, Stage }
import ../share/units { Price, Volume }

pub type Status = open | accepted | delivered | declined | withdrawn | canceled

// Its price is kept apart, in a Quote, since the forecast has to read everyone's offers.
pub data Offer {
  hauler_id: Text,
  day: Date,
  liters: Volume,
  status: Status = :open,
  proposed_day: Date? = none,
}

pub type Note = Text where it.char_count() <= 200, "Keep the note to 200 characters."

// What only the offer's hauler and the planners may see. `price` is for the whole load.
pub data Quote { price: Price, note: Note }

pub fn Offer.fills_tank(self) -> Bool { @status is :accepted | :delivered }

// Returns the load's day, if it's booked for today or later.
pub fn Offer.booked_for(self, today: Date) -> Date? {
  if @status is :accepted and @day >= today { @day } else { none }
}

// A proposal lapses once its day has passed.
pub fn Offer.proposal(self, today: Date) -> Date? {
  day = try @proposed_day
  if day < today { none } else { day }
}

pub fn Offer.stage(self, today: Date) -> Stage {
  match @status {
    :open => if @day < today and @proposal(today) is none { :expired } else { :offered }
    :accepted => :booked
    :delivered => :delivered
    :declined => :declined
    :withdrawn => :withdrawn
    :canceled => :canceled
  }
}

// A decision also ends any talk of another date.
pub fn Offer.decided(self, status: Status) -> Offer { Offer { ..self, status, proposed_day: none } }

// Returns why it's too late or too early for `action`, or none if it isn't.
pub fn Offer.refusal(self, action: Action, today: Date) -> Str? {
  // The harm: a step that says that a load goes ahead on its own date never ends the offer.
  claim if result is none and action is :accept | :keep_date {
    @decided(@status).stage(today) is :offered | :booked
  }

  timing: Timing = if @day < today { :past } else if @day == today { :today } else { :ahead }
  refusals(@stage(today), action, timing, has_proposal: @proposal(today) is not none)
}

type Timing = past | today | ahead

// The first row that matches wins.
table refusals(stage: Stage, action: Action, timing: Timing, has_proposal: Bool) -> Str? {
  :delivered | _                                | _      | _     => "That load has already been delivered."
  :declined  | _                                | _      | _     => "The plant has declined that offer."
  :withdrawn | _                                | _      | _     => "The hauler has withdrawn that load."
  :canceled  | _                                | _      | _     => "The plant has canceled that load."
  :expired   | _                                | _      | _     => "That offer's date has passed."
  _          | :agree or :keep_date or :retract | _      | false => "No other date is proposed."
  :offered   | :accept or :keep_date            | :past  | _     => "That offer's date has passed."
  :offered   | :confirm_delivery or :cancel     | _      | _     => "That load isn't booked."
  :booked    | :accept or :decline              | _      | _     => "That load is already booked."
  :booked    | :confirm_delivery                | :ahead | _     => "That load isn't due yet."
  :booked    | :withdraw                        | :past  | _     => "That load's date has passed."
  _          | _                                | _      | _     => none
}
