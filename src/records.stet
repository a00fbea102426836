// What the saved rows say will happen in the tank, as the brief and NOTES.md put it. This is only
// for claims. It uses no index and none of the code that it's a check on, so don't merge the two.
//
// A day here is a count of days since 1970, and there's no last one. Nothing is known of the days
// before the reading, so their figures mean nothing.
import time { Date, epoch_day }
import ../share/units { Liters, Volume }
import ./offer { Offer }
import ./plant { Plant, SpecialDay, Week }
import ./state { State }

pub spec data Records {
  plant: Plant,
  routines: [(Date, Week)],  // oldest first
  special_days: SpecMap<Date, SpecialDay>,
  offers: [(Text, Offer)],
}

pub spec fn records_of(db: State, plant: Plant) -> Records {
  Records {
    plant,
    routines: db.routines.entries(),
    special_days: db.special_days.contents(),
    offers: db.offers.entries(),
  }
}

// The same records if the load `id` never came. It's too late for that once it's been delivered.
pub spec fn Records.without(self, id: Str?) -> Records {
  Records { ..self, offers: all_but(@offers, id) }
}

pub spec fn all_but(offers: [(Text, Offer)], id: Str?) -> [(Text, Offer)] {
  offers.filter(((key, load)) => key != id or load.status is :delivered)
}

pub spec fn Records.read_on(self) -> Int { epoch_day(@plant.reading.day) }

// Only accepted and delivered loads count toward the level.
pub spec fn brings(load: Offer, day: Int) -> Int {
  if load.status is :accepted | :delivered and epoch_day(load.day) == day { load.liters } else { 0 }
}

pub spec fn booked(offers: [(Text, Offer)], day: Int) -> Int {
  offers.sum(((_, load)) => brings(load, day))
}

// On the day of the reading, only the rest of the day counts.
pub spec fn Records.arriving(self, day: Int) -> Int {
  booked(@offers, day) - if day == @read_on() { @plant.reading.delivered_so_far } else { 0 }
}

pub spec fn Records.washing(self, day: Int) -> Int {
  claim result >= 0

  if day == @read_on() and @plant.reading.is_after_washing { return 0 }
  date = time.date_of_epoch_day(day)
  if @special_days.get(date) is some(special) { return special.liters }
  routine_need(@routines, date) else 0
}

pub spec fn routine_need(routines: [(Date, Week)], date: Date) -> Liters? {
  (_, week) = try routines.last_where(((first_day, _)) => first_day <= date)
  week[time.weekday_of(date) - 1]
}

// Deliveries go in before the washing comes out.
pub spec fn Records.at_dawn(self, day: Int) -> Int {
  decreases day - @read_on()
  claim 0 <= result <= @plant.capacity

  if day <= @read_on() { return @plant.reading.liters }
  filled = min(@at_dawn(day - 1) + @arriving(day - 1), @plant.capacity)
  max(0, filled - @washing(day - 1))
}

pub spec fn Records.spill(self, day: Int) -> Int {
  max(0, @at_dawn(day) + @arriving(day) - @plant.capacity)
}

pub spec fn Records.shortage(self, day: Int) -> Int {
  max(0, @washing(day) - min(@at_dawn(day) + @arriving(day), @plant.capacity))
}

// The brief's main rule: on no day does more spill than if the load `id` never came.
pub spec fn Records.spills_nothing_for(self, id: Str) -> Bool {
  every day: Int { @spill(day) <= @without(id).spill(day) }
}

// The same, of a load that isn't in the records yet.
pub spec fn Records.has_room(self, date: Date, liters: Volume) -> Bool {
  every day: Int { @plus(date, liters).spill(day) <= @spill(day) }
}

pub spec fn Records.plus(self, day: Date, liters: Volume) -> Records {
  Records {
    ..self,
    offers: @offers + [("", Offer { hauler_id: "", day, liters, status: :accepted })],
  }
}

// The day is in the next six weeks, counting today, and the load fits there beside all the others.
pub spec fn can_book(db: State, id: Str, day: Date, liters: Volume, now: Moment) -> Bool {
  opaque

  plant = db.plant else return false
  0 <= epoch_day(day) - epoch_day(plant.today(now)) < 42
    and records_of(db, plant).without(id).has_room(day, liters)
}

// Whether the load `id` is booked for today or later, and `liters` could be booked for `day` if it
// never came.
pub spec fn canceling_makes_room(
  db: State,
  id: Str,
  day: Date,
  liters: Volume,
  today: Date,
) -> Bool {
  opaque

  (some(plant), some(load)) = (db.plant, db.offers.row(id)) else return false
  load.status is :accepted
    and load.day >= today
    and 0 <= epoch_day(day) - epoch_day(today) < 42
    and records_of(db, plant).without(id).has_room(day, liters)
}

// Whether the load `id` is booked for today or later, and its proposed date would leave some day
// shorter of water. The days are from the earlier of its two dates up to the day before the later.
pub spec fn move_adds_shortage(db: State, id: Str, now: Moment) -> Bool {
  opaque

  (some(plant), some(load)) = (db.plant, db.offers.row(id)) else return false
  proposed = load.proposed_day else return false
  saved = records_of(db, plant)
  (from, to) = (epoch_day(load.day), epoch_day(proposed))
  load.status is :accepted
    and load.day >= plant.today(now)
    and any day in min(from, to)..max(from, to) {
      saved.without(id).plus(proposed, load.liters).shortage(day) > saved.shortage(day)
    }
}

// Whether a load counts toward the level on a day that it didn't before.
pub spec fn is_new_water(before: Offer?, after: Offer) -> Bool {
  day = epoch_day(after.day)
  brings(after, day) > if before is some(previous) { brings(previous, day) } else { 0 }
}

pub spec fn spills_no_more(after: State, before: State) -> Bool {
  opaque

  (some(plant), some(old_plant)) = (after.plant, before.plant) else return true
  every day: Int {
    records_of(after, plant).spill(day) <= records_of(before, old_plant).spill(day)
  }
}
