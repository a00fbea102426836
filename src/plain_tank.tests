// A slow, plain model of the tank, written from NOTES.md. It shares no code with the server, and
// keeps its facts in another form. Days are counted from Monday 1 March, which is 0.

const calendar_days = 100

pub data PlainLoad {
  id: Text,
  day: Int,
  liters: Int,
  is_signed_for: Bool = false,
  is_in_reading: Bool = false,
}

pub data PlainDay { filled: Int, closing: Int, spilled: Int, short: Int }

// This starts as the sample plant does.
pub data PlainTank {
  today: Int = 0,
  capacity: Int = 100_000,
  read_on: Int = 0,
  read_level: Int = 45_000,
  was_read_after_washing: Bool = false,
  usual_needs: List<Int> = List.filled(calendar_days, 10_000),
  single_days: Map<Int, Int> = Map(),
  loads: List<PlainLoad> = [],  // those that are booked or signed for
}

// Returns every day from today to the end of the calendar.
pub fn PlainTank.coming_days(self) -> List<PlainDay> {
  var level = @read_level, days = List<PlainDay>()
  for day in @read_on..calendar_days {
    for load in @loads {
      if load.day == day and not load.is_in_reading { level += load.liters }
    }

    spilled = max(0, level - @capacity)
    filled = level - spilled
    need = if @is_washed(day) { 0 } else { @single_days.get(day) else @usual_needs[day] }
    level = max(0, filled - need)
    if day >= @today {
      days.push(PlainDay { filled, closing: level, spilled, short: max(0, need - filled) })
    }
  }

  days
}

pub fn PlainTank.is_washed(self, day: Int) -> Bool { @was_read_after_washing and day == @read_on }

pub fn PlainTank.drop(edit self, id: Str) { @loads.retain(load => load.id != id) }

// Books or moves the load, unless more would then spill than if it never came. Returns whether it
// did.
pub fn PlainTank.book(edit self, load: PlainLoad) -> Bool {
  var trial = copy self
  trial.drop(load.id)
  spilled_without = trial.coming_days().sum(day => day.spilled)
  trial.loads.push(load)
  if trial.coming_days().sum(day => day.spilled) > spilled_without { return false }
  self = trial
  true
}

// The loads whose canceling would let `offer` be booked, in the order that they're listed in.
pub fn PlainTank.in_the_way(self, offer: PlainLoad) -> List<PlainLoad> {
  var as_it_is = copy self
  if offer.day < @today or as_it_is.book(offer) { return [] }
  var found = @loads.filter(load => {
    var trial = copy self
    trial.drop(load.id)
    load.day >= @today and not load.is_signed_for and trial.book(offer)
  })

  found.sort_by(load => load.id)
  found.sort_by(load => -load.liters)
  found.sort_by(load => load.day)
  found
}

// How much shorter of water each day from today on is than in `other`, between two days.
pub fn PlainTank.shorter_than(self, other: PlainTank, one_day: Int, another: Int) -> List<Int> {
  (ours, theirs) = (@coming_days(), other.coming_days())
  List.filled_by(max(one_day, another) - @today, ahead => {
    if @today + ahead < min(one_day, another) { 0 } else { ours[ahead].short - theirs[ahead].short }
  })
}

pub fn PlainTank.sign_for(edit self, id: Str) {
  for edit load in @loads {
    if load.id == id { load.is_signed_for = true }
  }
}

// Whatever has been signed for is in the tank, and so the gauge shows it.
pub fn PlainTank.read_gauge(edit self, level: Int, is_after_washing: Bool) {
  (@read_on, @read_level, @was_read_after_washing) = (@today, level, is_after_washing)
  for edit load in @loads { load.is_in_reading = load.is_signed_for }
}

pub fn PlainTank.set_routine(edit self, week: [Int]) {
  for day in @today + 1..calendar_days { @usual_needs[day] = week[day % 7] }
}

// A day that's given its usual amount follows the routine again.
pub fn PlainTank.set_day(edit self, day: Int, liters: Int) {
  if liters == @usual_needs[day] {
    _ = @single_days.swap_remove(day)
  } else {
    @single_days[day] = liters
  }
}

pub data PlainOffer { day: Int, liters: Int, cents: Int }

// The shortage, how far below the reserve, the price and the number of loads. The least is best.
pub type Score = (Int, Int, Int, Int)

// Returns none if the set adds to an overflow on some day.
pub fn PlainTank.score(self, set: [PlainOffer], window: Int, reserve: Int) -> Score? {
  var trial = copy self
  for offer in set {
    trial.loads.push(PlainLoad { id: "", day: offer.day, liters: offer.liters })
  }

  (without, days) = (@coming_days(), trial.coming_days())
  for ahead, day in days {
    if day.spilled > without[ahead].spilled { return none }
  }

  (
    days[..window].sum(day => day.short),
    days[..window].sum(day => max(0, reserve - day.closing)),
    set.sum(offer => offer.cents),
    set.size,
  )
}

// Tries every set.
pub fn PlainTank.best_score(self, offers: [PlainOffer], window: Int, reserve: Int) -> Score? {
  var sets: List<List<PlainOffer>> = [[]]
  for offer in offers { sets += sets.map(set => set + [offer]) }
  sets.filter_map(set => @score(set, window, reserve)).min()
}
