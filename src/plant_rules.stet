// The tests that `State.rules` puts a changed plant through. The level is worked out from the last
// reading and all that has happened since, so a wrong past would hide an overflow.
import ./plant { Plant, local_date }
import ./state { State }

// `before` is none while the plant is being set up.
pub fn keeps_its_past(before: Plant?, after: Plant?, now: Moment) -> Bool {
  changed = after else return before is none
  previous = before else return changed.reading.day == local_date(changed.zone, now)
  is_same_tank = changed.reading == previous.reading and changed.capacity == previous.capacity
  is_same_tank or changed.reading.day == previous.today(now)
}

pub fn keeps_its_date(before: Plant?, after: Plant?, now: Moment) -> Bool {
  previous = before else return true
  after is some(changed) and changed.today(now) >= previous.today(now)
}

// A new reading has in it just those of its day's loads that have been signed for.
pub fn counts_what_arrived(before: Plant?, after: State) -> Bool {
  reading = after.plant?.reading else return true
  if before?.reading == reading { return true }
  loads = after.offers.all_with_key(it => it.day, reading.day).values()
  reading.delivered_so_far
    == loads.filter(load => load.status is :delivered).sum(load => load.liters)
}
