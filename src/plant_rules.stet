// The tests that `State.rules` puts the plant and its washing through, in the order of its list.
// The level is worked out from the last reading and all that has happened since, so a wrong past
// would hide an overflow.
import ./plant { local_date }
import ./state { Change }

pub fn may_plan(change: Change) -> Bool {
  Change { before, after, is_planner, .. } = change
  is_same_plan = after.plant == before.plant
    and after.routines.all_changes(before.routines, (_, _, _) => false)
    and after.special_days.all_changes(before.special_days, (_, _, _) => false)
  is_same_plan or is_planner
}

pub fn keeps_its_past(change: Change) -> Bool {
  Change { before, after, now, .. } = change
  changed = after.plant else return before.plant is none
  previous = before.plant else return changed.reading.day == local_date(changed.zone, now)
  is_same_tank = changed.reading == previous.reading and changed.capacity == previous.capacity
  is_same_tank or changed.reading.day == previous.today(now)
}

// Every rule about what has passed or expired depends on this one.
pub fn keeps_its_date(change: Change) -> Bool {
  today = change.today() else return true
  change.after.plant is some(changed) and changed.today(change.now) >= today
}

pub fn keeps_past_washing(change: Change) -> Bool {
  change.after.special_days.all_changes(change.before.special_days, (day, _, _) => {
    today = change.today() else return true
    day >= today
  })
}

// Today's washing may be over, and only the plant's first routine has nothing to rewrite.
pub fn starts_routines_later(change: Change) -> Bool {
  change.after.routines.all_changes(change.before.routines, (day, _, _) => {
    today = change.today() else return true
    day > today
  })
}

// A new reading has in it just those of its day's loads that have been signed for.
pub fn counts_what_arrived(change: Change) -> Bool {
  reading = change.after.plant?.reading else return true
  if change.before.plant?.reading == reading { return true }
  loads = change.after.offers.all_with_key(it => it.day, reading.day).values()
  reading.delivered_so_far
    == loads.filter(load => load.status is :delivered).sum(load => load.liters)
}
