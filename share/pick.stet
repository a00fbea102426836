// What several loads would do to the tank together.
import ./forecast { Load }
import ./outlook { Outlook }

// Some liters that add up over the coming days, and the first day that has any of them.
pub data Total { from_day: Size, liters: Int }

pub data Effect {
  covered: Int,            // of the shortage within the window, or on a load's own day
  still_needed: Total?,    // within the window
  below_reserve: Size?,    // the first day in the window that ends below it
  added_overflow: Total?,  // on any day
}

pub fn effect_of(loads: [Load], outlook: Outlook) -> Effect {
  Outlook { plan, window, reserve, .. } = outlook
  (before, after) = (plan.levels(), plan.plus(loads).levels())
  covered = List.filled_by(before.size, day => {
    does_count = day < window or loads.any(load => load.day == day)
    if does_count { before[day].short - after[day].short } else { 0 }
  })

  Effect {
    covered: covered.sum(),
    still_needed: total(List.filled_by(window, day => Int(after[day].short))),
    below_reserve: after[..window].find_where(level => level.closing < reserve),
    added_overflow: total(
      List.filled_by(before.size, day => after[day].spilled - before[day].spilled)
    ),
  }
}

fn total(by_day: [Int]) -> Total? {
  Total { from_day: try by_day.find_where(liters => liters > 0), liters: by_day.sum() }
}
