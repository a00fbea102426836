import ./helpers { outlook_of }
import ./units { Liters }
import ./verdict { judge }

fn on(day: Int, liters: Liters) -> Load { Load { day, liters } }

test "loads that each fit can overflow together, on one day or on two" {
  outlook = outlook_of(50, [], 3)
  expect effect_of([on(0, 30), on(0, 20)], outlook).added_overflow is none
  expect effect_of([on(0, 30), on(0, 21)], outlook).added_overflow
    == Total { from_day: 0, liters: 1 }
  expect effect_of([on(9, 95), on(1, 60), on(10, 30)], outlook).added_overflow
    == Total { from_day: 9, liters: 35 }
}

test "a pick is only blamed for what it adds to an overflow" {
  outlook = outlook_of(0, [(0, 20), (120, 20)], 3)
  expect effect_of([on(0, 10), on(0, 10)], outlook).added_overflow is none
  expect effect_of([on(0, 10), on(0, 13)], outlook).added_overflow
    == Total { from_day: 1, liters: 3 }
}

test "what's still needed stops at the window, and what's covered also has each load's own day" {
  effect = effect_of([on(0, 5), on(3, 4), on(8, 50)], outlook_of(10, [], 5))
  expect effect.still_needed == Total { from_day: 1, liters: 31 }
  expect effect.covered == 19
}

test "a day may end at the reserve, and only the window's days are held to it" {
  expect effect_of([on(0, 10)], outlook_of(40, [], 3, reserve: 20)).below_reserve is none
  expect effect_of([on(0, 9)], outlook_of(40, [], 3, reserve: 20)).below_reserve == 2
  expect effect_of([], outlook_of(0, [], 3)).below_reserve is none
}

type Little = Int where 0 <= it <= 100
type Soon = Int where 0 <= it <= 8

test "a pick of one load agrees with that load's mark" (
  opening: Little,
  days: List<(Little, Little)>,
  day: Soon,
  liters: Little,
) {
  outlook = outlook_of(opening, days.map(((delivered, needed)) => (Int(delivered), Int(needed))), 4)
  effect = effect_of([on(day, liters)], outlook)
  match judge(outlook.plan, on(day, liters), 4) {
    :overflows(from_day, spilled) => expect effect.added_overflow
      == Total { from_day, liters: spilled }
    :prevents_shortage(_, covered) =>
      expect effect.added_overflow is none and effect.covered == covered
    else => expect effect.added_overflow is none and effect.covered == 0
  }
}
