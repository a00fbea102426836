import ./helpers { plan_of }

test "a load may fill the tank to the brim, and not a liter more" {
  plan = plan_of(80, [(0, 10), (0, 10)])
  expect judge(plan, Load { day: 1, liters: 30 }, 2) == :fits
  expect judge(plan, Load { day: 1, liters: 31 }, 2) == :overflows(1, 1)
}

test "a load that fits on its day overflows if it leaves no room for a later one" {
  plan = plan_of(40, [(0, 10), (0, 10), (70, 10)])
  expect judge(plan, Load { day: 0, liters: 25 }, each(1, 3)) == :overflows(2, 15)
}

test "a load that covers a shortage still overflows if it's too large" {
  expect judge(plan_of(5, [(0, 50)]), Load { day: 0, liters: 96 }, 1) == :overflows(0, 1)
}

test "a load prevents only the shortages from its day on, and within the window" {
  plan = plan_of(15, [(0, 10), (0, 10), (0, 10), (0, 10), (0, 0)])
  expect judge(plan, Load { day: 0, liters: 20 }, 5) == :prevents_shortage(1, 20)
  expect judge(plan, Load { day: 0, liters: 20 }, 3) == :prevents_shortage(1, 15)
  expect judge(plan, Load { day: 0, liters: 20 }, 1) == :fits
  expect judge(plan, Load { day: 3, liters: 20 }, 5) == :prevents_shortage(3, 10)
  expect judge(plan, Load { day: 4, liters: 20 }, 5) == :fits
}

test "a load after the window prevents a shortage if its own day is short" {
  plan = plan_of(15, [(0, 10), (0, 10), (0, 10), (0, 10)])
  expect judge(plan, Load { day: 2, liters: 20 }, 1) == :prevents_shortage(2, 10)
}

test "a load isn't blamed for an overflow if it's used up before then" {
  plan = plan_of(0, [(0, 20), (120, 20)])
  expect judge(plan, Load { day: 0, liters: 20 }, 2) == :prevents_shortage(0, 20)
  expect judge(plan, Load { day: 0, liters: 21 }, 2) == :overflows(1, 1)
}

test "a move is compared from the earlier day up to the day before the later one" {
  plan = plan_of(15, [(0, 10), (0, 10), (0, 10), (0, 10), (0, 10)])
  expect judge_move(plan, Load { day: 1, liters: 20 }, 0) == :makes_no_difference
  expect judge_move(plan, Load { day: 3, liters: 20 }, 0) == :causes_shortage(1, 15)
  expect judge_move(plan, Load { day: 4, liters: 20 }, 2) == :causes_shortage(2, 20)
  expect judge_move(plan, Load { day: 1, liters: 20 }, 3) == :prevents_shortage(1, 15)
}

test "a move that would overflow is marked so, whatever it does to a shortage" {
  plan = plan_of(0, [(0, 10), (90, 10)])
  expect judge_move(plan, Load { day: 1, liters: 20 }, 0) == :overflows(1, 10)
  expect judge_move(plan, Load { day: 0, liters: 21 }, 1) == :overflows(1, 1)
}

type Little = Int where 0 <= it <= 100

test "a load overflows just when it's larger than its day's room" (
  opening: Little,
  days: List<(Little, Little)>,
) {
  plan = plan_of(opening, days.map(((delivered, needed)) => (Int(delivered), Int(needed))))
  for day, liters in room(plan) {
    expect judge(plan, Load { day, liters }, 7).mark() != :overflows
    expect judge(plan, Load { day, liters: liters + 1 }, 7) is :overflows(_, 1)
  }
}
