import ./helpers { plan_of }

test "a day's deliveries can be used for that day's washing" {
  expect plan_of(0, [(30, 20)]).levels()
    == [Level { opening: 0, filled: 30, closing: 10, spilled: 0, short: 0 }]
}

test "a day's washing makes no room for that day's deliveries" {
  expect plan_of(90, [(30, 20)]).levels()
    == [Level { opening: 90, filled: 100, closing: 80, spilled: 20, short: 0 }]
}

test "washing that was missed isn't owed to the next day" {
  levels = plan_of(15, [(0, 10), (0, 10), (0, 10), (25, 10)]).levels()
  expect levels.map(level => level.closing) == [5, 0, 0, 15]
  expect levels.map(level => level.short) == [0, 5, 10, 0]
}

test "a load that's tried arrives on its own day, with the others" {
  levels = plan_of(50, [(0, 10), (5, 10), (0, 10)]).levels(Load { day: 1, liters: 20 })
  expect levels.map(level => level.filled) == [50, 65, 55]
}

expect plan_of(50, []).levels().is_empty()
