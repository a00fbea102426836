// These tests break each rule in `State.rules` on purpose. The mutations never do, so nothing else
// would notice if a rule were weakened or removed.
import ./plant { Reading }

const monday = Date { year: 2027, month: 3, day: 1 }

const sample_plant = Plant {
  name: "Dry Lake Solar",
  capacity: 100,
  zone: "UTC",
  currency: "USD",
  reading: Reading { day: monday, liters: 50, is_after_washing: false },
}

// The tank holds 100 liters and has 50, and washing takes 10 a day.
fn sample_state() -> State {
  var sample = State { plant: sample_plant }
  sample.routines.put(monday, List.filled(7, 10))
  sample
}

// Returns whether the rules let `user_id` make this edit. Pia is the only planner.
fn is_allowed(user_id: Str, make_edit: fn(edit State)) -> Bool {
  role = if user_id == "pia" { Role.planner } else { Role.hauler }
  before = sample_state()
  var after = copy before, tx = saved_state.fake_tx(user_id, monday.start_of_day(), role.rank())
  make_edit(edit after)
  saved_state.run_rules(before, after, edit tx)
  tx.broken_rule is none
}

// Lists who may make this edit.
fn allowed(make_edit: fn(edit State)) -> List<Text> {
  everyone: List<Text> = ["pia", "ann", "bo"]
  everyone.filter(user_id => is_allowed(user_id, make_edit))
}

test "only a planner can set someone else's name" {
  expect allowed(db => db.names.put("ann", "Ann")) == ["pia", "ann"]
}

test "only a planner changes the tank or the washing" {
  expect allowed(db => { db.plant = Plant { ..sample_plant, capacity: 200 } }) == ["pia"]
  expect allowed(db => db.routines.put(monday, List.filled(7, 0))) == ["pia"]
}
