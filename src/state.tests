// These tests break each rule in `State.rules` on purpose. The mutations never do, so nothing else
// would notice if a rule were weakened or removed.
import ./plant { Reading }
import ./tank { march }

const monday = march(1)

const sample_plant = Plant {
  name: "Dry Lake Solar",
  capacity: 100,
  zone: "UTC",
  currency: "USD",
  reading: Reading { day: monday, liters: 50, is_after_washing: false },
}

const open_offer = Offer { hauler_id: "ann", day: march(2), liters: 20, proposed_day: march(3) }
const large_offer = Offer { hauler_id: "ann", day: march(2), liters: 21, proposed_day: march(3) }

const booked_load = Offer {
  hauler_id: "bo",
  day: march(4),
  liters: 60,
  status: :accepted,
  proposed_day: march(1),
}

// The tank holds 100 liters and has 50, and washing takes 10 a day. Bo's load takes it to 80.
fn sample_state() -> State {
  var sample = State { plant: sample_plant }
  sample.routines.put(monday, List.filled(7, 10))
  sample.offers.put("open", open_offer)
  sample.offers.put("large", large_offer)
  sample.offers.put("booked", booked_load)
  sample.offers.put("declined", open_offer.decided(:declined))
  sample.quotes.put("open", Private("ann", Quote { price: 5, note: "" }))
  sample
}

// Returns whether the rules let `user_id` make this edit. Pia is the only planner.
fn is_allowed(user_id: Str, make_edit: fn(edit State)) -> Bool {
  role = if user_id == "pia" { Role.planner } else { Role.hauler }
  before = sample_state()
  var after = copy before, tx = saved_state.fake_tx(user_id, monday.start_of_day(), role.rank())
  make_edit(edit after)
  saved_state.run_rules(before, after, edit tx)
  tx.broken_rule is none
}

// Lists who may make this edit.
fn allowed(make_edit: fn(edit State)) -> List<Text> {
  everyone: List<Text> = ["pia", "ann", "bo"]
  everyone.filter(user_id => is_allowed(user_id, make_edit))
}

test "only a planner can set someone else's name" {
  expect allowed(db => db.names.put("ann", "Ann")) == ["pia", "ann"]
}

test "only a planner changes the tank or the washing" {
  expect allowed(db => { db.plant = Plant { ..sample_plant, capacity: 200 } }) == ["pia"]
  expect allowed(db => db.routines.put(monday, List.filled(7, 0))) == ["pia"]
  expect allowed(db => db.special_days.put(monday, SpecialDay { liters: 0, reason: "" })) == ["pia"]
}

fn may_save(id: Str, offer: Offer) -> List<Text> { allowed(db => db.offers.put(id, offer)) }

test "haulers offer and withdraw, and planners decide" {
  fresh = open_offer.decided(:open)
  expect may_save("new", fresh) == ["ann"]
  expect may_save("new", Offer { ..fresh, hauler_id: "pia" }).is_empty()
  expect may_save("new", each(open_offer, fresh.decided(:accepted))).is_empty()
  expect may_save("open", open_offer.decided(:withdrawn)) == ["ann"]
  expect may_save("open", open_offer.decided(each(:accepted, :declined))) == ["pia"]
  expect may_save("open", Offer { ..open_offer, proposed_day: march(9) }) == ["pia"]
  expect may_save("booked", booked_load.decided(each(:delivered, :canceled))) == ["pia"]
}

test "a date only moves when the hauler agrees to it" {
  expect may_save("open", Offer { ..open_offer.decided(:accepted), day: march(3) }) == ["ann"]
  expect may_save("open", Offer { ..open_offer.decided(:open), day: march(9) }).is_empty()
}

test "a load's size, price and hauler never change" {
  expect may_save("open", Offer { ..open_offer, liters: 10 }).is_empty()
  expect may_save("open", Offer { ..open_offer, hauler_id: "bo" }).is_empty()
  expect allowed(db => db.offers.remove("open")).is_empty()
  expect allowed(db => db.quotes.put("open", Private("ann", Quote { price: 6, note: "" })))
    .is_empty()
}

test "a load that's closed stays that way" {
  expect may_save("declined", open_offer.decided(each(:open, :accepted))).is_empty()
}

test "a price belongs to its offer's hauler" {
  expect allowed(db => db.quotes.put("large", Private("bo", Quote { price: 6, note: "" })))
    .is_empty()
}

test "the currency doesn't change once there's an offer" {
  expect allowed(db => { db.plant = Plant { ..sample_plant, currency: "EUR" } }).is_empty()
}

test "no load is accepted if it would overflow the tank" {
  expect may_save("large", large_offer.decided(each(:accepted, :delivered))).is_empty()
  expect may_save("large", Offer { ..large_offer.decided(:accepted), day: march(3) }).is_empty()
  expect may_save("booked", Offer { ..booked_load.decided(:accepted), day: march(1) }).is_empty()
}
