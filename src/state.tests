// These tests break each rule in `State.rules` on purpose. The mutations never do, so nothing else
// would notice if a rule were weakened or removed.
import ./helpers/sample_plant { march }
import ./offer { Status }
import ./plant { Reading }

const monday = march(1)

const small_plant = Plant {
  name: "Dry Lake Solar",
  capacity: 100,
  zone: "UTC",
  currency: "USD",
  reading: Reading { day: monday, liters: 50, is_after_washing: false },
}

const open_offer = Offer { hauler_id: "ann", day: march(2), liters: 20, proposed_day: march(3) }
const small_offer = Offer { hauler_id: "ann", day: march(2), liters: 1 }
const large_offer = Offer { hauler_id: "ann", day: march(2), liters: 21, proposed_day: march(3) }

const booked_load = Offer {
  hauler_id: "bo",
  day: march(4),
  liters: 60,
  status: :accepted,
  proposed_day: march(1),
}

// The tank holds 100 liters and has 50, and washing takes 10 a day. Bo's load takes it to 80.
fn sample_state() -> State {
  var sample = State { plant: small_plant }
  sample.routines.put(monday, List.filled(7, 10))
  sample.offers.put("open", open_offer)
  sample.offers.put("small", small_offer)
  sample.offers.put("large", large_offer)
  sample.offers.put("booked", booked_load)
  sample.offers.put("declined", open_offer.decided(:declined))
  sample.quotes.put("open", Private("ann", Quote { price: 5, note: "" }))
  sample
}

// Returns the first rule that stops `user_id` from making this edit on a day in March. Pia is the
// only planner.
fn rule_against(user_id: Str, today: Int, make_edit: fn(edit State)) -> Text? {
  role = if user_id == "pia" { Role.planner } else { Role.hauler }
  (before, now) = (sample_state(), march(today).start_of_day())
  var after = copy before, tx = saved_state.fake_tx(user_id, now, role.rank())
  make_edit(edit after)
  saved_state.run_rules(before, after, edit tx)
  tx.broken_rule.map(rule => "{rule.text()}")
}

// Lists who may make this edit.
fn allowed(make_edit: fn(edit State), today: Int = 1) -> List<Text> {
  everyone: List<Text> = ["pia", "ann", "bo"]
  everyone.filter(user_id => rule_against(user_id, today, make_edit) is none)
}

test "only a planner can set someone else's name" {
  expect allowed(db => db.names.put("ann", "Ann")) == ["pia", "ann"]
}

test "only a planner changes the tank or the washing" {
  expect allowed(db => { db.plant = Plant { ..small_plant, capacity: 200 } }) == ["pia"]
  expect allowed(db => db.routines.put(march(2), List.filled(7, 0))) == ["pia"]
  expect allowed(db => db.special_days.put(monday, SpecialDay { liters: 0, reason: "" })) == ["pia"]
}

fn with_reading(day: Int, delivered_so_far: Size = 0) -> Plant {
  reading = Reading { day: march(day), liters: 5, delivered_so_far, is_after_washing: false }
  Plant { ..small_plant, reading }
}

test "a new reading is today's, and a new size needs today's reading" {
  expect allowed(db => { db.plant = with_reading(2) }, today: 2) == ["pia"]
  expect allowed(db => { db.plant = with_reading(2) }, today: each(1, 3)).is_empty()
  expect allowed(db => { db.plant = Plant { ..small_plant, capacity: 200 } }, today: 2).is_empty()
}

// These edits are made at midnight in UTC, when it's still the day before in Hawaii.
test "the plant's date never goes back" {
  in_hawaii = Plant { ..small_plant, zone: "Pacific/Honolulu" }
  expect allowed(db => { db.plant = in_hawaii }, today: 2).is_empty()
  expect allowed(db => { db.plant = in_hawaii }, today: 1) == ["pia"]
  expect allowed(db => { db.plant = Plant { ..small_plant, zone: "Asia/Tokyo" } }, today: 2)
    == ["pia"]
}

test "a past day's washing doesn't change" {
  expect allowed(db => db.routines.put(monday, List.filled(7, 0)), today: 2).is_empty()
  no_washing = SpecialDay { liters: 0, reason: "" }
  expect allowed(db => db.special_days.put(monday, no_washing), today: 2).is_empty()
}

test "a new routine starts after today" {
  expect allowed(db => db.routines.put(march(3), List.filled(7, 0)), today: 2) == ["pia"]
  expect allowed(db => db.routines.put(march(2), List.filled(7, 0)), today: 2).is_empty()
  expect allowed(db => db.routines.remove(monday)).is_empty()
}

fn may_read_with(delivered_so_far: Size, status: Status) -> List<Text> {
  allowed(db => {
    db.offers.put("booked", booked_load.decided(status))
    db.plant = with_reading(4, delivered_so_far)
  }, today: 4)
}

test "a reading has just the loads that are signed for" {
  expect may_read_with(60, :delivered) == ["pia"] and may_read_with(0, :accepted) == ["pia"]
  expect may_read_with(0, :delivered).is_empty() and may_read_with(60, :accepted).is_empty()
}

fn may_save(id: Str, offer: Offer, today: Int = 1) -> List<Text> {
  allowed(db => db.offers.put(id, offer), today: today)
}

test "haulers offer and withdraw, and planners decide" {
  fresh = open_offer.decided(:open)
  expect may_save("new", fresh) == ["ann"]
  expect may_save("new", Offer { ..fresh, hauler_id: "pia" }).is_empty()
  expect may_save("new", each(open_offer, fresh.decided(:accepted))).is_empty()
  expect may_save("open", open_offer.decided(:withdrawn)) == ["ann"]
  expect may_save("open", open_offer.decided(each(:accepted, :declined))) == ["pia"]
  expect may_save("open", Offer { ..open_offer, proposed_day: march(9) }) == ["pia"]
  expect may_save("booked", booked_load.decided(each(:delivered, :canceled)), today: 4) == ["pia"]
}

test "a date only moves when the hauler agrees to it" {
  expect may_save("open", Offer { ..open_offer.decided(:accepted), day: march(3) }) == ["ann"]
  expect may_save("open", Offer { ..open_offer.decided(:open), day: march(9) }).is_empty()
  expect may_save("open", Offer { ..open_offer.decided(:accepted), day: march(9) }).is_empty()
}

test "agreeing to a date books the load" {
  status: Status = each(:open, :withdrawn)
  expect may_save("open", Offer { ..open_offer.decided(status), day: march(3) }).is_empty()
}

test "a booked load isn't reopened or declined" {
  expect may_save("booked", booked_load.decided(each(:open, :declined))).is_empty()
}

test "a load that was never booked isn't signed for or canceled" {
  expect may_save("small", small_offer.decided(each(:delivered, :canceled)), today: 2).is_empty()
}

test "no load is offered, proposed or booked for a past day" {
  expect may_save("new", small_offer, today: 2) == ["ann"]
  expect may_save("new", small_offer, today: 3).is_empty()

  proposal = Offer { ..booked_load, proposed_day: march(2) }
  expect may_save("booked", proposal, today: 2) == ["pia"]
  expect may_save("booked", proposal, today: 3).is_empty()

  expect may_save("open", open_offer.decided(:accepted), today: 2) == ["pia"]
  expect may_save("open", open_offer.decided(:accepted), today: 3).is_empty()
}

test "a load isn't signed for before its day" {
  expect may_save("booked", booked_load.decided(:delivered), today: 3).is_empty()
  expect may_save("booked", booked_load.decided(:delivered), today: 4) == ["pia"]
}

fn may_sign_on_the_fifth(read_on: Int, late_ids: List<Text>) -> List<Text> {
  allowed(db => {
    db.offers.put("booked", booked_load.decided(:delivered))
    db.plant = Plant {
      ..small_plant,
      reading: Reading { ..with_reading(read_on).reading, late_ids },
    }
  }, today: 5)
}

test "an earlier day's load is only signed for with a reading" {
  expect may_save("booked", booked_load.decided(:delivered), today: 5).is_empty()
  expect may_sign_on_the_fifth(5, ["booked"]) == ["pia"]
  expect may_sign_on_the_fifth(5, ["small"]).is_empty()
  expect may_sign_on_the_fifth(1, ["booked"]).is_empty()
}

test "an expired offer stays so, and a load isn't withdrawn after its day" {
  revived = Offer { ..open_offer, proposed_day: march(9) }
  expect may_save("open", revived, today: 3) == ["pia"]
  expect may_save("open", revived, today: 4).is_empty()
  expect may_save("booked", booked_load.decided(:withdrawn), today: 4) == ["bo"]
  expect may_save("booked", booked_load.decided(:withdrawn), today: 5).is_empty()
}

test "a load's size, price and hauler never change" {
  expect may_save("open", Offer { ..open_offer, liters: 10 }).is_empty()
  expect may_save("open", Offer { ..open_offer, hauler_id: "bo" }).is_empty()
  expect allowed(db => db.offers.remove("open")).is_empty()
  expect allowed(db => db.quotes.put("open", Private("ann", Quote { price: 6, note: "" })))
    .is_empty()
}

test "a load that's closed stays that way" {
  reopened = open_offer.decided(each(:open, :accepted))
  expect may_save("declined", reopened).is_empty()
  expect rule_against("pia", 1, db => db.offers.put("declined", reopened))
    == "a load that's closed stays that way"
}

test "a price belongs to its offer's hauler" {
  expect allowed(db => db.quotes.put("large", Private("bo", Quote { price: 6, note: "" })))
    .is_empty()
}

// Ann already has three offers waiting for the 2nd, and one that was declined.
fn may_offer_after(count: Int, status: Status) -> Bool {
  var before = sample_state(), tx = saved_state.fake_tx("ann", monday.start_of_day(), 0)
  for index in 0..count { before.offers.put("{index}", small_offer.decided(status)) }
  var after = copy before
  after.offers.put("new", small_offer)
  saved_state.run_rules(before, after, edit tx)
  tx.broken_rule is none
}

test "a hauler can't pile up offers for a day" {
  status: Status = each(:open, :withdrawn)
  expect may_offer_after(196, status) and not may_offer_after(197, status)
  expect may_offer_after(500, each(:accepted, :delivered, :declined, :canceled))
}

test "the currency doesn't change once there's an offer" {
  expect allowed(db => { db.plant = Plant { ..small_plant, currency: "EUR" } }).is_empty()
}

test "no load is accepted if it would overflow the tank" {
  expect may_save("large", large_offer.decided(each(:accepted, :delivered))).is_empty()
  expect may_save("large", Offer { ..large_offer.decided(:accepted), day: march(3) }).is_empty()
  expect may_save("booked", Offer { ..booked_load.decided(:accepted), day: march(1) }).is_empty()
}

test "no date is proposed to a disabled hauler, though an earlier proposal can stay or go" {
  var tx = saved_state.fake_tx("pia", monday.start_of_day(), Role.planner.rank())
  cy = members.add_account(edit tx, "cy@example.com", members.no_password(), database).id
  members.disable(edit tx, cy, members.allowed_by_app(), database)
  var before = sample_state()
  before.offers.put("booked", Offer { ..booked_load, hauler_id: cy })

  proposed_day = each(booked_load.proposed_day, none, some(march(5)))
  var after = copy before
  after.offers.put("booked", Offer { ..booked_load, hauler_id: cy, proposed_day })
  saved_state.run_rules(before, after, edit tx)
  broken = tx.broken_rule.map(rule => "{rule.text()}") else ""
  expect broken
    == if proposed_day == march(5) { "no date is proposed to a disabled hauler" } else { "" }
}
