// Lemmas for the claims in projection.stet.
part of projection

proof fn has_the_saved_level(plan: Plan, saved: Records, first: Int, days: Int) {
  require has_days_from(plan, saved, first) and 0 <= days <= plan.flows.size
  claim forecast.at_dawn(plan, no_load, days) == saved.at_dawn(first + days)

  if days > 0 { has_the_saved_level(plan, saved, first, days - 1) }
}

spec fn has_each_id_once(loads: [(Text, Offer)]) -> Bool {
  every j in 0..loads.size {
    every i in 0..j { loads[i].0 != loads[j].0 }
  }
}

// Two lists give the same total if they only differ in order, and in loads that bring nothing.
proof fn same_loads_bring_the_same(a: [(Text, Offer)], b: [(Text, Offer)], day: Int) {
  require has_each_id_once(a) and has_each_id_once(b)
  require every row in a { brings(row.1, day) == 0 or b.has(row) }
  require every row in b { brings(row.1, day) == 0 or a.has(row) }
  decreases a.size
  claim booked(a, day) == booked(b, day)

  last = a.last() else return
  rest = a[..a.size - 1]
  if b.find(last) is some(at) {
    same_loads_bring_the_same(rest, b.without(at), day)
  } else {
    same_loads_bring_the_same(rest, b, day)
  }
}

// A load spills in the outlook just when it would by the records, on any day at all.
pub proof fn finds_every_overflow(coming: Outlook, saved: Records, date: Date, liters: Volume) {
  require follows(coming, saved)

  spec today = epoch_day(coming.today)

  require today <= epoch_day(date) < today + coming.plan.flows.size

  spec load = Load { day: epoch_day(date) - today, liters }
  claim verdict.spills_from(coming.plan, load, 0) == not saved.has_room(date, liters)

  more = saved.plus(date, liters)
  prove every day in 0..coming.plan.flows.size {
    forecast.spill(coming.plan, load, day) == more.spill(today + day)
      and forecast.spill(coming.plan, no_load, day) == saved.spill(today + day)
  } by {
    has_the_saved_level(coming.plan, saved, today, day)
    has_the_level_with_a_load(coming.plan, saved, today, date, liters, day)
    adds_one_load(saved, date, liters, today + day)
  }

  prove every day: Int {
    if day < today { more.spill(day) == saved.spill(day) }
  } by {
    changes_no_earlier_day(saved, date, liters, day)
    adds_one_load(saved, date, liters, day)
  }

  prove every day: Int {
    if day >= today + coming.plan.flows.size { more.spill(day) == 0 }
  } by {
    adds_one_load(saved, date, liters, day)
    prove every row in saved.offers { brings(row.1, day) == 0 }
    prove booked(saved.offers, day) == 0
  }

  prove every day in today..today + coming.plan.flows.size {
    forecast.spill(coming.plan, load, day - today) == more.spill(day)
      and forecast.spill(coming.plan, no_load, day - today) == saved.spill(day)
  }
}

proof fn adds_one_load(saved: Records, date: Date, liters: Volume, day: Int) {
  spec more = saved.plus(date, liters)
  claim more.arriving(day) == saved.arriving(day) + if day == epoch_day(date) { liters } else { 0 }
  claim more.washing(day) == saved.washing(day)
}

proof fn changes_no_earlier_day(saved: Records, date: Date, liters: Volume, day: Int) {
  require day <= epoch_day(date)
  decreases day - saved.read_on()
  claim saved.plus(date, liters).at_dawn(day) == saved.at_dawn(day)

  if day > saved.read_on() {
    changes_no_earlier_day(saved, date, liters, day - 1)
    adds_one_load(saved, date, liters, day - 1)
  }
}

proof fn has_the_level_with_a_load(
  plan: Plan,
  saved: Records,
  first: Int,
  date: Date,
  liters: Volume,
  days: Int,
) {
  require has_days_from(plan, saved, first) and 0 <= days <= plan.flows.size
  require first <= epoch_day(date) < first + plan.flows.size
  claim forecast.at_dawn(plan, Load { day: epoch_day(date) - first, liters }, days)
    == saved.plus(date, liters).at_dawn(first + days)

  if days == 0 {
    changes_no_earlier_day(saved, date, liters, first)
  } else {
    has_the_level_with_a_load(plan, saved, first, date, liters, days - 1)
    adds_one_load(saved, date, liters, first + days - 1)
  }
}

// Taking a booked load out and trying it again gives the records that it came from.
pub proof fn booked_load_has_room(db: State, plant: Plant, id: Str, load: Offer) {
  require db.offers.row(id) == load and load.status is :accepted

  spec saved = records_of(db, plant)
  claim saved.spills_nothing_for(id) == saved.without(id).has_room(load.day, load.liters)

  again = saved.without(id).plus(load.day, load.liters)
  all_but_has_the_rest(db, id)
  adds_up(db, saved.without(id).offers, id)
  fewer_loads_spill_no_more(again, saved)
  fewer_loads_spill_no_more(saved, again)
}

// Taking a booked load out of the outlook gives the outlook of the records without it.
pub proof fn follows_without(
  rest: Outlook,
  coming: Outlook,
  db: State,
  plant: Plant,
  id: Str,
  load: Offer,
) {
  spec saved = records_of(db, plant)
  spec today = epoch_day(coming.today)

  require db.offers.row(id) == load and load.status is :accepted and epoch_day(load.day) >= today
  require follows(coming, saved) and rest.today == coming.today
  require forecast.has_more(coming.plan, rest.plan, [
    Load { day: epoch_day(load.day) - today, liters: load.liters },
  ])

  claim follows(rest, saved.without(id))

  again = saved.without(id).plus(load.day, load.liters)
  all_but_has_the_rest(db, id)
  adds_up(db, saved.without(id).offers, id)
  prove every day: Int { booked(again.offers, day) == booked(saved.offers, day) }
  prove every i, flow in rest.plan.flows {
    flow.delivered == saved.without(id).arriving(today + i)
  } by {
    prove forecast.brought([Load { day: epoch_day(load.day) - today, liters: load.liters }], i)
      == brings(load, today + i)
    prove coming.plan.flows[i].delivered == saved.arriving(today + i)
  }

  fewer_loads_leave_no_more(again, saved, today)
  fewer_loads_leave_no_more(saved, again, today)
  changes_no_earlier_day(saved.without(id), load.day, load.liters, today)
}

// The harm: nobody cancels a load that's listed as in the way, only to have the offer refused for
// lack of room. `checks.check_room` refuses just what `can_book` does.
pub proof fn canceling_lets_the_offer_in(
  after: State,
  before: State,
  plant: Plant,
  id: Text,
  load: Offer,
  offer_id: Text,
  offer: Offer,
  now: Moment,
) {
  spec (canceled, was) = (records_of(after, plant), records_of(before, plant))

  require before.plant == plant and after.plant == plant
  require identical(canceled, Records { ..was, offers: canceled.offers })
  require before.offers.row(id) == load and after.offers.row(id) == load.decided(:canceled)
  require after.offers.differs_only_at(before.offers, id)
  require before.offers.row(offer_id) == offer and offer.status is :open
  require records.canceling_makes_room(before, id, offer.day, offer.liters, plant.today(now))

  claim can_book(after, offer_id, offer.day, offer.liters, now)

  (expected, found) = (was.without(id), canceled.without(offer_id))
  all_but_has_the_rest(before, id)
  prove is_the_rest(expected.offers, after, id)
  adds_up(after, expected.offers, id)
  waiting_offer_brings_nothing(after, offer_id)
  fewer_loads_spill_no_more(expected, found)
  fewer_loads_spill_no_more(
    found.plus(offer.day, offer.liters),
    expected.plus(offer.day, offer.liters),
  )
}

proof fn waiting_offer_brings_nothing(db: State, id: Str) {
  require db.offers.row(id)?.status == :open

  spec all = db.offers.entries()
  claim every day: Int { booked(all_but(all, id), day) == booked(all, day) }

  all_but_has_the_rest(db, id)
  adds_up(db, all_but(all, id), id)
}

// A move that adds to a shortage by the records also does in the outlook that leaves its load out.
pub proof fn finds_every_added_shortage(
  others: Outlook,
  db: State,
  plant: Plant,
  id: Str,
  load: Offer,
  proposed: Date,
) {
  spec (saved, today) = (records_of(db, plant), epoch_day(others.today))
  spec (from, to) = (epoch_day(load.day) - today, epoch_day(proposed) - today)

  require db.offers.row(id) == load and load.status is :accepted
  require follows(others, saved.without(id))
  require 0 <= from < others.plan.flows.size and 0 <= to < others.plan.flows.size

  claim every day in today + min(from, to)..today + max(from, to) {
    verdict.added_shortage(others.plan, Load { day: to, liters: load.liters }, from, day - today)
      == saved.without(id).plus(proposed, load.liters).shortage(day) - saved.shortage(day)
  } by {
    put_back_is_as_short(db, plant, id, load, day)
    rest = saved.without(id)
    has_the_shortage_with_a_load(others.plan, rest, today, proposed, load.liters, day - today)
    has_the_shortage_with_a_load(others.plan, rest, today, load.day, load.liters, day - today)
  }
}

proof fn has_the_shortage_with_a_load(
  plan: Plan,
  saved: Records,
  first: Int,
  date: Date,
  liters: Volume,
  days: Int,
) {
  require has_days_from(plan, saved, first) and 0 <= days < plan.flows.size
  require first <= epoch_day(date) < first + plan.flows.size
  claim forecast.shortage(plan, Load { day: epoch_day(date) - first, liters }, days)
    == saved.plus(date, liters).shortage(first + days)

  has_the_level_with_a_load(plan, saved, first, date, liters, days)
  adds_one_load(saved, date, liters, first + days)
}

proof fn put_back_is_as_short(db: State, plant: Plant, id: Str, load: Offer, day: Int) {
  require db.offers.row(id) == load and load.status is :accepted and day <= Int.max_value()

  spec saved = records_of(db, plant)
  spec again = saved.without(id).plus(load.day, load.liters)
  claim again.shortage(day) == saved.shortage(day)

  all_but_has_the_rest(db, id)
  adds_up(db, saved.without(id).offers, id)
  adds_one_load(saved.without(id), load.day, load.liters, day)
  fewer_loads_leave_no_more(again, saved, day)
  fewer_loads_leave_no_more(saved, again, day)
}

pub proof fn saving_adds_no_spill(
  after: State,
  before: State,
  plant: Plant,
  id: Text,
  load: Offer,
) {
  spec (now, was) = (records_of(after, plant), records_of(before, plant))

  require identical(now, Records { ..was, offers: now.offers })
  require after.offers.differs_only_at(before.offers, id) and after.offers.row(id) == load
  require before.offers.row(id)?.status != :delivered
  require not is_new_water(before.offers.row(id), load)
    or was.without(id).has_room(load.day, load.liters)

  claim every day: Int { now.spill(day) <= was.spill(day) }

  others = was.without(id)
  all_but_has_the_rest(before, id)
  prove is_the_rest(others.offers, after, id)
  adds_up(after, others.offers, id)
  adds_up(before, others.offers, id)

  if is_new_water(before.offers.row(id), load) {
    fewer_loads_spill_no_more(now, others.plus(load.day, load.liters))
    fewer_loads_spill_no_more(others, was)
  } else {
    fewer_loads_spill_no_more(now, was)
  }
}

// If loads that are booked together add to no overflow, each of them fits beside all the others.
pub proof fn each_fits_if_all_do(after: State, before: State, plant: Plant, id: Text, load: Offer) {
  spec (now, was) = (records_of(after, plant), records_of(before, plant))

  require identical(now, Records { ..was, offers: now.offers })
  require every other: Text {
    after.offers.row(other) == before.offers.row(other) or before.offers.row(other)?.status == :open
  }

  require before.offers.row(id)?.status == :open
  require after.offers.row(id) == load and load.status is :accepted
  require every day: Int { now.spill(day) <= was.spill(day) }

  claim now.without(id).has_room(load.day, load.liters)

  others = now.without(id)
  all_but_has_the_rest(after, id)
  prove every day: Int { booked(was.offers, day) <= booked(others.offers, day) } by {
    fewer_loads_bring_no_more(was.offers, others.offers, day)
  }

  fewer_loads_spill_no_more(was, others)
  booked_load_has_room(after, plant, id, load)
}

proof fn fewer_loads_bring_no_more(fewer: [(Text, Offer)], more: [(Text, Offer)], day: Int) {
  require has_each_id_once(fewer)
  require every row in fewer { brings(row.1, day) == 0 or more.has(row) }
  decreases fewer.size
  claim booked(fewer, day) <= booked(more, day)

  last = fewer.last() else return
  rest = fewer[..fewer.size - 1]
  if more.find(last) is some(at) {
    fewer_loads_bring_no_more(rest, more.without(at), day)
  } else {
    fewer_loads_bring_no_more(rest, more, day)
  }
}

// Whether `rest` is the saved offers, apart from `id`.
spec fn is_the_rest(rest: [(Text, Offer)], db: State, id: Str) -> Bool {
  has_each_id_once(rest)
    and every (key, load) in rest { key != id and db.offers.row(key) == load }
    and every key: Text {
      if key != id and db.offers.row(key) is some(load) { rest.has((key, load)) }
    }
}

proof fn all_but_has_the_rest(db: State, id: Str) {
  require db.offers.row(id)?.status != :delivered
  claim is_the_rest(all_but(db.offers.entries(), id), db, id)
}

proof fn adds_up(db: State, rest: [(Text, Offer)], id: Str) {
  require is_the_rest(rest, db, id)

  spec all = db.offers.entries()
  claim every day: Int {
    booked(all, day)
      == booked(rest, day) + if db.offers.row(id) is some(load) { brings(load, day) } else { 0 }
  }

  if db.offers.row(id) is some(load) {
    prove every day: Int { booked(all, day) == booked(rest + [(id, load)], day) } by {
      same_loads_bring_the_same(all, rest + [(id, load)], day)
    }
  } else {
    prove every day: Int { booked(all, day) == booked(rest, day) } by {
      same_loads_bring_the_same(all, rest, day)
    }
  }
}

spec fn has_no_more_loads(fewer: Records, more: Records) -> Bool {
  identical(fewer, Records { ..more, offers: fewer.offers })
    and every day: Int { booked(fewer.offers, day) <= booked(more.offers, day) }
}

proof fn fewer_loads_spill_no_more(fewer: Records, more: Records) {
  require has_no_more_loads(fewer, more)
  claim every day: Int { fewer.spill(day) <= more.spill(day) } by {
    fewer_loads_leave_no_more(fewer, more, day)
  }
}

proof fn fewer_loads_leave_no_more(fewer: Records, more: Records, day: Int) {
  require has_no_more_loads(fewer, more) and day <= Int.max_value()
  decreases day - more.read_on()
  claim fewer.at_dawn(day) <= more.at_dawn(day)

  if day > more.read_on() { fewer_loads_leave_no_more(fewer, more, day - 1) }
}
