// Lemmas for the claims in projection.stet.
part of projection

proof fn has_the_saved_level(plan: Plan, saved: Records, first: Int, days: Int) {
  require has_days_from(plan, saved, first) and 0 <= days <= plan.flows.size
  claim forecast.at_dawn(plan, no_load, days) == saved.at_dawn(first + days)

  if days > 0 { has_the_saved_level(plan, saved, first, days - 1) }
}

spec fn has_each_id_once(loads: [(Text, Offer)]) -> Bool {
  every j in 0..loads.size {
    every i in 0..j { loads[i].0 != loads[j].0 }
  }
}

// Two lists give the same total if they only differ in order, and in loads that bring nothing.
proof fn same_loads_bring_the_same(a: [(Text, Offer)], b: [(Text, Offer)], day: Int) {
  require has_each_id_once(a) and has_each_id_once(b)
  require every row in a { brings(row.1, day) == 0 or b.has(row) }
  require every row in b { brings(row.1, day) == 0 or a.has(row) }
  decreases a.size
  claim booked(a, day) == booked(b, day)

  last = a.last() else return
  rest = a[..a.size - 1]
  if b.find(last) is some(at) {
    same_loads_bring_the_same(rest, b.without(at), day)
  } else {
    same_loads_bring_the_same(rest, b, day)
  }
}
