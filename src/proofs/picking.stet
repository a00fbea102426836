// Lemmas for the claims about "Accept all".
part of picking

// What's true once the first `done` loads of the pick have been booked.
spec fn has_booked_first(done: Int, pick: [Deal], db: State, before: State, tx: Tx) -> Bool {
  0 <= done <= pick.size
    and spills_no_more(db, before)
    and only_books(pick, db, before, tx)
    and every at in 0..done { db.offers.row(pick[at].id)?.status == :accepted }
}

// An offer that's still waiting is as it was before any of the pick was booked.
proof fn is_untouched(id: Text, offer: Offer, pick: [Deal], db: State, before: State, tx: Tx) {
  require only_books(pick, db, before, tx)
  require db.offers.row(id) == offer and offer.status is :open
  require db.plant is some(plant) and may_accept(offer, plant, tx)

  claim before.offers.row(id) == offer
}

// Each load was tested before the later ones were booked, and still fits beside them.
proof fn each_load_still_fits(pick: [Deal], db: State, before: State, plant: Plant, tx: Tx) {
  require db.plant == plant and before.plant == plant
  require identical(records_of(db, plant), Records {
    ..records_of(before, plant),
    offers: db.offers.entries(),
  })

  require only_books(pick, db, before, tx) and spills_no_more(db, before)

  claim every id: Text {
    if db.offers.row(id) is some(load) and before.offers.row(id) != load {
      can_book(db, id, load.day, load.liters, tx.now)
    }
  } by {
    if db.offers.row(id) is some(load) and before.offers.row(id) != load {
      projection.each_fits_if_all_do(db, before, plant, id, load)
    }
  }
}
