// Steps in the proof that a planner's decisions keep `State.rules`.
part of planning

spec fn changed_loads_fit(db: State, before: State, now: Moment) -> Bool {
  every id: Text {
    if db.offers.row(id) is some(load) and before.offers.row(id) != load {
      can_book(db, id, load.day, load.liters, now)
    }
  }
}

// Each offer is as it was, unless it was the caller's to decline, and now is declined.
spec fn only_declines(db: State, before: State, tx: Tx, today: Date) -> Bool {
  every id: Text {
    db.offers.row(id) == before.offers.row(id)
      or (before.offers.row(id) is some(was)
        and may_decline(was, tx, today)
        and db.offers.row(id) == was.decided(:declined))
  }
}

spec fn may_decline(offer: Offer, tx: Tx, today: Date) -> Bool {
  offer.stage(today) is :offered
    and offer.hauler_id != tx.user_id
    and tx.role >= Role.planner.rank()
}
