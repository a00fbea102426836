// Steps in the proof that `record` keeps `State.rules`.
part of gauge

// Each offer is as it was, unless it's been signed for, and is today's or is named in `late_ids`.
spec fn only_signs_for(db: State, before: State, tx: Tx, today: Date, late_ids: [Text]) -> Bool {
  every id: Text {
    db.offers.row(id) == before.offers.row(id)
      or (before.offers.row(id) is some(was)
        and may_sign_for(was, tx.user_id, today)
        and (was.day == today or late_ids.has(id))
        and db.offers.row(id) == was.decided(:delivered))
  }
}

spec fn was_due(id: Str, load: Offer, before: State, tx: Tx, today: Date) -> Bool {
  before.offers.row(id) == load and may_sign_for(load, tx.user_id, today)
}

spec fn may_sign_for(load: Offer, user_id: Str, today: Date) -> Bool {
  load.status is :accepted and load.day <= today and load.hauler_id != user_id
}
