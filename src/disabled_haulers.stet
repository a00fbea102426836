// Whether a hauler is disabled. The members' records decide that, and every mutation asks them. A
// query that takes `db` can't see those, so `State.disabled_ids` is a copy for it to show.
import server/backend { Tx }
import ./state { State }

pub fn is_disabled(tx: Tx, id: Str) -> Bool { tx.members.get(id)?.disabled == true }

// This is only for a query.
pub fn is_shown_as_disabled(db: State, id: Str) -> Bool { db.disabled_ids.has(id) }

// Call this after disabling, enabling or removing a member.
pub fn update_copy(edit db: State, tx: Tx, id: Str) {
  if is_disabled(tx, id) { db.disabled_ids.put(id, ()) } else { db.disabled_ids.remove(id) }
}
