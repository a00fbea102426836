// Who may see and do what. Queries and mutations get their offers from these functions, and don't
// test the user themselves.
import calls
import server/backend { Tx, User }
import server/private_rows
import ../share/stages { Action, Party }
import ./event { Event }
import ./offer { Offer, Quote }
import ./roles { Role }
import ./state { State }

pub fn is_planner(user: User) -> Bool { user.role >= Role.planner.rank() }

pub fn check_may_offer(user: User) {
  if is_planner(user) {
    fail calls.forbidden("A planner can't offer loads to their own plant.")
  }
}

// Who is asking. Only this module can make one, so nobody can ask as someone else.
pub check Viewer { id: Text, role: Int }

// An offer that the user may see, and which side of it they're on.
pub data Visible { id: Text, offer: Offer, quote: Quote, party: Party }

// This is the only way to a price. A hauler who has become a planner is still the hauler of their
// old offers, so they can't accept those.
pub fn find(db: State, viewer: Viewer, id: Str) -> Visible? {
  claim if result is not none {
    viewer.role >= Role.planner.rank() or db.quotes.row(id)?.owner == viewer.id
  }

  (offer, stored) = (try db.offers.get(id), try db.quotes.get(id))
  party: Party = if offer.hauler_id == viewer.id { :hauler } else { :planner }
  if party is :planner and viewer.role < Role.planner.rank() { return none }
  quote = try stored.read(private_rows.read_as(offer.hauler_id))
  Visible { id, offer, quote, party }
}

pub fn among(db: State, user: User, ids: [Text]) -> List<Visible> {
  ids.filter_map(id => find(db, Viewer { id: user.id, role: user.role }, id))
}

// Returns the offer if `action` is the caller's to take. Another hauler can't tell that it exists.
pub fn for_action(db: State, tx: Tx, id: Str, action: Action) -> Visible {
  caller = Viewer { id: tx.user_id, role: tx.role }
  visible = find(db, caller, id) else fail calls.not_found("There's no such offer.")
  if visible.party == action.party { return visible }
  fail calls.forbidden(match action.party {
    :hauler => "Only the load's hauler can do that."
    :planner => "You can't decide on your own offer."
  })
}

pub fn newest_events(db: State, user: User, count: Int) -> List<Event> {
  if is_planner(user) { return db.events.all().reversed().limit(count).values() }
  db.events.all_with_key(it => it.hauler, user.id).reversed().limit(count).values()
}
