// Who may see and do what. Queries and mutations get their offers from these functions, and don't
// test the user themselves.
import calls
import server/backend { Tx, User }
import server/members { Member }
import server/private_rows
import ../share/stages { Action, Party }
import ./event { Event }
import ./offer { Offer, Quote }
import ./roles { Role }
import ./state { State }

pub fn is_planner(user: User) -> Bool { user.role >= Role.planner.rank() }

pub fn check_may_offer(user: User) {
  if is_planner(user) {
    fail calls.forbidden("A planner can't offer loads to their own plant.")
  }
}

// Who is asking. Only this module can make one, so nobody can ask as someone else.
pub check Viewer { id: Text, role: Int }

// An offer that the user may see, and which side of it they're on.
pub data Visible { id: Text, offer: Offer, quote: Quote, party: Party }

// This is the only way to a price. A hauler who has become a planner is still the hauler of their
// old offers, so they can't accept those.
pub fn find(db: State, viewer: Viewer, id: Str) -> Visible? {
  claim if result is not none {
    viewer.role >= Role.planner.rank() or db.quotes.row(id)?.owner == viewer.id
  }

  claim if result is some(visible) {
    visible.id == id and is_theirs_to_see(db, viewer.id, viewer.role, id)
  }

  (offer, stored) = (try db.offers.get(id), try db.quotes.get(id))
  party: Party = if offer.hauler_id == viewer.id { :hauler } else { :planner }
  if party is :planner and viewer.role < Role.planner.rank() { return none }
  quote = try stored.read(private_rows.read_as(offer.hauler_id))
  Visible { id, offer, quote, party }
}

pub fn among(db: State, user: User, ids: [Text]) -> List<Visible> {
  claim every visible in result { is_theirs_to_see(db, user.id, user.role, visible.id) }
  claim every visible in result { db.offers.row(visible.id) == visible.offer }
  claim every visible in result {
    (visible.party is :hauler) == (visible.offer.hauler_id == user.id)
  }

  // The proof in privacy.stet can follow `map` through the quotes, but not `filter_map`.
  ids.map(id => find(db, Viewer { id: user.id, role: user.role }, id)).filter_map(found => found)
}

const no_such_offer = "There's no such offer."

// Returns the offer if `action` is the caller's to take. Another hauler can't tell that it exists.
pub fn for_action(db: State, tx: Tx, id: Str, action: Action) -> Visible {
  claim if not is_theirs_to_see(db, tx.user_id, tx.role, id) {
    fails e and e == calls.not_found(no_such_offer)
  }

  caller = Viewer { id: tx.user_id, role: tx.role }
  visible = find(db, caller, id) else fail calls.not_found(no_such_offer)
  if visible.party == action.party { return visible }
  fail calls.forbidden(match action.party {
    :hauler => "Only the load's hauler can do that."
    :planner => "You can't decide on your own offer."
  })
}

pub fn newest_events(db: State, user: User, count: Int) -> List<Event> {
  claim user.role >= Role.planner.rank()
    or every happened in result { happened.hauler_id == user.id }

  if is_planner(user) { return db.events.all().reversed().limit(count).values() }
  db.events.all_with_key(it => it.hauler, user.id).reversed().limit(count).values()
}

// Mail can wait for days, so this is asked as it's sent, of the role that the member has by then.
pub fn may_be_mailed(member: Member, happened: Event) -> Bool {
  member.id == happened.hauler_id or member.role >= Role.planner.rank()
}

// A hauler sees their own offers, and a planner sees every one.
pub spec fn is_theirs_to_see(db: State, user_id: Str, role: Int, id: Str) -> Bool {
  db.offers.row(id) is some(offer) and (offer.hauler_id == user_id or role >= Role.planner.rank())
}
