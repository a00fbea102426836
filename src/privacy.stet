// Proves that what a hauler is sent doesn't depend on another hauler's price or note. Nothing calls
// this code. Each function makes a reply, changes one such quote, and makes the reply again.
//
// Add one for each new query that takes the data and that a hauler may call. Keep `fails nothing`,
// which makes sure that refusals are compared too.
import calls { Seen }
import time { YearMonth }
import server/backend { Now, Tx, User }
import server/private_rows { Private }
import ../share/stages { Action }
import ./access
import ./account
import ./board
import ./checks
import ./deal { Deal }
import ./history
import ./ledger
import ./offer { Quote }
import ./roles { Role }
import ./state { State }

// The offer `id` is given `other_quote`.
pub data Secret { id: Text, other_quote: Quote }

pub fn not_on_board(edit db: State, secret: Secret, user: User, now: Now) -> ProofOnly<Bool>
    fails nothing {
  claim result

  other = other_row(db, secret, user.id, user.role) else return proof_only(true)
  before = outcome(() => board.current(user, db, now))
  db.quotes.put(secret.id, other)
  prove every ids: List<Text> {
    identical(access.among(db, user, ids), access.among(old db, user, ids))
  }

  after = outcome(() => board.current(user, db, now))
  proof_only(identical(before, after))
}

pub fn not_in_ledger(
  edit db: State,
  secret: Secret,
  user: User,
  now: Now,
  month: YearMonth?,
) -> ProofOnly<Bool> fails nothing {
  claim result

  other = other_row(db, secret, user.id, user.role) else return proof_only(true)
  before = outcome(() => ledger.for_month(user, db, now, month))
  db.quotes.put(secret.id, other)
  prove every ids: List<Text> {
    identical(access.among(db, user, ids), access.among(old db, user, ids))
  }

  after = outcome(() => ledger.for_month(user, db, now, month))
  proof_only(identical(before, after))
}

pub fn not_in_news(edit db: State, secret: Secret, user: User) -> ProofOnly<Bool> fails nothing {
  claim result

  other = other_row(db, secret, user.id, user.role) else return proof_only(true)
  before = outcome(() => history.latest(user, db))
  db.quotes.put(secret.id, other)
  after = outcome(() => history.latest(user, db))
  proof_only(identical(before, after))
}

pub fn not_in_name(edit db: State, secret: Secret, user: User) -> ProofOnly<Bool> fails nothing {
  claim result

  other = other_row(db, secret, user.id, user.role) else return proof_only(true)
  before = outcome(() => account.my_name(user, db))
  db.quotes.put(secret.id, other)
  after = outcome(() => account.my_name(user, db))
  proof_only(identical(before, after))
}

// A mutation is sent a price, and compares it with the saved one in `offer_to`.
pub fn not_by_guessing(
  edit db: State,
  secret: Secret,
  tx: Tx,
  action: Action,
  seen: Seen<Deal>,
) -> ProofOnly<Bool> fails nothing {
  claim result

  other = other_row(db, secret, tx.user_id, tx.role) else return proof_only(true)
  before = outcome(() => checks.offer_to(action, db, tx, seen))
  db.quotes.put(secret.id, other)
  after = outcome(() => checks.offer_to(action, db, tx, seen))
  proof_only(identical(before, after))
}

// This is the only other way that a hauler's mutation gets to a quote, as it counts their offers.
pub fn not_in_any_list(edit db: State, secret: Secret, user: User, ids: [Text]) -> ProofOnly<Bool>
    fails nothing {
  claim result

  other = other_row(db, secret, user.id, user.role) else return proof_only(true)
  before = access.among(db, user, ids)
  db.quotes.put(secret.id, other)
  after = access.among(db, user, ids)
  proof_only(identical(before, after))
}

// Returns none if the user may see that quote. This doesn't ask access.stet, or a mistake there
// would change the rule along with the code.
fn other_row(db: State, secret: Secret, user_id: Str, role: Int) -> Private<Quote>? {
  owner = try db.quotes.get(secret.id)?.owner
  if owner == user_id or role >= Role.planner.rank() { return none }
  Private(owner, secret.other_quote)
}

type Outcome<T, E> = replied(T) | refused(E)

fn outcome<T, E>(reply: fn() -> T fails E) -> Outcome<T, E> {
  :replied(reply() catch refusal { return :refused(refusal) })
}
