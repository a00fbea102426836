// Joining, signing in, and a user's own account.
import calls { Edit }
import error
import unicode
import server/backend { Password, Session, User }
import ../share/joining { anyone_may_join }
import ./access
import ./account_mail
import ./roles { Role }
import ./state { State, database, name_needs_a_letter }

pub type UserName = state.UserName

pub fn name_of(db: State, user_id: Str) -> Text { db.names.get(user_id) else "" }

// Planners know haulers by name alone, so nobody may pass for someone else. Returns why the user
// can't have this name, or none if they can.
fn name_refusal(db: State, user_id: Str, name: Str) -> error.Sentence? {
  if db.names.get(user_id) == name { return none }  // An earlier release may have allowed it.
  wanted = spelling_of(name)
  if wanted.is_empty() { return name_needs_a_letter }
  for char in name.chars {
    if is_control(char) { return "Type the name again, without hidden characters." }
  }

  is_taken =
    db.names.all().to_list().any(((id, other)) => id != user_id and spelling_of(other) == wanted)
  if is_taken { "Someone else has that name." } else { none }
}

// The two ranges change the order in which text is drawn, so that one name can read as another.
fn is_control(char: Char) -> Bool {
  unicode.category(char) is :control or char is '\u{202a}'..='\u{202e}' | '\u{2066}'..='\u{2069}'
}

// A name's letters, with their accents, and its digits. It's the same for names that differ only in
// case, in the width of their letters, or by letters that aren't drawn.
fn spelling_of(name: Str) -> Text {
  var spelling = "", is_on_letter = false
  for char in unicode.nfkc(name).chars {
    if unicode.is_default_ignorable(char) { continue }
    is_accent = unicode.category(char) is :nonspacing_mark | :spacing_mark
    if not is_accent { is_on_letter = unicode.is_letter(char) }
    if is_on_letter or unicode.is_digit(char) { spelling.push_char(char) }
  }

  unicode.name_key(spelling)
}

pub fn save_name(edit db: State, user_id: Str, name: UserName) {
  if name_refusal(db, user_id, name) is some(reason) {
    fail calls.invalid(reason.text(), field: "name")
  }

  db.names.put(user_id, name)
}

export mutation rename(user: User, edit db: State, change: Edit<UserName>) -> UserName {
  name = change.over(my_name(user, db))
  save_name(edit db, user.id, name)
  name
}

export query my_name(user: User, db: State) -> UserName {
  db.names.get(user.id) else panic("every account has a name")
}

export query is_planner(user: User) -> Bool { access.is_planner(user) }
export query is_admin(user: User) -> Bool { user.role >= Role.admin.rank() }

// The page calls this twice: the first call mails a code, and the second brings it. Without that, a
// stranger could take someone's address, and be given their records by staff who go by it. The
// function that's passed last runs in the transaction that adds the user. It can refuse them or
// save rows.
export mutation join(
  edit session: Session,
  name: UserName,
  email: Text,
  password: Password,
  code: Text?,
) by anyone {
  safe to repeat

  if not anyone_may_join { fail calls.forbidden("You need an invitation to join.") }
  account_mail.check_can_send()
  backend.sign_up_with_code(edit session, email, password, code, database, (draft, user) => {
    if name_refusal(draft.state, user.id, name) is some(reason) { fail error.conflict(reason) }
    draft.state.names.insert(user.id, name)
  })
}

export mutation sign_in(edit session: Session, email: Text, password: Password) by anyone {
  safe to repeat

  backend.sign_in(edit session, email, password, database)
}

export mutation change_password(
  edit session: Session,
  user: User,
  old_password: Password,
  new_password: Password,
) {
  backend.change_password(edit session, user, old_password, new_password, database, (_, _) => {})
}
