import test_tabs { open_tab }
import server/scenarios { anonymous, checkpoint }
import ./helpers/mailbox { mailed_code }
import ./helpers/users { joined, post_join, rename, sign_in_by_form, signed_in }
import ./main { play }
import ./people

test "signing in takes the right password, which its owner can change" with scenarios, test_tabs {
  play(() => {
    (_, tab) = (joined("ann"), open_tab("/"))
    sign_in_by_form(tab, "ann", "a-wrong-one")
    expect tab.is_visible("Those details don't match an account.")
    sign_in_by_form(tab, "ann", "a-password")
    tab.visit("/account")
    tab.type("Current password", "a-password")
    tab.type("New password", "another-password")
    tab.click("Change password")
    expect tab.is_visible("Your password has been changed.")
  })
}

test "nobody joins without the code that was mailed to their address" with scenarios {
  play(() => {
    since = checkpoint()
    _ = post_join("ann", none)
    code = if anyone_may_join { mailed_code("ann", since) } else { "" }
    refusal = if anyone_may_join { "That code is wrong" } else { "You need an invitation" }
    expect post_join("bo", code).contains(refusal)
    expect anonymous().send(Server.account.sign_in("bo@example.com", "a-password")) fails _
  })
}

test "people can change their name, but not take someone else's" with scenarios, test_tabs {
  play(() => {
    admin = signed_in("admin")
    (_, tab) = (joined("ann"), admin.open_tab("/account"))
    tab.type("Your name, or your firm's", "ANN ")
    tab.click("Change name")
    expect tab.screen().contains("Someone else has that name.")
    tab.type("Your name, or your firm's", "Pia")
    tab.click("Change name")
    expect admin.send(Server.account.my_name()) == "Pia"

    since = checkpoint()
    _ = post_join("pia", none)
    expect post_join("pia", mailed_code("pia", since)).contains("Someone else has that name.")
  })
}

test "a hauler can't pass for another by doubling a space, which a screen doesn't show"
    with scenarios {
  play(() => {
    (ann, bo) = (joined("ann"), joined("bo"))
    rename(ann, "Ann Lee")
    expect rename(bo, "Ann  Lee") fails e and e.message == "Someone else has that name."
  })
}

// Ways to type a name differently that leave it looking the same.
type Disguise = hide(Invisible, at: Place) | respace(Space) | widen(Place) | capitals | backward
type Place = Int where 0 <= it <= 6

table Invisible | char: Char {
  zero_width    | '\u{200b}'
  joiner        | '\u{200d}'
  soft_hyphen   | '\u{ad}'
  selector      | '\u{fe0f}'
  direction     | '\u{200e}'
  null          | '\u{0}'
}

table Space | typed: Str {
  doubled   | "  "
  no_break  | "\u{a0}"
  thin      | "\u{2009}"
  tab       | "\t"
  new_line  | "\n"
}

fn disguised(name: Str, disguise: Disguise) -> Text {
  var chars = List<Char>()
  for char in name.chars { chars.push(char) }
  match disguise {
    :hide(invisible, at) => chars.insert(at, invisible.char)
    :respace(space) => return name.replace(" ", space.typed)
    :widen(at) => if chars[at] is 'A'..='Z' | 'a'..='z' {
      chars[at] = Char.of(Int(chars[at]) + 0xfee0) else panic("each letter has a wide form")
    }
    :capitals => return unicode.upper(name)
    :backward => {
      chars.push('\u{202e}')  // which has the rest drawn from right to left
      chars.reverse()
    }
  }

  chars.map(char => "{char}").join("")
}

fn with_ann(name: UserName) -> State {
  var db = State {}
  db.names.put("ann", name)
  db
}

test "no mix of disguises gets someone another's name" (disguises: [Disguise; 3]) {
  var db = with_ann("Ann Lee"), name = "Ann Lee"
  for disguise in disguises {
    name = disguised(name, disguise)
    expect save_name(edit db, "bo", name) fails _
  }
}

test "a name that looks different is free, in any script" {
  var db = with_ann("Ann Lee")
  name: UserName = each("Ann Lée", "Ann Lee & Sons", "Ann Lee 2", "آب\u{200c}رسان", "李安")
  expect save_name(edit db, "bo", name) succeeds and name_of(db, "bo") == name
  expect save_name(edit db, "ann", "Ann  Lee") succeeds
}

test "a name is checked in the same way on joining, being invited and renaming" with scenarios {
  play(() => {
    (admin, since) = (signed_in("admin"), checkpoint())
    name: UserName = each("Ad\u{200b}min", "\u{202e}nimdA", "Ad-min\u{2800}", "\u{200e}")
    _ = post_join("bo", none)
    code = if anyone_may_join { mailed_code("bo", since) } else { "" }
    expect anonymous().send(Server.account.join(name, "bo@example.com", "a-password", code)) fails _
    expect admin.send(Server.people.invite(name, "cy@example.com", :hauler)) fails e
      and e.field == "name"
    expect rename(joined("dee"), name) fails e and e.field == "name"
  })
}

const taken = "Someone else has that name."
const has_no_letter = "A name needs a letter or a digit."

test "names are compared by their letters and digits alone" with scenarios {
  play(() => {
    (ann, bo) = (joined("ann"), joined("bo"))
    expect rename(ann, "Desert Water") succeeds
    for name in [
      "Desert Water\u{fffc}",
      "Desert Water\u{fff9}",
      "Desert Water\u{2800}",
      "Desert Wa\u{fffc}ter",
      "Desert\u{2800}Water",
      "desert-water",
      "DesertWater",
    ] {
      expect rename(bo, name) fails e and e.message == taken
    }

    for name in ["\u{200e}", "\u{2800}", "\u{3164}", "🚚"] {
      expect rename(bo, name) fails e and e.message == has_no_letter
    }

    for name in ["Desert Water 2", "Désert Water", "李安"] { expect rename(bo, name) succeeds }
    expect rename(ann, "Desert-Water") succeeds
  })
}

fn refusal_of(db: State, name: Str) -> Text? {
  name_refusal(db, "bo", name).map(it => "{it.text()}")
}

// Every character in one of Unicode's general categories.
fn all_in(category: Str) -> List<Char> {
  ranges = unicode.category_ranges(category) else panic("there's no such category")
  var chars = List<Char>()
  for at in 0..ranges.size by 2 {
    for code in ranges[at]..=ranges[at + 1] { chars.push(Char.of(code) else panic("it's listed")) }
  }

  chars
}

// Some symbols are only another form of letters or digits, as ™ is of TM.
fn spells_something(char: Char) -> Bool {
  for part in unicode.nfkd("{char}").chars {
    if unicode.is_letter(part) or unicode.is_digit(part) { return true }
  }

  false
}

test "no space, punctuation mark, symbol or format character makes a name, or another name" {
  set_time_limit(2m)
  db = with_ann("Ann Lee")
  for char in all_in(each("Z", "P", "S", "Cf", "No")) {
    if spells_something(char) { continue }
    expect (char, refusal_of(db, "{char}")) == (char, some(Text(has_no_letter)))
    for name in ["{char}Ann Lee", "An{char}n Lee", "Ann{char}Lee", "Ann Lee{char}"] {
      expect (name, refusal_of(db, name) is none) == (name, false)
    }
  }
}

test "an accent counts only if it's on a letter" {
  set_time_limit(2m)
  db = with_ann("Ann Lee 2")
  for mark in all_in(each("Mn", "Mc")) {
    expect (mark, refusal_of(db, "{mark}")) == (mark, some(Text(has_no_letter)))
    for name in ["Ann {mark}Lee 2", "Ann Lee 2{mark}", "Ann Lee\u{2800}{mark}2"] {
      expect (name, refusal_of(db, name)) == (name, some(Text(taken)))
    }

    expect (refusal_of(db, "Ann Lee{mark} 2") is none) == not unicode.is_default_ignorable(mark)
  }
}

test "each letter or digit is a name, and makes another name, unless it's invisible" {
  set_time_limit(2m)
  db = with_ann("Ann Lee")
  for char in all_in(each("Lu", "Ll", "Lo", "Nd")) {
    if not spells_something(char) { continue }  // A few, such as U+FE70, are just an accent.
    is_shown = not unicode.is_default_ignorable(char)
    for name in ["{char}", "Ann Lee {char}"] {
      expect (name, refusal_of(db, name) is none) == (name, is_shown)
    }
  }
}

test "a saved name stays, and can be saved again, even if it couldn't be chosen now" {
  var db = with_ann("Ann Lee")
  name: UserName = each("AnnLee", "🚚")
  expect save_name(edit db, "bo", name) fails _
  db.names.put("bo", name)
  expect save_name(edit db, "bo", name) succeeds and name_of(db, "bo") == name
}

test "each form says that a name needs a letter or a digit" with scenarios, test_tabs {
  play(() => {
    (tab, name) = (signed_in("admin").open_tab("/account"), each("🚚", "  ", "\u{a0}"))
    tab.type("Your name, or your firm's", name)
    tab.click("Change name")
    expect tab.screen().contains(has_no_letter)
    tab.click("People")
    tab.type("Their name", name)
    tab.type("Their email", "bo@example.com")
    tab.click("Invite")
    expect tab.screen().contains(has_no_letter)

    (visitor, since) = (open_tab("/"), checkpoint())
    visitor.click("Create an account")
    visitor.type("Email", "cy@example.com")
    visitor.type("Name", name)
    visitor.type("Password", "a-password")
    visitor.click("Join")
    if not name.is_blank() {
      visitor.type("Code", mailed_code("cy", since))
      visitor.click("Join")
    }

    expect visitor.screen().contains(has_no_letter)
  })
}
