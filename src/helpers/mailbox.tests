// Reading the mail that the server has sent, and making the relay hold it up.
import server/scenarios { Behavior, Checkpoint, becomes_true, set_peer, set_peer_behavior }

// The first line of each mail that the relay has taken for them, oldest first.
pub fn mails(name: Str, since: Checkpoint) -> List<Text> {
  since.outgoing_calls("MAIL {name.lower_ascii()}@example.com")
    .map(message => Text(message.body.lines()[0]))
}

// Returns the code in the newest mail to them, which starts with that or with a link that ends in
// it.
pub fn mailed_code(name: Str, since: Checkpoint) -> Text {
  expect becomes_true(20s, () => not mails(name, since).is_empty())
  line = mails(name, since).last() else panic("one has just come")
  Text(line.cut('#').1 else line)
}

// Has the relay answer mail to one person with an SMTP code, and take everyone else's.
pub fn answer_mail_to(name: Str, code: Int) {
  set_peer("smtp", :ok, optional: true)
  to_them = Behavior { response: :status(code), path: "{name}@example.com" }
  set_peer_behavior("smtp", to_them, optional: true)
}

pub const put_off = 452
pub const no_such_mailbox = 550
