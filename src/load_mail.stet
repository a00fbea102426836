// Mail about the changes that someone mustn't miss because they aren't looking at the board.
import json { Json }
import smtp
import server/backend { Tx }
import server/jobs
import server/mail
import ../share/wording { liters_text }
import ./access
import ./event { Event }
import ./history
import ./mail_settings
import ./roles { Role }
import ./state { database }

data Notice { event_id: Text, recipient_id: Text }
Notice is Json { is_saved = true }

data Notices {}

Notices is jobs.Queue {
  name = "load_notices"
  Value = Notice
}

// The mail is queued in the same change as the event, so neither is saved without the other.
pub fn queue(edit tx: Tx, event_id: Str, happened: Event) {
  for recipient_id in recipients(tx, happened) {
    Notices {}.add(edit tx, recipient_id, Notice { event_id, recipient_id })
  }
}

fn recipients(tx: Tx, happened: Event) -> List<Text> {
  match happened.action {
    :accept | :decline | :propose | :retract | :cancel => [happened.hauler_id]
    :withdraw if happened.was_booked => {
      everyone = tx.members.list().items
      everyone.filter(member => member.role >= Role.planner.rank()).map(member => member.id)
    }
    else => []
  }
}

// Sends what's queued until the server stops.
pub fn send_queued() {
  Notices {}.run_calls(database, :one_peer, job => send(job.value, job.idempotency_key))
}

// If this fails, it's called again later.
fn send(notice: Notice, key: Str) {
  member = database.members().get(notice.recipient_id) else return
  if member.disabled or member.invited { return }
  address = smtp.Address.parse_international(member.name) else return
  happened = database.state().events.get(notice.event_id) else return
  if not access.may_be_mailed(member, happened) { return }
  news = history.describe(database.state(), happened, member.id, member.role)

  mailer = mail_settings.mailer()
  message = smtp.Mail {
    sender: smtp.Mailbox { name: "Water for the Mirrors", address: mailer.sender },
    to: [smtp.Mailbox { name: "", address }],
    subject: "About the load of {liters_text(happened.liters)}",
    text: "{news}.\n\nThe board shows how things stand now: {mail_settings.site_url()}\n",
  }

  with mail.Transport = mailer.relay { jobs.require_sent(mail.try_send(key, message)) }
}
