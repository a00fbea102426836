// Mail about the changes that someone mustn't miss because they aren't looking at the board.
import error
import json { Json }
import logging
import smtp
import server/backend { Tx }
import server/jobs
import server/mail
import ../share/wording { liters_text }
import ./access
import ./event { Event }
import ./history
import ./mail_settings
import ./roles { Role }
import ./state { Outbox, database }
import ./upgrades

// One person's mail about one load. Jobs run in any order, so a line that has mail waiting has just
// one job, which sends the oldest and then adds a job for the next.
pub data Line { recipient_id: Text, offer_id: Text }
Line is Json { is_saved = true }

pub data Lines {}

pub Lines is jobs.Queue {
  name = "load_mail"
  Value = Line
}

// Returns the id of the event that's to be mailed next.
pub fn Line.first(self, outbox: Outbox) -> Text? {
  outbox.all().under((@recipient_id, @offer_id)).limit(1).keys().first().map(key => key.2)
}

pub fn Line.add(self, edit outbox: Outbox, edit tx: Tx, event_id: Str) {
  if @first(outbox) is none { Lines {}.add(edit tx, @recipient_id, self) }
  outbox.insert((@recipient_id, @offer_id, event_id), ())
}

pub fn Line.move_past(self, edit outbox: Outbox, edit tx: Tx, event_id: Str) {
  outbox.remove((@recipient_id, @offer_id, event_id))
  if @first(outbox) is not none { Lines {}.add(edit tx, @recipient_id, self) }
}

// The mail is queued in the same change as the event, so neither is saved without the other.
pub fn queue(edit outbox: Outbox, edit tx: Tx, offer_id: Str, event_id: Str, happened: Event) {
  for recipient_id in recipients(tx, happened) {
    line = upgrades.unfinished_line(outbox, recipient_id) else Line { recipient_id, offer_id }
    line.add(edit outbox, edit tx, event_id)
  }
}

fn recipients(tx: Tx, happened: Event) -> List<Text> {
  match happened.action {
    :accept | :decline | :propose | :retract | :cancel => [happened.hauler_id]
    :withdraw if happened.was_booked => {
      everyone = tx.members.list().items
      everyone.filter(member => member.role >= Role.planner.rank()).map(member => member.id)
    }
    else => []
  }
}

// Sends what's queued until the server stops.
pub fn send_queued() {
  Lines {}.run(database, :one_peer, send_first, (db, tx, line, event_id) => {
    line.move_past(edit db.outbox, edit tx, event_id)
  })
}

// Returns the event whose mail is done with. If this fails, it's called again later. A mail is
// given up on here, and not by the queue, which would leave the rest of its line without a job.
fn send_first(job: jobs.Job<Line>) -> Text {
  event_id = job.value.first(database.state().outbox) else panic("a line with a job has mail")
  send(job.value.recipient_id, event_id, job.idempotency_key) catch failure {
    if not job.is_last_try { fail failure }
    log_given_up(event_id, failure)
  }

  event_id
}

fn send(recipient_id: Str, event_id: Str, key: Str) {
  member = database.members().get(recipient_id) else return
  if member.disabled or member.invited { return }
  address = smtp.Address.parse_international(member.name) else return
  happened = database.state().events.get(event_id) else return
  if not access.may_be_mailed(member, happened) { return }
  news = history.describe(database.state(), happened, member.id, member.role)

  mailer = mail_settings.mailer()
  message = smtp.Mail {
    sender: smtp.Mailbox { name: "Water for the Mirrors", address: mailer.sender },
    to: [smtp.Mailbox { name: "", address }],
    subject: "About the load of {liters_text(happened.liters)}",
    text: "{news}.\n\nThe board shows how things stand now: {mail_settings.site_url()}\n",
  }

  verdict = with mail.Transport = mailer.relay { mail.try_send(key, message) }
  if verdict is :give_up(refusal, _) { return log_given_up(event_id, refusal) }
  jobs.require_sent(verdict)
}

fn log_given_up(event_id: Str, reason: error.Error) {
  logging.error("mail: gave up on a mail about event {event_id}: {reason}")
}
