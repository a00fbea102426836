// Brings the data that an earlier release saved up to date. None of this has any effect on data
// that this release began.
import json { Json }
import server/backend { Tx }
import server/jobs
import server/rules
import ./disabled_haulers { is_shown_as_disabled, update_copy }
import ./load_mail { Line }
import ./state { Outbox, State, database }

// This is for each start, before anything is served or mailed. It leaves data that's already up to
// date as it is.
pub fn run() {
  database.change(rules.no_caller(), (db, tx) => {
    copy_disabled_ids(edit db, tx)
    carry_over_mail(edit db.outbox, edit tx)
  })
}

// ## From before there was `State.disabled_ids`

fn copy_disabled_ids(edit db: State, tx: Tx) {
  for member in tx.members.list().items {
    if member.disabled and not is_shown_as_disabled(db, member.id) {
      update_copy(edit db, tx, member.id)
    }
  }
}

// ## From before mail was kept in order
// Each mail that was waiting was a job of its own, which didn't say which load it was about. So all
// of a person's go in one line, which has no offer's id.

data Notice { event_id: Text, recipient_id: Text }
Notice is Json { is_saved = true }

data Notices {}

Notices is jobs.Queue {
  name = "load_notices"
  Value = Notice
}

fn carried_line(recipient_id: Str) -> Line { Line { recipient_id, offer_id: "" } }

fn carry_over_mail(edit outbox: Outbox, edit tx: Tx) {
  for member in tx.members.list().items {
    while Notices {}.first_for(tx, member.id) is some(job) {
      carried_line(member.id).add(edit outbox, edit tx, job.value.event_id)
      Notices {}.cancel(edit tx, job)
    }

    Notices {}.remove_for(edit tx, member.id)  // those that were given up on
  }
}

// Returns the person's line of carried-over mail, until that's empty. Their new mail has to wait
// in it too, since it may be about the same load.
pub fn unfinished_line(outbox: Outbox, recipient_id: Str) -> Line? {
  line = carried_line(recipient_id)
  if line.first(outbox) is none { none } else { line }
}
