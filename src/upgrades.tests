import server/members
import server/saved_state
import server/store
import ./event { Event }
import ./helpers/sample_plant { march }
import ./load_mail { Lines, queue }
import ./roles { Role }

test "those whom an earlier release disabled are found" {
  var db = State {}, tx = saved_state.fake_tx("", Moment.epoch(), 0)
  ann = members.add_account(edit tx, "ann@example.com", members.no_password(), database).id
  _ = members.add_account(edit tx, "bo@example.com", members.no_password(), database)
  members.disable(edit tx, ann, members.allowed_by_app(), database)
  for _ in 0..2 {
    copy_disabled_ids(edit db, tx)
    expect db.disabled_ids.all().keys() == [ann]
  }
}

test "mail that an earlier release left waiting goes out in order, before any that's new" {
  var outbox: Outbox = store.Table()
  var tx = saved_state.fake_tx("pia", march(1).start_of_day(), Role.planner.rank())
  ann = members.add_account(edit tx, "ann@example.com", members.no_password(), database).id
  for event_id in ["2", "1"] {
    Notices {}.add(edit tx, ann, Notice { event_id, recipient_id: ann })
  }

  carry_over_mail(edit outbox, edit tx)
  canceled = Event {
    at: tx.now,
    actor_id: "pia",
    hauler_id: ann,
    action: :cancel,
    liters: 1,
    day: march(3),
    was_booked: true,
  }

  queue(edit outbox, edit tx, "a load", "3", canceled)
  expect (Notices {}.count_for(tx, ann), Lines {}.count_for(tx, ann)) == (0, 1)
  for event_id in ["1", "2", "3"] {
    expect carried_line(ann).first(outbox) == event_id
    carried_line(ann).move_past(edit outbox, edit tx, event_id)
  }

  queue(edit outbox, edit tx, "a load", "4", canceled)
  expect outbox.all().keys() == [(ann, "a load", "4")]
}
