import test_tabs { open_tab }
import server/saved_state
import server/scenarios { TestClient, anonymous, checkpoint }
import ./helpers/mailbox { mailed_code }
import ./helpers/users { id_of, invited, signed_in }
import ./main { play }
import ./people
import ./reset

test "an admin invites someone as a planner, demotes them, and disables them"
    with scenarios, test_tabs {
  play(() => {
    (office, since) = (signed_in("admin").open_tab("/account"), checkpoint())
    office.click("People")
    office.type("Their name", "ann")
    office.type("Their email", "ann@example.com")
    office.type("Their role", "planner")
    office.click("Invite")
    anonymous().send(Server.reset.set_password(mailed_code("ann", since), "a-password"))

    ann = signed_in("ann")
    expect ann.send(Server.people.list()).size == 2
    office.click("Make ann@example.com hauler")
    expect ann.send(Server.people.list()) fails e and e.kind is :forbidden
    office.click("Disable ann@example.com")
    expect ann.send(Server.people.list()) fails e and e.kind is :signed_out
  })
}

test "planners can't give a role, or change their equals or an admin" with scenarios {
  play(() => {
    ((ann, _), _) = (invited("ann", :planner), invited("bo", :planner))
    inviting = Server.people.invite("cy", "cy@example.com", :planner)
    expect ann.send(inviting) fails e and e.kind is :forbidden
    for person in ann.send(Server.people.list()) {
      expect ann.send(Server.people.set_disabled(person.id, true)) fails e and e.kind is :forbidden
    }
  })
}

test "an admin can disable another, even the first, but not themselves" with scenarios {
  play(() => {
    ((ann, ann_id), first) = (invited("ann", :admin), signed_in("admin"))
    ann.send(Server.people.set_disabled(id_of(ann, "admin"), true))
    expect first.send(Server.people.list()) fails e and e.kind is :signed_out
    expect ann.send(Server.people.set_disabled(ann_id, true)) fails e and e.kind is :forbidden
  })
}

test "those whom an earlier release disabled are found" {
  var db = State {}, tx = saved_state.fake_tx("", Moment.epoch(), 0)
  ann = members.add_account(edit tx, "ann@example.com", members.no_password(), database).id
  _ = members.add_account(edit tx, "bo@example.com", members.no_password(), database)
  members.disable(edit tx, ann, members.allowed_by_app(), database)
  for _ in 0..2 {
    copy_disabled_ids(edit db, tx)
    expect db.disabled_ids.all().keys() == [ann]
  }
}
