import calls { Seen }
import server/scenarios { checkpoint, kill, set_peer, start, wait }
import ../share/stages { Action }
import ./hauling
import ./helpers/loads { accepting, booked, cards, offered, offering, proposed }
import ./helpers/mailbox { answer_mail_to, mails, no_such_mailbox, put_off }
import ./helpers/sample_plant { march, open_plant }
import ./helpers/users { invited, joined }
import ./main { play }
import ./moving
import ./people
import ./planning

with scenarios

test "a proposal is mailed to the load's hauler, and to nobody else" {
  play(() => {
    (planner, ann, _, since) = (open_plant(), joined("ann"), joined("bo"), checkpoint())
    _ = proposed(planner, offered(ann, 1, 20_000), 3)
    wait(1m)
    expect mails("ann", since).last() == "Admin proposed Wed 3 Mar for 20,000 L from ann."
    expect since.outgoing_calls("MAIL").size == 1
  })
}

test "planners are mailed when a booked load is withdrawn, but not a mere offer" {
  play(() => {
    (planner, ann, _, since) = (open_plant(), joined("ann"), joined("bo"), checkpoint())
    ann.send(Server.hauling.withdraw(Seen.of(booked(planner, ann, 2, 20_000))))
    ann.send(Server.hauling.withdraw(Seen.of(offered(ann, 3, 9_000))))
    wait(1m)
    expect mails("ann", since).last() == "Admin booked 20,000 L from ann for Tue 2 Mar."
    expect mails("admin", since).last() == "ann pulled out of bringing 20,000 L on Tue 2 Mar."
    expect since.outgoing_calls("MAIL").size == 2
  })
}

test "a withdrawal is mailed to each planner who can sign in, and to nobody else" {
  play(() => {
    (admin, ann) = (open_plant(), joined("ann"))
    (_, (_, raj_id)) = (invited("pia", :planner), invited("raj", :planner))
    admin.send(Server.people.set_disabled(raj_id, true))
    admin.send(Server.people.invite("sam", "sam@example.com", :planner))
    deal = booked(admin, ann, 4, 50_000)
    wait(1m)
    since = checkpoint()
    ann.send(Server.hauling.withdraw(Seen.of(deal)))
    wait(15m)
    for name in ["admin", "pia"] {
      expect mails(name, since) == ["ann pulled out of bringing 50,000 L on Thu 4 Mar."]
    }

    for name in ["raj", "sam", "ann"] { expect mails(name, since).is_empty() }
  })
}

test "mail that was held up isn't sent to a planner who has since been made a hauler" {
  play(() => {
    (admin, ann, (_, pia_id)) = (open_plant(), joined("ann"), invited("pia", :planner))
    deal = booked(admin, ann, 2, 20_000)
    set_peer("smtp", :down)
    ann.send(Server.hauling.withdraw(Seen.of(deal)))
    wait(1m)
    admin.send(Server.people.set_role(pia_id, :hauler))
    since = checkpoint()
    set_peer("smtp", :ok)
    wait(30m)
    expect mails("admin", since).last() == "ann pulled out of bringing 20,000 L on Tue 2 Mar."
    expect since.outgoing_calls("MAIL pia").is_empty()
  })
}

test "each step is mailed to just those who need it, and never with the price or the note" {
  play(() => {
    (planner, ann, _) = (open_plant(), joined("ann"), joined("bo"))
    ann.send(offering(1, 20_000, 777.77, "Cash only"))
    action = Action.all[each(0..Action.all.size)]
    if action is :confirm_delivery | :cancel | :withdraw {
      planner.send(accepting(cards(ann)[0].deal))
    }

    deal = proposed(planner, cards(ann)[0].deal, 3)
    wait(1m)
    (seen, since) = (Seen.of(deal), checkpoint())
    match action {
      :accept => planner.send(accepting(deal))
      :decline => planner.send(Server.planning.decline(seen))
      :propose => planner.send(Server.moving.propose(seen, march(4)))
      :retract => planner.send(Server.moving.retract(seen))
      :confirm_delivery => planner.send(Server.planning.confirm_delivery(seen))
      :cancel => _ = planner.send(Server.planning.cancel(seen))
      :agree => ann.send(Server.moving.agree(seen))
      :keep_date => ann.send(Server.moving.keep_date(seen))
      :withdraw => ann.send(Server.hauling.withdraw(seen))
    }

    readers: List<Text> = match action {
      :accept | :decline | :propose | :retract | :cancel => ["ann"]
      :confirm_delivery | :agree | :keep_date => []
      :withdraw => ["admin"]
    }

    wait(1m)
    sent = since.outgoing_calls("MAIL")
    expect sent.map(message => Text(message.header("To").cut('@').0)) == readers
    expect not sent.any(message => message.contains("777.77") or message.contains("Cash only"))
  })
}

test "a load that's booked in an outage and then canceled is mailed in that order" {
  play(() => {
    (planner, ann, since) = (open_plant(), joined("ann"), checkpoint())
    (outage, is_restarted) = (each(20s, 1h), each(false, true))
    set_peer("smtp", :down)
    deal = booked(planner, ann, 3, 5_000)
    wait(outage)
    if is_restarted {
      kill()
      start([])
    }

    set_peer("smtp", :ok)
    _ = planner.send(Server.planning.cancel(Seen.of(deal)))
    wait(15m)
    expect mails("ann", since) == [
      "Admin booked 5,000 L from ann for Wed 3 Mar.",
      "Admin canceled 5,000 L from ann for Wed 3 Mar.",
    ]
  })
}

test "two proposals arrive in order, and hold up nobody else's mail while they wait" {
  play(() => {
    (planner, ann, bo, since) = (open_plant(), joined("ann"), joined("bo"), checkpoint())
    is_down = each(true, false)
    if is_down { set_peer("smtp", :down) } else { answer_mail_to("ann", put_off) }
    deal = proposed(planner, offered(ann, 3, 5_000), 5)
    wait(2m)
    if is_down { set_peer("smtp", :ok) }
    _ = proposed(planner, deal, 6)
    if not is_down {
      _ = booked(planner, bo, 4, 1_000)
      wait(2s)
      expect mails("bo", since) == ["Admin booked 1,000 L from bo for Thu 4 Mar."]
      expect mails("ann", since).is_empty()
      set_peer("smtp", :ok)
    }

    wait(15m)
    expect mails("ann", since) == [
      "Admin proposed Fri 5 Mar for 5,000 L from ann.",
      "Admin proposed Sat 6 Mar for 5,000 L from ann.",
    ]
  })
}

test "however much of one person's mail is stuck, another's goes out at once" {
  set_time_limit(2m)
  play(() => {
    (planner, ann, bo, since) = (open_plant(), joined("ann"), joined("bo"), checkpoint())
    answer_mail_to("ann", each(421, 450, 451, put_off))
    for _ in 0..20 { _ = proposed(planner, booked(planner, ann, 3, 10), 5) }
    _ = booked(planner, bo, 4, 1_000)
    wait(2s)
    expect mails("bo", since) == ["Admin booked 1,000 L from bo for Thu 4 Mar."]
  })
}

test "stuck mail about one load doesn't hold up the same person's mail about another" {
  play(() => {
    (planner, ann, since) = (open_plant(), joined("ann"), checkpoint())
    answer_mail_to("ann", put_off)
    _ = booked(planner, ann, 3, 5_000)
    wait(1s)
    set_peer("smtp", :ok)
    _ = booked(planner, ann, 4, 1_000)
    wait(2s)
    expect mails("ann", since) == ["Admin booked 1,000 L from ann for Thu 4 Mar."]
  })
}

test "mail that the relay refuses is given up on, and doesn't stop later mail" {
  play(() => {
    (planner, ann, since) = (open_plant(), joined("ann"), checkpoint())
    set_peer("smtp", :down)
    deal = proposed(planner, booked(planner, ann, 3, 5_000), 5)
    wait(1m)
    answer_mail_to("ann", no_such_mailbox)
    wait(5m)
    set_peer("smtp", :ok)
    _ = planner.send(Server.planning.cancel(Seen.of(deal)))
    wait(30m)
    expect mails("ann", since) == ["Admin canceled 5,000 L from ann for Wed 3 Mar."]
    expect since.log_lines().count(line => line.contains("gave up on a mail")) == 2
  })
}

test "a mail that has failed for three days is given up on, and the next one then goes out" {
  set_time_limit(2m)
  play(() => {
    (planner, ann, since) = (open_plant(), joined("ann"), checkpoint())
    if each(true, false) { set_peer("smtp", :down) } else { answer_mail_to("ann", put_off) }
    _ = planner.send(Server.planning.cancel(Seen.of(booked(planner, ann, 20, 5_000))))
    wait(71h)
    expect not since.was_logged("gave up on a mail")
    wait(2h)
    expect since.was_logged("gave up on a mail")
    set_peer("smtp", :ok)
    wait(30m)
    expect mails("ann", since) == ["Admin canceled 5,000 L from ann for Sat 20 Mar."]
  })
}
