import tasks
import test_tabs { css }
import server/scenarios { wait }
import ./helpers/loads { accepting, agreeing, booked, cards, deliveries, latest, offered, proposed }
import ./helpers/sample_plant { march, open_plant }
import ./helpers/screens { figures, marks }
import ./helpers/users { joined }
import ./main { play }

with scenarios

test "a proposal books nothing, and agreeing books the load on the new date at the same price" {
  play(() => {
    (planner, ann) = (open_plant(), joined("ann"))
    deal = proposed(planner, offered(ann, 1, 70_000), 3)
    expect deal.day == march(1) and deliveries(planner) == [0, 0, 0, 0]
    ann.send(agreeing(deal))
    expect latest(ann, deal) == Deal { ..deal, day: march(3), stage: :booked, proposed_day: none }
    expect deliveries(planner) == [0, 0, 70_000, 0]
  })
}

test "a booked load keeps its date until its hauler agrees, and isn't in its own way" {
  play(() => {
    (planner, ann) = (open_plant(), joined("ann"))
    deal = proposed(planner, booked(planner, ann, 3, 70_000), 4)
    expect deliveries(planner) == [0, 0, 70_000, 0]
    expect cards(ann)[0].proposal_verdict == some(:makes_no_difference)
    ann.send(agreeing(deal))
    expect deliveries(planner) == [0, 0, 0, 70_000]
  })
}

test "a proposal that's turned down or taken back leaves the load as it was" {
  play(() => {
    (planner, ann) = (open_plant(), joined("ann"))
    for deal in [offered(ann, 2, 10), booked(planner, ann, 2, 10)] {
      ann.send(Server.moving.keep_date(Seen.of(proposed(planner, deal, 3))))
      expect latest(ann, deal) == deal
      again = proposed(planner, deal, 4)
      planner.send(Server.moving.retract(Seen.of(again)))
      expect ann.send(agreeing(again)) fails e and e.message == "No other date is proposed."
      expect latest(ann, deal) == deal
    }
  })
}

test "nobody agrees for the hauler, and a hauler doesn't propose" {
  play(() => {
    (planner, ann) = (open_plant(), joined("ann"))
    deal = proposed(planner, offered(ann, 1, 10), 3)
    expect planner.send(agreeing(deal)) fails e
      and e.message == "Only the load's hauler can do that."
    expect joined("bo").send(agreeing(deal)) fails e and e.kind is :not_found
    expect proposed(ann, deal, 4) fails e and e.kind is :forbidden
  })
}

test "a hauler doesn't agree to a date that they haven't seen, or that has passed" {
  play(() => {
    (planner, ann) = (open_plant(), joined("ann"))
    first = proposed(planner, offered(ann, 5, 10), 3)
    second = proposed(planner, first, 1)
    expect ann.send(agreeing(first)) fails e and e.code == "changed_elsewhere"
    wait(24h)
    expect ann.send(agreeing(second)) fails e and e.message == "No other date is proposed."
    expect proposed(planner, latest(ann, first), 1) fails e and e.message == "That day has passed."
  })
}

test "a proposal stays on the board after the load's first date, and can still be agreed to" {
  play(() => {
    (planner, ann) = (open_plant(), joined("ann"))
    deal = proposed(planner, offered(ann, 1, 10), 3)
    wait(48h)
    expect planner.send(accepting(deal)) fails e and e.message == "That offer's date has passed."
    ann.send(agreeing(latest(ann, deal)))
    expect deliveries(planner) == [10, 0, 0, 0]
  })
}

test "a date isn't proposed if it's the same one, or the load would overflow" {
  play(() => {
    (planner, ann) = (open_plant(), joined("ann"))
    deal = offered(ann, 4, 70_000)
    expect proposed(planner, deal, 4) fails e and e.message == "The load already has that date."
    expect proposed(planner, deal, 2) fails e and e.message.contains("overflow the tank by 5,000 L")
  })
}

test "if a hauler agrees just as a planner fills the room, only one load is booked" {
  play(() => {
    (planner, ann, bo) = (open_plant(), joined("ann"), joined("bo"))
    (anns, bos) = (proposed(planner, offered(ann, 1, 70_000), 3), offered(bo, 4, 70_000))
    simulate(only: [], () => {
      replies = tasks.map_index(2, i => {
        if i == 0 { ann.post_call(agreeing(anns)) } else { planner.post_call(accepting(bos)) }
      })

      expect replies.count(reply => reply.contains("would overflow the tank")) == 1
    })

    expect deliveries(planner).sum() == 70_000
  })
}

test "a planner picks a day that fits from the calendar, and the hauler agrees" with test_tabs {
  play(() => {
    (planner, ann) = (open_plant(), joined("ann"))
    _ = offered(ann, 1, 70_000)
    (office, cab) = (planner.open_tab("/"), ann.open_tab("/"))
    office.click("Propose a date for 70,000 L on Mon 1 Mar")
    expect office.texts(css(".day.overflows b")) == ["1 Mar", "2"]
      and office.is_disabled("Tue 2 Mar")
    office.click("Wed 3 Mar")
    office.click("Send proposal")
    expect office.texts(css("[role=tab]")) == ["To decide (0)", "With haulers (1)", "Booked (0)"]

    wait(15s)
    expect marks(cab) == ["Overflows", "Prevents a shortage"]
    cab.click("Agree to Wed 3 Mar")
    wait(15s)
    expect office.is_visible("Booked (1)") and deliveries(planner) == [0, 0, 70_000, 0]
  })
}

test "a hauler sees when a proposed day has filled up, and either side can drop it" with test_tabs {
  play(() => {
    (planner, ann) = (open_plant(), joined("ann"))
    deal = offered(ann, 1, 70_000)
    _ = (proposed(planner, deal, 3), booked(planner, joined("bo"), 4, 70_000))
    (office, cab) = (planner.open_tab("/"), ann.open_tab("/"))
    expect marks(cab) == ["Overflows", "Overflows"] and not cab.is_visible("Agree to Wed 3 Mar")
    office.click("With haulers (1)")
    if each(true, false) {
      cab.click("Keep Mon 1 Mar")
    } else {
      office.click("Take back the proposal for 70,000 L on Mon 1 Mar")
    }

    expect latest(ann, deal) == deal
  })
}

test "a hauler isn't asked to keep an offer's date once it has passed" with test_tabs {
  play(() => {
    (planner, ann) = (open_plant(), joined("ann"))
    deal = proposed(planner, offered(ann, 1, 10), 4)
    wait(24h)
    expect ann.open_tab("/").texts(css(".offer button")) == ["Agree to Thu 4 Mar", "Withdraw"]
    expect ann.send(Server.moving.keep_date(Seen.of(deal))) fails e
      and e.message == "That offer's date has passed."
  })
}

test "an offer that overflows is moved to where it's needed, and both loads are totaled"
    with test_tabs {
  play(() => {
    (planner, ann, bo) = (open_plant(), joined("ann"), joined("bo"))
    _ = (offered(ann, 4, 30_000, 210), offered(bo, 2, 70_000, 400))
    office = planner.open_tab("/")
    expect office.texts(css(".reason"))
      == ["Spills 5,000 L from Tue 2 Mar", "Covers 30,000 L from Fri 5 Mar"]
    office.click("Accept 30,000 L on Thu 4 Mar")
    expect office.texts(css(".reason")) == ["Spills 15,000 L from Tue 2 Mar"]
    expect not office.is_visible("In the way")

    office.click("Propose a date for 70,000 L on Tue 2 Mar")
    office.click("Mon 8 Mar")
    office.click("Send proposal")
    cab = bo.open_tab("/")
    expect cab.texts(css(".proposal .reason")) == ["Covers 65,000 L from Mon 8 Mar"]
    cab.click("Agree to Mon 8 Mar")
    wait(15s)
    expect figures(office)[2..5] == ["Mon 15 Mar", "In 14 days", "0 L"]

    for tab in [office, cab] { tab.click("Loads") }
    expect (figures(office)[2], figures(cab)[2]) == ("$610.00", "$400.00")
  })
}
