// Booked loads that nobody signed for on their day.
import calls { Seen }
import tasks
import test_tabs { css }
import server/scenarios { wait }
import ../share/wording { day_text }
import ./gauge { NewReading }
import ./helpers/loads { accepting, booked, cards, latest, offered, proposed }
import ./helpers/sample_plant { march, open_plant, read_gauge }
import ./helpers/screens { charted, figures }
import ./helpers/users { invited, joined }
import ./ledger
import ./main { play }
import ./people
import ./planning

with scenarios, test_tabs

test "a load that comes after the next day's reading is signed for with a new one" {
  play(() => {
    (planner, ann) = (open_plant(), joined("ann"))
    _ = booked(planner, ann, 1, 50_000)
    wait(24h)
    (tab, box) = (planner.open_tab("/"), "50,000 L from ann, due Mon 1 Mar")
    tab.click("Review")
    tab.click("Record the level")
    expect not tab.is_checked(box)
    tab.type("Level now", "35000")
    tab.click("Save level")
    expect figures(tab)[0] == "35,000 L"
    for screen in [tab, ann.open_tab("/")] {
      expect screen.texts(css(".offer .badge")) == ["Late, and not counted"]
    }

    tab.click("Sign for 50,000 L on Mon 1 Mar")
    expect tab.is_checked(box)
    tab.type("Level now", "85000")
    tab.click("Save level")
    deal = planner.send(Server.ledger.for_month(none)).entries[0].deal
    expect deal.stage is :delivered and deal.day == march(1)
    expect charted(tab, 1) == "Tue 2 Mar: 10,000 L for washing, 75,000 L left"
    expect planner.send(accepting(offered(ann, 2, 60_000))) fails e
      and e.message == "That load would overflow the tank by 45,000 L, starting on Tue 2 Mar."
  })
}

test "loads from earlier days are only signed for by saving a reading" {
  play(() => {
    (planner, ann) = (open_plant(), joined("ann"))
    deals = [booked(planner, ann, 1, 20_000), booked(planner, ann, 2, 20_000)]
    wait(48h)
    for deal in deals {
      expect planner.send(Server.planning.confirm_delivery(Seen.of(deal))) fails e
        and e.message == "That load was due on an earlier day. Record the level to sign for it."
    }

    tab = planner.open_tab("/")
    tab.click("Review")
    tab.click("Sign for 20,000 L on Mon 1 Mar")
    tab.click("Cancel")
    expect tab.texts(css(".offer .badge")) == ["Not signed for yet", "Not signed for yet"]

    tab.click("Record the level")
    tab.type("Level now", "65000")
    tab.click("20,000 L from ann, due Mon 1 Mar")
    tab.click("20,000 L from ann, due Tue 2 Mar")
    tab.click("Save level")
    expect planner.send(Server.ledger.for_month(none)).entries.map(entry => entry.deal.stage)
      == [:delivered, :delivered]
    expect charted(tab, 1) == "Wed 3 Mar: 10,000 L for washing, 55,000 L left"
  })
}

test "a reading signs for just the loads that are ticked, and counts none of them again" {
  play(() => {
    (planner, ann) = (open_plant(), joined("ann"))
    for (day, liters) in [(1, 20_000), (1, 9_000), (2, 4_000), (2, 700), (3, 1)] {
      _ = booked(planner, ann, day, liters)
    }

    wait(24h)
    tab = planner.open_tab("/")
    tab.click("Review")
    tab.click("Sign for 20,000 L on Mon 1 Mar")
    expect tab.texts(css("dialog fieldset label")) == [
      "4,000 L from ann has arrived", "700 L from ann has arrived", "The washing is done",
      "20,000 L from ann, due Mon 1 Mar", "9,000 L from ann, due Mon 1 Mar",
    ]

    tab.click("4,000 L from ann has arrived")
    tab.type("Level now", "59000")
    tab.click("Save level")
    expect cards(ann).map(card => card.deal.liters) == [9_000, 700, 1]
    expect tab.texts(css(".offer .badge")) == ["Late, and not counted", "Due today", "Booked"]
    expect charted(tab, 1) == "Tue 2 Mar: 700 L in, 10,000 L for washing, 49,700 L left"

    // The gauge already had the other one, so the same level is entered again.
    tab.click("Sign for 9,000 L on Mon 1 Mar")
    tab.type("Level now", "59000")
    tab.click("Save level")
    expect cards(ann).map(card => card.deal.liters) == [700, 1]
    expect charted(tab, 1) == "Tue 2 Mar: 700 L in, 10,000 L for washing, 49,700 L left"
  })
}

test "a load that the form opened with can be unticked, and then stays booked" {
  play(() => {
    (planner, ann) = (open_plant(), joined("ann"))
    deal = booked(planner, ann, 1, 20_000)
    wait(24h)
    tab = planner.open_tab("/")
    tab.click("Review")
    tab.click("Sign for 20,000 L on Mon 1 Mar")
    tab.click("20,000 L from ann, due Mon 1 Mar")
    _ = offered(ann, 9, 1)  // so that the board is drawn again
    wait(1m)
    tab.type("Level now", "35000")
    tab.click("Save level")
    expect latest(ann, deal) == deal and not tab.is_visible("Save level")
    expect tab.texts(css(".offer .badge")) == ["Late, and not counted"]
  })
}

test "a planner can record the level beside their own late load, but can't sign for it" {
  play(() => {
    (planner, (ann, ann_id)) = (open_plant(), invited("ann"))
    deal = booked(planner, ann, 1, 20_000)
    planner.send(Server.people.set_role(ann_id, :planner))
    wait(24h)
    expect read_gauge(ann, 55_000, arrived: [deal.id]) fails e and e.kind is :forbidden
    read_gauge(ann, 55_000)
    expect latest(ann, deal) == deal
  })
}

test "if two planners sign for a late load at once, the second's reading is refused" {
  play(() => {
    (planners, ann) = ([open_plant(), invited("pia", :planner).0], joined("ann"))
    deal = booked(planners[0], ann, 1, 20_000)
    wait(24h)
    seen = Seen.of(planners[0].send(Server.gauge.today()))
    reading = NewReading { level: 55_000, arrived: [deal.id], is_after_washing: false }
    replies = tasks.map_index(2, i => planners[i].post_call(Server.gauge.record(seen, reading)))
    expect replies.count(reply => reply.status() == 200) == 1
    expect replies.count(reply => reply.contains("changed_elsewhere")) == 1
  })
}

test "the alert counts a late load while another date is proposed for it" {
  play(() => {
    (planner, ann) = (open_plant(), joined("ann"))
    deal = booked(planner, ann, 1, 50_000)
    wait(24h)
    _ = proposed(planner, deal, 3)
    tab = planner.open_tab("/")
    expect tab.texts(css(".alert")) == ["Nobody has signed for 1 load from earlier days. Review"]
    tab.click("Review")
    expect tab.texts(css(".offer h3")) == ["50,000 L on Mon 1 Mar"]
    expect tab.texts(css("[role=tab]")) == ["To decide (0)", "With haulers (1)", "Booked (1)"]
    expect ann.open_tab("/").count(css(".offer")) == 1
  })
}

test "a hauler on a phone is told to answer for a late load, and agreeing ends the alert" {
  play(() => {
    (planner, ann) = (open_plant(), joined("ann"))
    _ = proposed(planner, booked(planner, ann, 1, 50_000), 3)
    wait(24h)
    cab = ann.open_tab("/")
    cab.resize(390, 800)
    notice = "The plant has proposed another date. Answer it below the chart."
    expect cab.is_visible(notice)
    expect cab.texts(css(".loads > h2, .offer h3"))[..3]
      == ["Needs your answer", "50,000 L on Mon 1 Mar", "Waiting for the plant"]
    expect cab.is_visible("Not signed for yet")
    cab.click("Agree to Wed 3 Mar")
    expect not cab.is_visible(notice)

    office = planner.open_tab("/")
    expect office.count(css(".alert")) == 0
    expect office.texts(css("[role=tab]")) == ["To decide (0)", "With haulers (0)", "Booked (1)"]
    expect office.texts(css(".stats dt, .stats dd"))[..2] == ["Dawn estimate", "35,000 L"]
  })
}

type Standing = waiting | booked | canceled

// A load's day in March and any other that's proposed, as they're left on Monday the 1st.
data DrawnLoad { standing: Standing, day: EarlyDay, proposed_day: EarlyDay? }

type EarlyDay = Int where 1 <= it <= 4

test "the alert counts just the booked loads whose day has passed, and Review shows them all" (
  loads: [DrawnLoad; 6],
  is_read: Bool,
) {
  set_time_limit(5m)
  play(() => {
    (planner, ann) = (open_plant(), joined("ann"))
    var late = List<Text>()
    for index, DrawnLoad { standing, day, proposed_day } in loads {
      liters = index + 1
      var deal = if standing is :waiting {
        offered(ann, day, liters)
      } else {
        booked(planner, ann, day, liters)
      }

      if proposed_day is some(other) and other != day { deal = proposed(planner, deal, other) }
      if standing is :canceled { _ = planner.send(Server.planning.cancel(Seen.of(deal))) }
      if standing is :booked and day < 3 { late.push("{liters} L on {day_text(march(day))}") }
    }

    wait(48h)
    if is_read { read_gauge(planner, 25_000) }
    tab = planner.open_tab("/")
    if late.is_empty() {
      expect tab.count(css(".alert")) == 0
      return
    }

    expect tab.has_text(
      css(".alert"),
      "for {late.size.with_noun("load", "loads")} from earlier days",
    )
    tab.click("Review")
    shown = tab.texts(css(".offer h3"))
    expect late.all(heading => shown.has(heading))
  })
}
