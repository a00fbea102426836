import test_tabs { css }
import server/scenarios { wait }
import ./helpers/loads { accepting, booked, cards, deliveries, offered }
import ./helpers/sample_plant { board_of, open_plant, read_gauge, sample_setup }
import ./helpers/screens { charted, figures }
import ./helpers/users { joined }
import ./main { play }
import ./moving
import ./planning
import ./tank { Setup }

with scenarios

test "an afternoon's reading counts only the load that's still to come" with test_tabs {
  play(() => {
    (planner, ann) = (open_plant(), joined("ann"))
    _ = (booked(planner, ann, 1, 20_000), booked(planner, ann, 1, 7_000))
    tab = planner.open_tab("/")
    tab.click("Record the level")
    tab.type("Level now", "54000")
    tab.click("20,000 L from ann has arrived")
    tab.click("The washing is done")
    tab.click("Save level")
    expect charted(tab, 1) == "Mon 1 Mar: 7,000 L in, 0 L for washing, 61,000 L left"
    expect cards(ann).map(card => card.deal.liters) == [7_000]
    wait(48h)
    expect figures(planner.open_tab("/"))[0] == "51,000 L"
  })
}

test "a load counts once, whether it's signed for before the reading or after it" {
  play(() => {
    (planner, ann) = (open_plant(), joined("ann"))
    (early, late) = (booked(planner, ann, 1, 20_000), booked(planner, ann, 1, 7_000))
    planner.send(Server.planning.confirm_delivery(Seen.of(early)))
    read_gauge(planner, 65_000)
    planner.send(Server.planning.confirm_delivery(Seen.of(late)))
    expect deliveries(planner) == [7_000, 0, 0, 0]
    expect planner.send(Server.moving.outlook_without(early.id)).plan.flows[0].delivered == 7_000
  })
}

test "a reading that leaves no room for a booked load is saved, with a warning" with test_tabs {
  play(() => {
    (planner, ann) = (open_plant(), joined("ann"))
    _ = booked(planner, ann, 3, 70_000)
    read_gauge(planner, 58_000)
    expect planner.open_tab("/").texts(css(".alert"))
      == ["The booked loads will overflow the tank by 8,000 L on Wed 3 Mar."]
    expect planner.send(accepting(offered(ann, 2, 1))) fails e and e.message.contains("by 1 L")
    planner.send(accepting(offered(ann, 4, 10_000)))
  })
}

test "a reading is refused if it's too high, a hauler's, or overtaken by another or by midnight" {
  play(() => {
    planner = open_plant()
    expect read_gauge(planner, 100_001) fails e and e.message == "The tank only holds 100,000 L."
    reading = NewReading { level: 1, arrived: [], is_after_washing: false }
    late = Server.gauge.record(Seen.of(planner.send(Server.gauge.today())), reading)
    expect joined("ann").send(late) fails e and e.kind is :forbidden
    if each(true, false) { read_gauge(planner, 2) } else { wait(15h) }
    expect planner.send(late) fails e and e.code == "changed_elsewhere"
  })
}

test "a second reading remembers that the day's washing is done" with test_tabs {
  play(() => {
    (planner, ann) = (open_plant(Setup { ..sample_setup, is_after_washing: true }), joined("ann"))
    tab = planner.open_tab("/")
    tab.click("Record the level")
    tab.type("Level now", "46000")
    tab.click("Save level")
    expect planner.send(accepting(offered(ann, 2, 64_000))) fails e
      and e.message == "That load would overflow the tank by 10,000 L, starting on Tue 2 Mar."
  })
}

// The form has to start from all that's known of the day, or something would be counted twice.
test "entering the level that the board shows, and nothing else, changes no day" with test_tabs {
  set_time_limit(2m)
  play(() => {
    (planner, ann) = (open_plant(), joined("ann"))
    var arrived = List.filled_by(2, _ => booked(planner, ann, 1, 7_000).id)
    arrived.truncate(each(0, 1, 2))
    read_gauge(planner, 50_000, arrived, is_after_washing: each(false, true))
    wait(each(1h, 24h))

    before = board_of(planner).outlook
    tab = planner.open_tab("/")
    tab.click("Record the level")
    tab.type("Level now", "{before.plan.opening}")
    tab.click("Save level")
    expect not tab.is_visible("Save level")
    expect board_of(planner).outlook == before
  })
}

test "a planner can take back a reading's word that the washing is done" with test_tabs {
  play(() => {
    tab = open_plant(Setup { ..sample_setup, is_after_washing: true }).open_tab("/")
    tab.click("Record the level")
    tab.type("Level now", "45000")
    tab.click("The washing is done")
    tab.click("Save level")
    expect charted(tab, 1) == "Mon 1 Mar: 10,000 L for washing, 35,000 L left"
  })
}

test "a form that's open over midnight doesn't take the new day's washing for done" with test_tabs {
  play(() => {
    planner = open_plant(Setup { ..sample_setup, is_after_washing: true })
    wait(14h + 55m)
    tab = planner.open_tab("/")
    tab.click("Record the level")
    expect tab.is_checked("The washing is done")
    wait(15m)
    expect not tab.is_checked("The washing is done")
  })
}
