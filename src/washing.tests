import calls { ExportCall }
import test_tabs { BrowserTab, css }
import server/scenarios { wait }
import ./helpers/loads { accepting, booked, offered }
import ./helpers/sample_plant { march, open_plant, sample_setup }
import ./helpers/screens { figures }
import ./helpers/users { joined }
import ./main { play }
import ./tank { Setup }

with scenarios

fn row(tab: BrowserTab, nth: Int) -> List<Text> {
  tab.texts(css("tbody tr:nth-child({nth}) > *"))[..5]
}

fn changing_week(liters: Liters) -> ExportCall<Week> {
  Server.washing.set_routine(Edit.of(List.filled(7, 10_000), List.filled(7, liters)))
}

fn changing_day(day: Int, liters: Liters) -> ExportCall<Need> {
  Server.washing.set_day(march(day), Edit.of(Need { liters: 10_000 }, Need { liters }))
}

test "a planner changes the usual week and one day, and then puts that day back" with test_tabs {
  play(() => {
    planner = open_plant()
    _ = booked(planner, joined("ann"), 3, 70_000)
    tab = planner.open_tab("/washing")
    tab.type("Tuesday", "0")
    tab.click("Save the week")
    expect row(tab, 2) == ["Tue 2 Mar", "As usual", "–", "0 L", "35,000 L"]
    expect row(tab, 3)
      == ["Wed 3 Mar", "As usual", "+70,000 L", "10,000 L", "5,000 L spilled 90,000 L"]

    tab.click("Change Thu 4 Mar")
    tab.type("Water needed", "92000")
    tab.type("Reason (optional)", "Dust storm")
    tab.click("Save")
    expect row(tab, 4) == ["Thu 4 Mar", "Dust storm", "–", "92,000 L", "2,000 L short"]

    tab.click("Change Thu 4 Mar")
    tab.click("Use the usual 10,000 L")
    tab.click("Save")
    tab.type("Thursday", "1000")
    tab.click("Save the week")
    expect row(tab, 4) == ["Thu 4 Mar", "As usual", "–", "1,000 L", "89,000 L"]
  })
}

test "a new routine doesn't change the water that has already been used" with test_tabs {
  play(() => {
    planner = open_plant()
    wait(48h)
    _ = planner.send(changing_week(5_000))
    expect figures(planner.open_tab("/"))[..3]
      == ["25,000 L", "25% full, last read Mon 1 Mar", "Sun 7 Mar"]
  })
}

test "a new routine starts tomorrow, and today can still be changed by itself" with test_tabs {
  play(() => {
    (planner, ann) = (open_plant(), joined("ann"))
    _ = planner.send(changing_week(30_000))
    tab = planner.open_tab("/washing")
    expect (row(tab, 1)[3], row(tab, 2)[3]) == ("10,000 L", "30,000 L")
    expect tab.has_text(css("form"), "A new routine starts tomorrow.")

    deal = offered(ann, 2, 80_000)
    expect planner.send(accepting(deal)) fails e
      and e.message == "That load would overflow the tank by 15,000 L, starting on Tue 2 Mar."
    _ = planner.send(changing_day(1, 30_000))
    planner.send(accepting(deal))
  })
}

test "a hauler can't change the washing, and a planner can't undo a change that they haven't seen" {
  play(() => {
    (planner, ann) = (open_plant(), joined("ann"))
    expect ann.send(changing_week(1)) fails e and e.kind is :forbidden
    expect ann.send(changing_day(2, 1)) fails e and e.kind is :forbidden
    _ = (planner.send(changing_day(2, 1)), planner.send(changing_week(1)))
    expect planner.send(changing_week(2)) fails e and e.code == "changed_elsewhere"
    expect planner.send(changing_day(2, 2)) fails e and e.code == "changed_elsewhere"
  })
}

test "washing that's over can't be changed" {
  play(() => {
    planner = open_plant(Setup { ..sample_setup, is_after_washing: true })
    expect planner.send(changing_day(1, 5)) fails e
      and e.message == "That day's washing is already done."
    wait(24h)
    expect planner.send(changing_day(1, 5)) fails e and e.message == "That day has passed."
  })
}
