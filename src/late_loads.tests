// Booked loads that nobody signed for on their day.
import calls { Seen }
import test_tabs { css }
import server/scenarios { wait }
import ./account { joined }
import ./board { charted, figures }
import ./hauling { offered }
import ./main { play }
import ./planning { accepting, booked }
import ./tank { march, open_plant }
import ./ledger

with scenarios, test_tabs

test "a load that comes after the next day's reading is signed for with a new one" {
  play(() => {
    (planner, ann) = (open_plant(), joined("ann"))
    _ = booked(planner, ann, 1, 50_000)
    wait(24h)
    (tab, box) = (planner.open_tab("/"), "50,000 L from ann, due Mon 1 Mar")
    tab.click("Review")
    tab.click("Record the level")
    expect not tab.is_checked(box)
    tab.type("Level now", "35000")
    tab.click("Save level")
    expect figures(tab)[0] == "35,000 L"
    for screen in [tab, ann.open_tab("/")] {
      expect screen.texts(css(".offer .badge")) == ["Late, and not counted"]
    }

    tab.click("Sign for 50,000 L on Mon 1 Mar")
    expect tab.is_checked(box)
    tab.type("Level now", "85000")
    tab.click("Save level")
    deal = planner.send(Server.ledger.for_month(none)).entries[0].deal
    expect deal.stage is :delivered and deal.day == march(1)
    expect charted(tab, 1) == "Tue 2 Mar: 10,000 L for washing, 75,000 L left"
    expect planner.send(accepting(offered(ann, 2, 60_000))) fails e
      and e.message == "That load would overflow the tank by 45,000 L, starting on Tue 2 Mar."
  })
}

test "loads from earlier days are only signed for by saving a reading" {
  play(() => {
    (planner, ann) = (open_plant(), joined("ann"))
    deals = [booked(planner, ann, 1, 20_000), booked(planner, ann, 2, 20_000)]
    wait(48h)
    for deal in deals {
      expect planner.send(Server.planning.confirm_delivery(Seen.of(deal))) fails e
        and e.message == "That load was due on an earlier day. Record the level to sign for it."
    }

    tab = planner.open_tab("/")
    tab.click("Review")
    tab.click("Sign for 20,000 L on Mon 1 Mar")
    tab.click("Cancel")
    expect tab.texts(css(".offer .badge")) == ["Not signed for yet", "Not signed for yet"]

    tab.click("Record the level")
    tab.type("Level now", "65000")
    tab.click("20,000 L from ann, due Mon 1 Mar")
    tab.click("20,000 L from ann, due Tue 2 Mar")
    tab.click("Save level")
    expect planner.send(Server.ledger.for_month(none)).entries.map(entry => entry.deal.stage)
      == [:delivered, :delivered]
    expect charted(tab, 1) == "Wed 3 Mar: 10,000 L for washing, 55,000 L left"
  })
}
