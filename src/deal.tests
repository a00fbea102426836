// How a deal ends.
import calls { Seen }
import test_tabs { css }
import server/scenarios { wait }
import ./hauling
import ./helpers/loads { accepting, booked, cards, deliveries, offered }
import ./helpers/sample_plant { open_plant }
import ./helpers/screens { figures }
import ./helpers/users { invited, joined }
import ./main { play }
import ./people
import ./planning

with scenarios

test "a load that's signed for stays in the tank, and one that never came is taken out"
    with test_tabs {
  play(() => {
    (planner, ann) = (open_plant(), joined("ann"))
    _ = (
      booked(planner, ann, 1, 20_000),
      booked(planner, ann, 2, 7_000),
      booked(planner, ann, 3, 1),
    )
    wait(48h)
    tab = planner.open_tab("/")
    expect figures(tab)[0] == "52,000 L"
      and tab.has_text(css(".alert"), "2 loads from earlier days")
    tab.click("Review")
    expect tab.texts(css(".offer .badge"))
      == ["Not signed for yet", "Not signed for yet", "Due today"]
    tab.click("Cancel 7,000 L on Tue 2 Mar")
    tab.click("Cancel load")
    expect figures(tab)[0] == "45,000 L"
    tab.click("Sign for 20,000 L on Mon 1 Mar")
    tab.type("Level now", "45000")
    tab.click("Save level")
    expect figures(tab)[0] == "45,000 L" and tab.count(css(".alert")) == 0
  })
}

test "today's load is signed for without a reading, unless midnight comes first" with test_tabs {
  play(() => {
    (planner, ann) = (open_plant(), joined("ann"))
    _ = booked(planner, ann, 1, 50_000)
    wait(14h + 55m)
    tab = planner.open_tab("/")
    tab.click("Booked (1)")
    tab.click("Sign for 50,000 L on Mon 1 Mar")
    is_late = each(false, true)
    if is_late { wait(15m) } else { tab.click("Sign for load") }
    expect not tab.is_visible("Sign for load")
    expect cards(ann).size == if is_late { 1 } else { 0 }
  })
}

test "a hauler withdraws a booked load, once they've said that they're sure" with test_tabs {
  play(() => {
    (planner, ann) = (open_plant(), joined("ann"))
    _ = booked(planner, ann, 2, 20_000)
    tab = ann.open_tab("/")
    tab.click("Withdraw 20,000 L on Tue 2 Mar")
    tab.click("Go back")
    expect deliveries(planner) == [0, 20_000, 0, 0]
    tab.click("Withdraw 20,000 L on Tue 2 Mar")
    tab.click("Withdraw load")
    expect deliveries(planner) == [0, 0, 0, 0]
  })
}

test "only its hauler withdraws an offer, and a planner who then accepts it is told" {
  play(() => {
    (planner, ann) = (open_plant(), joined("ann"))
    deal = offered(ann, 2, 20_000)
    withdrawing = Server.hauling.withdraw(Seen.of(deal))
    expect joined("bo").send(withdrawing) fails e and e.kind is :not_found
    expect planner.send(withdrawing) fails e and e.kind is :forbidden
    ann.send(withdrawing)
    expect planner.send(accepting(deal)) fails e
      and e.message == "The hauler has withdrawn that load."
  })
}

test "a load isn't signed for early, and a hauler can't sign for it or cancel it" {
  play(() => {
    (planner, ann) = (open_plant(), joined("ann"))
    seen = Seen.of(booked(planner, ann, 2, 20_000))
    signing = Server.planning.confirm_delivery(seen)
    expect planner.send(signing) fails e and e.message == "That load isn't due yet."
    wait(24h)
    expect ann.send(signing) fails e and e.kind is :forbidden
    expect ann.send(Server.planning.cancel(seen)) fails e and e.kind is :forbidden
  })
}

test "disabling a hauler declines their open offers, and leaves their booked loads" {
  play(() => {
    (planner, (ann, ann_id)) = (open_plant(), invited("ann"))
    _ = (offered(ann, 2, 10), booked(planner, ann, 3, 20), offered(joined("bo"), 4, 30))
    planner.send(Server.people.set_disabled(ann_id, true))
    expect cards(planner).map(card => card.deal.liters) == [20, 30]
  })
}
