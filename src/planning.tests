import tasks
import test_tabs { css }
import server/scenarios { wait }
import ./helpers/loads { accepting, booked, cards, latest, offered }
import ./helpers/sample_plant { open_plant, sample_setup }
import ./helpers/screens { charted, figures, marks }
import ./helpers/users { invited, joined }
import ./main { play }
import ./people
import ./tank { Setup }

with scenarios

test "accepting a load raises the level, and marks the other offers afresh" with test_tabs {
  play(() => {
    (planner, ann) = (open_plant(), joined("ann"))
    _ = (offered(ann, 2, 20_000), offered(ann, 5, 95_000), offered(ann, 12, 30_000))
    tab = planner.open_tab("/")
    expect marks(tab) == ["Prevents a shortage", "Prevents a shortage", "Prevents a shortage"]
    expect tab.is_visible("Accept 20,000 L on Tue 2 Mar")

    tab.click("Accept 95,000 L on Fri 5 Mar")
    expect charted(tab, 5) == "Fri 5 Mar: 95,000 L in, 10,000 L for washing, 90,000 L left"
    expect figures(tab)[2..5] == ["Mon 15 Mar", "In 14 days", "0 L"]
    expect marks(tab) == ["Overflows", "Fits"]
    expect tab.texts(css(".reason"))
      == ["Spills 20,000 L from Fri 5 Mar", "Covers no shortage in the next 14 days"]
    expect not tab.is_visible("Accept 20,000 L on Tue 2 Mar")

    tab.click("Decline 20,000 L on Tue 2 Mar")
    tab.click("Decline load")
    expect tab.is_visible("To decide (1)")
    tab.click("Booked (1)")
    expect tab.texts(css(".offer h3")) == ["95,000 L on Fri 5 Mar"]
  })
}

test "the server refuses a load that would overflow on its day, or on a later one" {
  play(() => {
    (planner, ann) = (open_plant(), joined("ann"))
    expect planner.send(accepting(offered(ann, 1, 55_001))) fails e
      and e.message == "That load would overflow the tank by 1 L, starting on Mon 1 Mar."
    _ = booked(planner, ann, 4, 85_000)
    expect planner.send(accepting(offered(ann, 2, 500))) fails e
      and e.message == "That load would overflow the tank by 500 L, starting on Thu 4 Mar."
  })
}

test "an overflow counts even if it's long after the planning window" {
  play(() => {
    (planner, ann) = (open_plant(Setup { ..sample_setup, daily_need: 0 }), joined("ann"))
    _ = booked(planner, ann, 31, 55_000)
    expect planner.send(accepting(offered(ann, 1, 1))) fails e and e.message.contains("Wed 31 Mar")
  })
}

test "planners race to accept five loads when there's room for two, and exactly two are booked" {
  play(() => {
    (planners, ann) = ([open_plant(), invited("pia", :planner).0], joined("ann"))
    deals = List.filled_by(5, _ => offered(ann, 1, 25_000))
    simulate(only: [], () => {
      replies = tasks.map_index(5, i => planners[i % 2].post_call(accepting(deals[i])))
      expect replies.count(reply => reply.status() == 200) == 2
    })

    expect cards(ann).count(card => card.deal.stage is :booked) == 2
  })
}

test "a planner is told if a colleague has just covered the same shortage" with test_tabs {
  play(() => {
    (planner, ann) = (open_plant(Setup { ..sample_setup, daily_need: 4_000 }), joined("ann"))
    (first, second) = (offered(ann, 8, 20_000), offered(ann, 9, 20_000))
    tab = invited("pia", :planner).0.open_tab("/")
    tab.set_network(:late_request(2s))
    tab.click("Accept 20,000 L on Tue 9 Mar")
    planner.send(accepting(first))
    tab.set_network(:ok)
    wait(5s)
    expect tab.has_text(css("body"), "That shortage has just been covered.")
    expect marks(tab) == ["Fits"]
    tab.click("Accept 20,000 L on Tue 9 Mar")
    expect latest(ann, second).stage is :booked
  })
}

test "an offer can't be accepted twice, after its day, or at a price that it doesn't have" {
  play(() => {
    (planner, ann) = (open_plant(), joined("ann"))
    (deal, stale) = (offered(ann, 2, 10), offered(ann, 1, 10))
    expect planner.send(accepting(Deal { ..deal, price: 1 })) fails e
      and e.code == "changed_elsewhere"
    planner.send(accepting(deal))
    expect planner.send(accepting(deal)) fails e and e.message == "That load is already booked."
    wait(24h)
    expect planner.send(accepting(stale)) fails e and e.message == "That offer's date has passed."
  })
}

test "a hauler can't decide their own offer, even after becoming a planner" {
  play(() => {
    (planner, (ann, ann_id)) = (open_plant(), invited("ann"))
    deal = offered(ann, 2, 10)
    expect ann.send(accepting(deal)) fails e and e.kind is :forbidden
    expect ann.send(Server.planning.decline(Seen.of(deal))) fails e and e.kind is :forbidden
    planner.send(Server.people.set_role(ann_id, :planner))
    expect cards(ann)[0].actions == [:withdraw]
    expect ann.send(accepting(deal)) fails e and e.message == "You can't decide on your own offer."
  })
}

test "a load is booked once, even if the server crashes or its disk fails" {
  play(() => {
    (planner, ann) = (open_plant(), joined("ann"))
    deal = offered(ann, 2, 20_000)
    same_call = planner.with_header("idempotency-key", "accept")
    _ = simulate(() => same_call.post_call(accepting(deal)))
    same_call.send(accepting(deal))
    expect latest(ann, deal).stage is :booked
  })
}
