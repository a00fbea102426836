import tasks
import test_tabs { css }
import server/scenarios { checkpoint, wait }
import ./hauling
import ./helpers/loads { accepting, accepting_all, booked, offered, proposed, waiting }
import ./helpers/mailbox { mails }
import ./helpers/market { Market, open_market, summary, toggle, tried }
import ./helpers/sample_plant { set_reserve }
import ./helpers/screens { charted, figures }
import ./helpers/users { invited }
import ./main { play }
import ./people
import ./planning

with scenarios, test_tabs

test "a planner tries several offers at once, and sees what they come to" {
  play(() => {
    Market { planner, a, b, d, .. } = open_market()
    (tab, colleagues) = (planner.open_tab("/"), invited("pia", :planner).0.open_tab("/"))
    expect summary(tab).is_empty()
    toggle(tab, [a, b])
    expect summary(tab) == [
      "2 loads, 110,000 L, $570.00",
      "Overflows by 15,000 L from Fri 5 Mar",
      "Nothing still needed in the next 14 days",
    ]

    expect charted(tab, 5)
      == "Fri 5 Mar: 50,000 L in, 15,000 L spilled, 10,000 L for washing, 90,000 L left"

    toggle(tab, [b, d])
    expect summary(tab) == ["2 loads, 90,000 L, $440.00", "Still needed: 5,000 L from Sun 14 Mar"]
    expect charted(tab, 14) == "Sun 14 Mar: 10,000 L for washing, 5,000 L short"
    expect tried(tab) == "AD" and tab.is_visible("With 2 loads") and figures(tab)[4] == "95,000 L"
    wait(15s)
    expect tried(colleagues) == "" and summary(colleagues).is_empty()

    tab.click(css(".pick summary"))
    expect tab.texts(css(".pick li small")) == ["$300.00 from ann", "$140.00 from bo"]
    tab.click("Leave out 60,000 L on Thu 4 Mar")
    expect summary(tab) == ["1 load, 30,000 L, $140.00", "Still needed: 65,000 L from Fri 5 Mar"]
    tab.click("Clear")
    expect tried(tab) == "" and summary(tab).is_empty() and tab.count(css(".trial")) == 0
  })
}

test "the summary names the first day that ends below the reserve" {
  play(() => {
    Market { planner, a, c, .. } = open_market()
    set_reserve(planner, 10_000)
    tab = planner.open_tab("/")
    toggle(tab, [a])
    expect summary(tab).last() == "Wed 10 Mar ends below the reserve"
    toggle(tab, [c])
    expect summary(tab).last() == "No day in the next 14 ends below the reserve"
  })
}

test "an offer drops out of the pick once it's no longer waiting" {
  play(() => {
    Market { planner, ann, a, b, c, d, e, .. } = open_market()
    wait(86h + 50m)  // until just before the end of A's day
    tab = planner.open_tab("/")
    toggle(tab, [a, b, c, d, e])
    ann.send(Server.hauling.withdraw(Seen.of(c)))
    planner.send(Server.planning.decline(Seen.of(b)))
    planner.send(accepting(d))
    _ = proposed(planner, e, 12)
    wait(15s)
    expect summary(tab)[0] == "2 loads, 120,000 L, $630.00"
    wait(15m)
    expect summary(tab)[0] == "1 load, 60,000 L, $330.00"
  })
}

test "the chart stretches to show the day that a pick overflows on" {
  play(() => {
    Market { planner, bo, a, e, .. } = open_market()
    _ = booked(planner, bo, 16, 90_000)
    tab = planner.open_tab("/")
    toggle(tab, [a])
    expect tab.count(css(".plot li")) == 14
    toggle(tab, [e])
    expect tab.count(css(".plot li")) == 16 and tab.count(css(".spill")) == 1
  })
}

test "a hauler still tries one offer at a time" {
  play(() => {
    Market { ann, a, c, .. } = open_market()
    tab = ann.open_tab("/")
    toggle(tab, [a, c])
    expect tried(tab) == "C" and summary(tab).is_empty()
    expect charted(tab, 9) == "Tue 9 Mar: 45,000 L in, 10,000 L for washing, 35,000 L left"
    toggle(tab, [c])
    expect tab.count(css(".trial")) == 0
  })
}

test "on a phone, the summary stays in view, clear of the nav, the chart and a refusal" {
  set_time_limit(2m)
  play(() => {
    Market { planner, a, b, .. } = open_market()
    set_reserve(planner, 20_000)
    tab = planner.open_tab("/")
    tab.resize(360, 700)
    toggle(tab, [a, b])
    (pick, nav) = (tab.bounding_box(css(".pick")), tab.bounding_box(css("nav")))
    expect pick.y > 350.0 and pick.y + pick.height <= nav.y
    expect not tab.overflows_horizontally(css("html"))

    tab.click("Chart")
    wait(1s)
    plot = tab.bounding_box(css(".plot"))
    expect plot.y >= 0.0 and plot.y + plot.height <= tab.bounding_box(css(".pick")).y

    tab.click("Accept all")
    refusal = tab.bounding_box(css("#notices"))
    expect refusal.y >= 0.0 and refusal.y + refusal.height <= tab.bounding_box(css(".pick")).y
  })
}

test "accepting all books each load with its own news and mail, and leaves the other offers" {
  play(() => {
    Market { planner, a, b, c, d, e, .. } = open_market()
    (tab, since) = (planner.open_tab("/"), checkpoint())
    toggle(tab, [a, b, c, a])
    tab.click("Accept all")
    expect tab.is_visible("Booked 2 loads.") and summary(tab).is_empty()
    expect charted(tab, 14) == "Sun 14 Mar: 10,000 L for washing, 0 L left"
    expect waiting(planner) == [a, d, e]

    wait(1m)
    (for_ann, for_bo) = (
      "Admin booked 45,000 L from ann for Tue 9 Mar",
      "Admin booked 50,000 L from bo for Fri 5 Mar",
    )
    expect planner.send(Server.history.latest()).map(news => news.text) == [for_ann, for_bo]
    expect mails("ann", since) == ["{for_ann}."] and mails("bo", since) == ["{for_bo}."]
  })
}

test "a pick that overflows is refused, though each load fits alone" {
  play(() => {
    Market { planner, a, b, c, d, e, .. } = open_market()
    tab = planner.open_tab("/")
    toggle(tab, [a, b])
    tab.click("Accept all")
    expect tab.has_text(
      css("body"),
      "Nothing was booked. The pick would overflow the tank by 15,000 L from Fri 5 Mar.",
    )
    expect waiting(planner) == [a, b, c, d, e] and tried(tab) == "AB"
  })
}

test "a pick is refused if an offer was withdrawn after it was shown" {
  play(() => {
    Market { planner, ann, a, b, c, d, e, .. } = open_market()
    (tab, since) = (planner.open_tab("/"), checkpoint())
    toggle(tab, [b, c])
    tab.set_network(:late_request(2s))
    tab.click("Accept all")
    ann.send(Server.hauling.withdraw(Seen.of(c)))
    tab.set_network(:ok)
    wait(5s)
    expect tab.has_text(
      css("body"),
      "Nothing was booked, because of 45,000 L on Tue 9 Mar. The hauler has withdrawn that load.",
    )

    wait(1m)
    expect waiting(planner) == [a, b, d, e] and since.outgoing_calls("MAIL").is_empty()
    expect tried(tab) == "B"
    tab.click("Accept all")
    expect waiting(planner) == [a, d, e]
  })
}

test "a planner whose pick has just lost an offer is stopped once, unless they've picked again" {
  play(() => {
    Market { planner, ann, b, c, d, .. } = open_market()
    tab = planner.open_tab("/")
    toggle(tab, [b, c])
    ann.send(Server.hauling.withdraw(Seen.of(c)))
    wait(15s)
    if each(false, true) {
      toggle(tab, [d])
    } else {
      tab.click("Accept all")
      expect waiting(planner).has(b) and tried(tab) == "B"
    }

    tab.click("Accept all")
    expect not waiting(planner).has(b)
  })
}

test "a planner is told if their pick now covers less, and can accept again" {
  play(() => {
    Market { planner, bo, a, b, c, d, e, .. } = open_market()
    (further, tab) = (offered(bo, 12, 20_000), invited("pia", :planner).0.open_tab("/"))
    toggle(tab, [b, c])
    tab.set_network(:late_request(2s))
    tab.click("Accept all")
    planner.send(accepting(further))
    tab.set_network(:ok)
    wait(5s)
    expect tab.has_text(css("body"), "The pick now covers 75,000 L of shortage, and not 95,000 L.")
    expect waiting(planner) == [a, b, c, d, e]
    tab.click("Accept all")
    expect waiting(planner) == [a, d, e] and not tab.has_text(css("body"), "Nothing was booked")
  })
}

test "a pick that covers more than was shown is booked" {
  play(() => {
    Market { planner, a, b, c, d, e, .. } = open_market()
    expect planner.send(accepting_all([b, c], 95_001)) fails e1 and e1.kind is :invalid
    planner.send(accepting_all([c, b], 94_999))
    expect waiting(planner) == [a, d, e]
  })
}

test "nothing is booked if an offer has changed, is there twice, or is the planner's own" {
  play(() => {
    Market { planner, b, c, d, .. } = open_market()
    (cy, cy_id) = invited("cy")
    own = offered(cy, 12, 1_000)
    planner.send(Server.people.set_role(cy_id, :planner))
    _ = proposed(planner, c, 8)
    wait(1m)
    (before, since) = (waiting(planner), checkpoint())

    for changed in [c, Deal { ..d, price: 1 }] {
      expect planner.send(accepting_all([b, changed])) fails e and e.code == "changed_elsewhere"
    }

    expect planner.send(accepting_all([d, d])) fails e
      and e.message == "That load is already booked."
    expect cy.send(accepting_all([b, own])) fails e
      and e.message.ends_with("1,000 L on Fri 12 Mar. You can't decide on your own offer.")
    wait(1m)
    expect waiting(planner) == before and since.outgoing_calls("MAIL").is_empty()
  })
}

test "planners race to book picks that don't fit together, and just one is booked whole" {
  play(() => {
    Market { planner, a, b, c, d, e, .. } = open_market()
    planners = [planner, invited("pia", :planner).0]
    picks: List<List<Deal>> = [[d, a], [c, b], [e, a]]
    var winners = List<Int>()
    simulate(only: [], () => {
      replies = tasks.map_index(3, i => planners[i % 2].post_call(accepting_all(picks[i])))
      winners = [0, 1, 2].filter(i => replies[i].status() == 200)
    })

    expect winners.size == 1
    expect waiting(planner) == [a, b, c, d, e].filter(deal => not picks[winners[0]].has(deal))
  })
}

test "a pick is booked whole or not at all, even if the server crashes or its disk fails" {
  set_time_limit(2m)
  play(() => {
    Market { planner, a, b, c, d, e, .. } = open_market()
    same_call = planner.with_header("idempotency-key", "accept-all")
    _ = simulate(() => same_call.post_call(accepting_all([b, c])))
    expect waiting(planner) == [a, b, c, d, e] or waiting(planner) == [a, d, e]
    same_call.send(accepting_all([b, c]))
    expect waiting(planner) == [a, d, e] and planner.send(Server.history.latest()).size == 2
  })
}
