// "Suggest loads", from the planner's screen to the search and back.
import calls { Seen }
import random
import test_tabs { BrowserTab, css }
import server/scenarios { anonymous, checkpoint, kill, start, wait }
import ../share/units { Money }
import ./board
import ./helpers/loads { accepting, accepting_all, booked, offered, proposed, waiting }
import ./helpers/mailbox { mails }
import ./helpers/market { Market, open_market, summary, toggle, tried }
import ./helpers/sample_plant { change_settings, open_plant, sample_setup, set_reserve }
import ./helpers/screens { charted, figures }
import ./helpers/users { invited, joined }
import ./history
import ./main { play }
import ./moving
import ./people
import ./picking
import ./plain_tank { PlainLoad, PlainOffer, PlainTank }
import ./planning
import ./tank { Setup }

with scenarios, test_tabs

// Returns the letters of the offers that are picked.
fn suggested(tab: BrowserTab) -> Text {
  wait(15s)
  tab.click("Suggest loads")
  tried(tab)
}

test "the cheapest set replaces the pick, and once it's booked, nothing more would help" {
  play(() => {
    Market { planner, a, b, c, d, e, .. } = open_market()
    (tab, since) = (planner.open_tab("/"), checkpoint())
    toggle(tab, [a, e])
    expect suggested(tab) == "BC" and waiting(planner) == [a, b, c, d, e]
    expect summary(tab)
      == ["2 loads, 95,000 L, $520.00", "Nothing still needed in the next 14 days"]

    tab.click("Accept all")
    expect charted(tab, 14) == "Sun 14 Mar: 10,000 L for washing, 0 L left"
    wait(1m)
    expect mails("ann", since) == ["Admin booked 45,000 L from ann for Tue 9 Mar."]
    expect mails("bo", since) == ["Admin booked 50,000 L from bo for Fri 5 Mar."]
    expect waiting(planner) == [a, d, e]

    toggle(tab, [d])
    expect suggested(tab) == "" and tab.is_visible("No waiting offer would help.")
  })
}

test "the suggestion keeps the reserve as far as it can" {
  play(() => {
    planner = open_market().planner
    tab = planner.open_tab("/")
    set_reserve(planner, 10_000)
    expect suggested(tab) == "AC" and summary(tab)[0] == "2 loads, 105,000 L, $550.00"
    expect summary(tab).last() == "No day in the next 14 ends below the reserve"

    set_reserve(planner, 20_000)
    expect suggested(tab) == "ACD" and summary(tab)[0] == "3 loads, 135,000 L, $690.00"
    expect summary(tab).last() == "Wed 3 Mar ends below the reserve"
    expect figures(tab)[4] == "95,000 L"
  })
}

test "the suggestion leaves room for a load that's booked after the window" {
  play(() => {
    Market { planner, bo, d, .. } = open_market()
    set_reserve(planner, 20_000)
    _ = booked(planner, bo, 15, 80_000)
    tab = planner.open_tab("/")
    expect suggested(tab) == "AC" and summary(tab)[0] == "2 loads, 105,000 L, $550.00"
    toggle(tab, [d])
    expect summary(tab)[1] == "Overflows by 20,000 L from Mon 15 Mar"
  })
}

test "an offer that's with its hauler isn't suggested, and a shortage may be left" {
  play(() => {
    Market { planner, a, b, c, .. } = open_market()
    (tab, moved) = (planner.open_tab("/"), proposed(planner, c, 8))
    expect suggested(tab) == "AE" and summary(tab)[0] == "2 loads, 120,000 L, $630.00"

    planner.send(Server.moving.retract(Seen.of(moved)))
    for deal in [a, b] { planner.send(Server.planning.decline(Seen.of(deal))) }
    expect suggested(tab) == "CD"
    expect summary(tab) == ["2 loads, 75,000 L, $390.00", "Still needed: 35,000 L from Fri 5 Mar"]
  })
}

test "an offer is suggested from today to the window's last day, and once its proposal lapses" {
  play(() => {
    (planner, ann) = (open_plant(Setup { ..sample_setup, level: 0 }), joined("ann"))
    change_settings(planner, it => { it.planning_days = 3 })
    deals = [1, 2, 3, 4, 5].map(day => offered(ann, day, 1_000))
    _ = proposed(planner, deals[2], 1)
    expect planner.send(Server.picking.suggest()) == [0, 1].map(at => deals[at].id)

    _ = proposed(planner, deals[0], 3)
    wait(24h)
    expect planner.send(Server.picking.suggest()) == [1, 2, 3].map(at => deals[at].id)
  })
}

test "a planner's own offer is only suggested to the other planners" {
  play(() => {
    Market { planner, b, c, .. } = open_market()
    (cy, cy_id) = invited("cy")
    own = offered(cy, 5, 95_000, 1)
    planner.send(Server.people.set_role(cy_id, :planner))
    expect planner.send(Server.picking.suggest()) == [own.id]
    expect cy.send(Server.picking.suggest()) == [b.id, c.id]
  })
}

test "a tie goes the same way for each planner, and after a restart" {
  play(() => {
    (planner, ann, (pia, _)) = (open_plant(), joined("ann"), invited("pia", :planner))
    deals = List.filled_by(3, _ => offered(ann, 5, 95_000))
    expect planner.send(Server.picking.suggest()) == [deals[0].id]
    kill()
    start([])
    expect pia.send(Server.picking.suggest()) == [deals[0].id]
  })
}

test "a search that's too long is refused, and the pick stays as it was" {
  set_time_limit(2m)
  play(() => {
    (planner, ann) = (open_plant(Setup { ..sample_setup, capacity: 1_000_000 }), joined("ann"))
    deals = List.filled_by(19, power => offered(ann, 4, 1 << power))
    tab = planner.open_tab("/")
    toggle(tab, deals[..1])
    expect suggested(tab) == "A" and summary(tab)[0] == "1 load, 1 L, $100.00"
    expect tab.has_text(css("body"), "There are too many offers to compare.")
  })
}

test "a hauler gets no suggestion and books no pick, and sees nothing of a planner's" {
  play(() => {
    Market { planner, ann, a, c, .. } = open_market()
    set_reserve(planner, 20_000)
    cab = ann.open_tab("/")
    toggle(cab, [a])
    expect cab.is_visible("Reserve 20,000 L")
    expect not cab.is_visible("Suggest loads") and not cab.is_visible("Accept all")
    expect ann.send(Server.picking.suggest()) fails e and e.kind is :forbidden
    expect ann.send(accepting_all([a, c])) fails e and e.kind is :forbidden
    expect anonymous().send(Server.picking.suggest()) fails e and e.kind is :signed_out

    (screen, shown) = (cab.screen(), ann.send(Server.board.current()))
    expect suggested(planner.open_tab("/")) == "ACD"
    wait(15s)
    expect cab.screen() == screen and ann.send(Server.board.current()) == shown
    expect ann.send(Server.history.latest()).is_empty()
  })
}

// Some offers are booked, some are with their hauler, and some expire or are after the window.
test "the server suggests as well as the plain tank does by trying every set" (seed: u32) {
  set_time_limit(3m)
  play(() => {
    var dice = random.new(seed), tank = PlainTank {}, offers = Map<Text, PlainOffer>()
    (planner, ann) = (open_plant(), joined("ann"))
    (window, reserve) = (5 + dice.below(8), dice.below(4) * 10_000)
    change_settings(planner, it => { (it.planning_days, it.reserve) = (window, reserve) })
    for _ in 0..9 {
      (day, liters, dollars) = (dice.below(15), 5_000 + dice.below(12) * 5_000, dice.below(6) * 100)
      deal = offered(ann, day + 1, liters, Money.units(dollars * 100))
      fate = dice.below(8)
      if fate == 0 and tank.book(PlainLoad { id: deal.id, day, liters }) {
        planner.send(accepting(deal))
      } else if fate == 1 {
        _ = proposed(planner, deal, 31)
      } else {
        offers[deal.id] = PlainOffer { day, liters, cents: dollars * 100 }
      }
    }

    tank.today = dice.below(3)
    wait(24h * tank.today)
    offers.retain((_, offer) => tank.today <= offer.day < tank.today + window)
    ids = planner.send(Server.picking.suggest())
    set = ids.map(id => offers.get(id) else panic("that one can't be suggested"))
    expect tank.score(set, window, reserve) == tank.best_score(offers.values(), window, reserve)

    planner.send(accepting_all(waiting(planner).filter(deal => ids.has(deal.id))))
    expect planner.send(Server.picking.suggest()).is_empty()
  })
}
