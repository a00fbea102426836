// The list of loads that are in the way, as it's shown on the cards.
import calls { Seen }
import test_tabs { BrowserTab, css }
import server/scenarios { TestClient, wait }
import ./hauling
import ./helpers/loads { accepting, agreeing, booked, offered, proposed }
import ./helpers/sample_plant { open_plant, read_gauge }
import ./helpers/users { invited, joined }
import ./main { play }
import ./people
import ./planning

with scenarios, test_tabs

// The sample plant, with two loads booked.
data Yard { planner: TestClient, ann: TestClient, bo: TestClient, cy: TestClient, p: Deal, q: Deal }

fn open_yard() -> Yard {
  (planner, ann, bo, cy) = (open_plant(), joined("ann"), joined("bo"), joined("cy"))
  (p, q) = (booked(planner, ann, 4, 50_000, 260), booked(planner, bo, 8, 40_000, 220))
  Yard { planner, ann, bo, cy, p, q }
}

const heading = "In the way"
const p_line = "50,000 L on Thu 4 Mar from ann, $260.00"
const q_line = "40,000 L on Mon 8 Mar from bo, $220.00"

// The reason for each mark on the screen, and each line of each list, from top to bottom.
fn findings(tab: BrowserTab) -> List<Text> {
  tab.texts(css(".reason, .in-the-way h4, .in-the-way li, .in-the-way p"))
}

test "an offer that overflows lists each load whose canceling would make room for it" {
  play(() => {
    Yard { planner, cy, .. } = open_yard()
    _ = (offered(cy, 5, 40_000), offered(cy, 5, 35_000))
    expect findings(planner.open_tab("/")) == [
      "Spills 5,000 L from Mon 8 Mar",
      heading,
      p_line,
      q_line,
      "Covers 5,000 L from Sun 14 Mar",
    ]
  })
}

test "a load whose canceling wouldn't be enough isn't listed" {
  play(() => {
    Yard { planner, cy, p, .. } = open_yard()
    deal = offered(cy, 5, 60_000)
    tab = planner.open_tab("/")
    expect findings(tab) == ["Spills 25,000 L from Fri 5 Mar", heading, p_line]

    _ = planner.send(Server.planning.cancel(Seen.of(p)))
    wait(5s)
    expect tab.is_visible("Prevents a shortage") and not tab.is_visible(heading)
    planner.send(accepting(deal))
  })
}

test "a load is listed if the offer would then just fit, and not if it's a liter over" {
  play(() => {
    Yard { planner, cy, .. } = open_yard()
    _ = (offered(cy, 5, 85_000), offered(cy, 5, 85_001))
    expect findings(planner.open_tab("/"))
      == ["Spills 50,000 L from Fri 5 Mar", heading, p_line, "Spills 50,001 L from Fri 5 Mar"]
  })
}

test "a load counts on the date that it's booked for, until its hauler agrees to another" {
  play(() => {
    Yard { planner, bo, cy, q, .. } = open_yard()
    _ = offered(cy, 5, 40_000)
    moving = proposed(planner, q, 9)
    tab = planner.open_tab("/")
    expect findings(tab) == ["Spills 5,000 L from Mon 8 Mar", heading, p_line, q_line]

    bo.send(agreeing(moving))
    wait(5s)
    expect findings(tab) == ["Covers 5,000 L from Sun 14 Mar"]
  })
}

test "the earliest three are listed, the larger first within a day, and the rest are counted" {
  play(() => {
    (planner, ann) = (open_plant(), joined("ann"))
    for (day, liters) in [(2, 10_000), (3, 8_000), (3, 12_000), (5, 10_000), (6, 10_000)] {
      _ = booked(planner, ann, day, liters)
    }

    _ = offered(joined("cy"), 7, 70_000)
    expect findings(planner.open_tab("/")) == [
      "Spills 5,000 L from Sun 7 Mar",
      heading,
      "10,000 L on Tue 2 Mar from ann, $100.00",
      "12,000 L on Wed 3 Mar from ann, $100.00",
      "8,000 L on Wed 3 Mar from ann, $100.00",
      "and 2 more",
    ]
  })
}

test "a tie goes to the load that was offered first, and just three leave none to count" {
  play(() => {
    (planner, ann, bo) = (open_plant(), joined("ann"), joined("bo"))
    deals = [offered(bo, 2, 10_000, 20), offered(ann, 2, 10_000, 30), offered(bo, 2, 10_000, 10)]
    for deal in deals.reversed() { planner.send(accepting(deal)) }
    _ = offered(ann, 2, 40_000)
    expect findings(planner.open_tab("/")) == [
      "Spills 5,000 L from Tue 2 Mar",
      heading,
      "10,000 L on Tue 2 Mar from bo, $20.00",
      "10,000 L on Tue 2 Mar from ann, $30.00",
      "10,000 L on Tue 2 Mar from bo, $10.00",
    ]
  })
}

test "today's load is in the way until it's signed for, or its day has passed" {
  play(() => {
    planner = open_plant()
    load = booked(planner, joined("ann"), 1, 30_000)
    _ = offered(joined("cy"), 2, 40_000)
    tab = planner.open_tab("/")
    expect findings(tab)
      == ["Spills 5,000 L from Tue 2 Mar", heading, "30,000 L on Mon 1 Mar from ann, $100.00"]

    match each(0, 1, 2) {
      0 => planner.send(Server.planning.confirm_delivery(Seen.of(load)))
      1 => read_gauge(planner, 75_000, [load.id])
      else => wait(16h)
    }

    wait(5s)
    expect findings(tab) == ["Spills 5,000 L from Tue 2 Mar"]
  })
}

test "a hauler's own load is listed on their board, until they withdraw it" {
  play(() => {
    (planner, ann) = (open_plant(), joined("ann"))
    p = booked(planner, ann, 4, 50_000, 260)
    _ = offered(ann, 5, 60_000)
    tab = ann.open_tab("/")
    expect findings(tab) == ["Spills 15,000 L from Fri 5 Mar", heading, p_line]

    ann.send(Server.hauling.withdraw(Seen.of(p)))
    wait(5s)
    expect findings(tab) == ["Covers 60,000 L from Fri 5 Mar"]
  })
}

test "a hauler's list neither names nor counts another hauler's load" {
  play(() => {
    Yard { bo, cy, .. } = open_yard()
    _ = (offered(bo, 5, 40_000), offered(cy, 5, 40_000))
    expect findings(bo.open_tab("/")) == ["Spills 5,000 L from Mon 8 Mar", heading, q_line]
    expect findings(cy.open_tab("/")) == ["Spills 5,000 L from Mon 8 Mar"]
  })
}

test "a hauler who is made a planner sees every load in the way, for as long as they are one" {
  play(() => {
    Yard { planner, .. } = open_yard()
    (dee, dee_id) = invited("dee")
    _ = offered(dee, 5, 40_000)
    tab = dee.open_tab("/")
    planner.send(Server.people.set_role(dee_id, :planner))
    wait(5s)
    expect findings(tab) == ["Spills 5,000 L from Mon 8 Mar", heading, p_line, q_line]

    planner.send(Server.people.set_role(dee_id, :hauler))
    wait(5s)
    expect findings(tab) == ["Spills 5,000 L from Mon 8 Mar"]
  })
}

test "an offer with a proposal lists what's in the way of its own date, until that has passed" {
  play(() => {
    Yard { planner, cy, .. } = open_yard()
    _ = proposed(planner, offered(cy, 1, 45_000), 12)
    tab = planner.open_tab("/")
    tab.click("With haulers (1)")
    proposal = "Covers 5,000 L from Sun 14 Mar"
    expect findings(tab) == ["Spills 10,000 L from Thu 4 Mar", heading, p_line, proposal]

    // The planning window then has one more day of shortage in it.
    wait(16h)
    expect findings(tab) == ["Covers 15,000 L from Sun 14 Mar"]
  })
}

test "a proposed date that overflows has no list" {
  play(() => {
    (planner, ann) = (open_plant(), joined("ann"))
    _ = proposed(planner, offered(ann, 12, 60_000), 5)
    _ = booked(planner, ann, 4, 50_000)
    expect findings(ann.open_tab("/"))
      == ["Covers 30,000 L from Fri 12 Mar", "Spills 15,000 L from Fri 5 Mar"]
  })
}

test "if the tank is already set to overflow, a load is listed if the offer would then add nothing" {
  play(() => {
    (planner, ann) = (open_plant(), joined("ann"))
    _ = (booked(planner, ann, 1, 30_000), booked(planner, ann, 9, 60_000, 260))
    read_gauge(planner, 100_000)
    _ = offered(ann, 8, 30_000)

    // Canceling today's load would stop today's spill, but make no room next week.
    expect findings(planner.open_tab("/"))
      == ["Spills 10,000 L from Tue 9 Mar", heading, "60,000 L on Tue 9 Mar from ann, $260.00"]
  })
}

test "the list stays within its card on a phone, however long a name is" {
  set_time_limit(2m)
  play(() => {
    (planner, hauler) = (open_plant(), joined("w".repeat(60)))
    _ = (booked(planner, hauler, 4, 50_000, 1_000_000_000), offered(hauler, 5, 60_000))
    tab = planner.open_tab("/")
    tab.resize(320, 700)
    (card, name) = (tab.bounding_box(css(".offer")), tab.bounding_box(css(".in-the-way bdi")))
    expect card.x + card.width <= 320.0
    expect name.x >= card.x and name.x + name.width <= card.x + card.width
  })
}
