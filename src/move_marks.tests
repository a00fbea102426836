// How a proposed date is marked, in the calendar and on the cards.
import test_tabs { BrowserTab, css }
import server/scenarios { TestClient, wait }
import ../share/verdict { Mark }
import ./helpers/loads { booked, latest, offered, proposed }
import ./helpers/sample_plant { march, open_plant }
import ./helpers/users { joined }
import ./main { play }

with scenarios, test_tabs

// The mark and its reason, which have to be the same on both cards.
fn proposal_mark(planner: TestClient, hauler: TestClient) -> List<Text> {
  (office, cab) = (planner.open_tab("/"), hauler.open_tab("/"))
  office.click("With haulers (1)")
  mark = office.texts(css(".proposal .verdict > *"))
  expect cab.texts(css(".proposal .verdict > *")) == mark
  mark
}

fn days_marked(tab: BrowserTab, label: Str) -> List<Text> {
  tab.texts(css(".day:has([aria-description$='{label}']) b"))
}

test "moving a booked load past a shortage is warned of, and can still be agreed to" {
  play(() => {
    (planner, ann) = (open_plant(), joined("ann"))
    deal = booked(planner, ann, 4, 60_000)
    office = planner.open_tab("/")
    office.click("Booked (1)")
    office.click("Propose a date for 60,000 L on Thu 4 Mar")
    expect days_marked(office, "Overflows") == ["1 Mar"]
    expect days_marked(office, "Fits") == ["2", "3", "4", "5"] and office.is_disabled("Thu 4 Mar")
    expect days_marked(office, "Causes a shortage") == office.texts(css(".day b"))[5..]
    expect office.texts(css(".key .badge")) == Mark.all.map(mark => Text(mark.label))
    office.click("Wed 10 Mar")
    office.click("Send proposal")
    expect proposal_mark(planner, ann)
      == ["Causes a shortage", "Leaves 45,000 L short from Fri 5 Mar"]

    ann.open_tab("/").click("Agree to Wed 10 Mar")
    expect latest(ann, deal).day == march(10) and latest(ann, deal).stage is :booked
  })
}

test "a booked load's move is marked against its keeping its date" {
  play(() => {
    (planner, ann) = (open_plant(), joined("ann"))
    deal = proposed(planner, booked(planner, ann, 8, 60_000), 5)
    expect proposal_mark(planner, ann) == ["Prevents a shortage", "Covers 25,000 L from Fri 5 Mar"]
    _ = proposed(planner, deal, 9)
    expect proposal_mark(planner, ann)
      == ["Causes a shortage", "Leaves 10,000 L short from Mon 8 Mar"]
  })
}

test "a move's shortage counts even if it's after the planning window" {
  play(() => {
    (planner, ann) = (open_plant(), joined("ann"))
    _ = proposed(planner, booked(planner, ann, 20, 60_000), 23)
    expect proposal_mark(planner, ann)
      == ["Causes a shortage", "Leaves 30,000 L short from Sat 20 Mar"]
  })
}

test "a move that changes no shortage fits" {
  play(() => {
    (planner, ann) = (open_plant(), joined("ann"))
    _ = proposed(planner, booked(planner, ann, 4, 60_000), each(2, 5))
    expect proposal_mark(planner, ann) == ["Fits", "Changes no shortage between the two dates"]
  })
}

test "a waiting offer's new date is marked against its never coming" {
  play(() => {
    (planner, ann) = (open_plant(), joined("ann"))
    _ = proposed(planner, offered(ann, 4, 60_000), 10)
    expect proposal_mark(planner, ann) == ["Prevents a shortage", "Covers 50,000 L from Wed 10 Mar"]
    tab = planner.open_tab("/")
    tab.click("With haulers (1)")
    tab.click("Propose a date for 60,000 L on Thu 4 Mar")
    expect days_marked(tab, "Prevents a shortage") == tab.texts(css(".day b"))[1..]
    expect tab.texts(css(".key .badge")) == ["Prevents a shortage", "Fits", "Overflows"]
  })
}

test "so is a booked load's, once its day has passed" {
  play(() => {
    (planner, ann) = (open_plant(), joined("ann"))
    _ = proposed(planner, booked(planner, ann, 1, 50_000), 12)
    expect proposal_mark(planner, ann)
      == ["Causes a shortage", "Leaves 50,000 L short from Fri 5 Mar"]
    wait(24h)
    expect proposal_mark(planner, ann) == ["Prevents a shortage", "Covers 40,000 L from Fri 12 Mar"]
  })
}
