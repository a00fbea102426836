import test_tabs { css, role }
import server/scenarios { wait }
import ./helpers/loads { accepting, cards, offered }
import ./helpers/sample_plant {
  board_of, change_settings, march, open_plant, read_gauge, sample_setup, set_reserve,
}
import ./helpers/screens { figures }
import ./helpers/users { joined, signed_in }
import ./main { play }

with scenarios

test "a planner sets up the plant, while a hauler waits" with test_tabs {
  play(() => {
    (tab, haulers_tab) = (signed_in("admin").open_tab("/"), joined("ann").open_tab("/"))
    expect haulers_tab.texts(css("h1")) == ["Nothing to haul yet"]
    tab.type("Plant's name", "Dry Lake Solar")
    tab.type("Tank size", "100000")
    tab.type("Washing water per day", "10000")
    tab.type("Level now", "100001")
    tab.click("Open the board")
    expect tab.is_visible("The tank only holds 100,000 L.")

    tab.type("Level now", "100000")
    tab.click("Open the board")
    wait(15s)
    expect haulers_tab.texts(css("h1")) == ["Dry Lake Solar"]
  })
}

test "the plant is set up once, by a planner, in a real time zone" {
  play(() => {
    expect joined("ann").send(Server.tank.set_up(sample_setup)) fails e and e.kind is :forbidden
    expect open_plant(Setup { ..sample_setup, zone: "Mars" }) fails e and e.field == "zone"
    _ = open_plant()
    expect open_plant() fails e and e.message == "Another planner has already set up the plant."
  })
}

test "the day is the plant's own, and not the server's" {
  play(() => {
    planner = open_plant(Setup { ..sample_setup, zone: "Pacific/Honolulu" })
    expect board_of(planner).outlook.today == Date.of(2027, 2, 28)
    wait(1h)
    expect board_of(planner).outlook.today == march(1)
  })
}

test "a planner changes the tank's size and how far ahead to plan" with test_tabs {
  play(() => {
    tab = open_plant().open_tab("/plant")
    tab.type("Tank size", "44000")
    tab.type("Days to plan ahead", "7")
    tab.click("Save")
    expect tab.is_visible("The tank has 45,000 L in it.")
    tab.type("Tank size", "50000")
    tab.click("Save")
    tab.click("Board")
    expect figures(tab)
      == ["45,000 L", "90% full", "Fri 5 Mar", "In 4 days", "25,000 L", "For the next 7 days"]
  })
}

test "a new size needs today's level, and the currency is fixed by the first offer" {
  play(() => {
    (planner, ann) = (open_plant(Setup { ..sample_setup, currency: "EUR" }), joined("ann"))
    change_settings(planner, it => { it.currency = "USD" })
    _ = offered(ann, 2, 10)
    expect change_settings(planner, it => { it.currency = "EUR" }) fails e
      and e.message == "Loads have already been priced in USD."

    wait(24h)
    expect change_settings(planner, it => { it.capacity = 90_000 }) fails e
      and e.message == "Record today's level on the board first."
    read_gauge(planner, 35_000)
    change_settings(planner, it => { it.capacity = 90_000 })
  })
}

test "a new time zone doesn't take the plant back before its last reading" {
  play(() => {
    planner = open_plant()
    change_settings(planner, it => { it.zone = "Pacific/Honolulu" })
    expect board_of(planner).outlook.today == march(1)
  })
}

test "a time zone that would set the date back waits for today's level" with test_tabs {
  play(() => {
    (planner, ann) = (open_plant(), joined("ann"))
    deal = offered(ann, 1, 20_000)
    wait(24h)
    tab = planner.open_tab("/plant")
    tab.type("Time zone", "Honolulu")
    wait(1s)
    tab.click(role(:option, "Pacific/Honolulu"))
    tab.click("Save")
    expect tab.is_visible("Record today's level on the board first.")
    expect planner.send(Server.tank.settings()).zone == "UTC"

    read_gauge(planner, 35_000)
    tab.click("Save")
    expect planner.send(Server.tank.settings()).zone == "Pacific/Honolulu"
    expect planner.open_tab("/").is_visible("Delivery board for Tue 2 Mar")
    expect planner.send(accepting(deal)) fails e and e.message == "That offer's date has passed."
  })
}

test "a time zone that keeps the date or puts it forward needs no reading" {
  play(() => {
    planner = open_plant()
    wait(26h)
    change_settings(planner, it => { it.zone = "Pacific/Honolulu" })
    expect board_of(planner).outlook.today == march(2)
    change_settings(planner, it => { it.zone = "Pacific/Kiritimati" })
    expect board_of(planner).outlook.today == march(3)
    expect change_settings(planner, it => { it.zone = "UTC" }) fails e and e.field == "zone"
  })
}

test "the reserve starts at 0, and is never more than the tank's size" {
  play(() => {
    planner = open_plant()
    expect planner.send(Server.tank.settings()).reserve == 0
    expect set_reserve(planner, 100_001) fails e
      and e.field == "reserve"
      and e.message == "The reserve can't be more than the tank's size."
    set_reserve(planner, 100_000)
    set_reserve(planner, 60_000)
    expect change_settings(planner, it => { it.capacity = 50_000 }) fails e
      and e.field == "capacity"

    read_gauge(planner, 35_000)
    change_settings(planner, it => { it.capacity = 60_000 })
    expect planner.send(Server.tank.settings()).reserve == 60_000
  })
}

test "everyone's chart draws the reserve, which changes no mark or figure" with test_tabs {
  play(() => {
    // The scale runs from 90,000 L down to 10,000 L short, so each percent is 1,000 L.
    (planner, ann) = (open_plant(Setup { ..sample_setup, capacity: 90_000 }), joined("ann"))
    _ = (offered(ann, 4, 60_000), offered(ann, 2, 60_000))
    (office, cab) = (planner.open_tab("/"), ann.open_tab("/"))
    (old_figures, old_cards) = (figures(cab), cards(planner))
    expect cab.count(css(".reserve")) == 0

    office.click("Plant")
    office.type("Reserve", "20000")
    office.click("Save")
    office.click("Board")
    wait(15s)
    for tab in [office, cab] {
      expect tab.texts(css(".reserve")) == ["Reserve 20,000 L"]
      expect tab.attribute(css(".reserve"), "style") == "top: 70%;"
      expect figures(tab) == old_figures
    }

    expect cards(planner) == old_cards
  })
}
