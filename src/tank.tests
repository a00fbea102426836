import test_tabs { css }
import server/scenarios { TestClient, wait }
import ./account { joined, signed_in }
import ./board
import ./main { play }

with scenarios

// Scenes start on Monday 1 March. With no deliveries, this tank has 5,000 L left after Thursday's
// washing, and is 5,000 L short on Friday.
pub const sample_setup = Setup {
  name: "Dry Lake Solar",
  capacity: 100_000,
  level: 45_000,
  is_after_washing: false,
  daily_need: 10_000,
  zone: "UTC",
  currency: "USD",
}

pub fn march(day: Int) -> Date {
  Date.of(2027, 3, day) else panic("that's not a day in March")
}

// Sets up the plant, and returns the planner who did.
pub fn open_plant(setup: Setup = sample_setup) -> TestClient {
  planner = signed_in("admin")
  planner.send(Server.tank.set_up(setup))
  planner
}

test "a planner sets up the plant, while a hauler waits" with test_tabs {
  play(() => {
    (tab, haulers_tab) = (signed_in("admin").open_tab("/"), joined("ann").open_tab("/"))
    expect haulers_tab.texts(css("h1")) == ["Nothing to haul yet"]
    tab.type("Plant's name", "Dry Lake Solar")
    tab.type("Tank size", "100000")
    tab.type("Washing water per day", "10000")
    tab.type("Level now", "100001")
    tab.click("Open the board")
    expect tab.is_visible("The tank only holds 100,000 L.")

    tab.type("Level now", "100000")
    tab.click("Open the board")
    wait(15s)
    expect haulers_tab.texts(css("h1")) == ["Dry Lake Solar"]
  })
}

test "the plant is set up once, by a planner, in a real time zone" {
  play(() => {
    expect joined("ann").send(Server.tank.set_up(sample_setup)) fails e and e.kind is :forbidden
    expect open_plant(Setup { ..sample_setup, zone: "Mars" }) fails e and e.field == "zone"
    _ = open_plant()
    expect open_plant() fails e and e.message == "Another planner has already set up the plant."
  })
}

test "the day is the plant's own, and not the server's" {
  play(() => {
    planner = open_plant(Setup { ..sample_setup, zone: "Pacific/Honolulu" })
    expect planner.send(Server.board.current())?.outlook.today == Date.of(2027, 2, 28)
    wait(1h)
    expect planner.send(Server.board.current())?.outlook.today == march(1)
  })
}
