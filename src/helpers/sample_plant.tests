// The plant that scenes start from, and what a planner does to it.
import calls { Edit, Seen }
import time { Date }
import server/scenarios { TestClient }
import ../../share/units { Liters }
import ../board { Board }
import ../gauge { NewReading }
import ../tank { Settings, Setup }
import ./users { signed_in }

// Scenes start on Monday 1 March. With no deliveries, this tank has 5,000 L left after Thursday's
// washing, and is 5,000 L short on Friday.
pub const sample_setup = Setup {
  name: "Dry Lake Solar",
  capacity: 100_000,
  level: 45_000,
  is_after_washing: false,
  daily_need: 10_000,
  zone: "UTC",
  currency: "USD",
}

pub fn march(day: Int) -> Date {
  Date.of(2027, 3, day) else panic("that's not a day in March")
}

// Sets up the plant, and returns the planner who did.
pub fn open_plant(setup: Setup = sample_setup) -> TestClient {
  planner = signed_in("admin")
  planner.send(Server.tank.set_up(setup))
  planner
}

pub fn board_of(user: TestClient) -> Board {
  user.send(Server.board.current()) else panic("there's no plant")
}

pub fn change_settings(planner: TestClient, make_edit: fn(edit Settings)) {
  seen = planner.send(Server.tank.settings())
  var wanted = copy seen
  make_edit(edit wanted)
  _ = planner.send(Server.tank.change(Edit.of(seen, wanted)))
}

pub fn set_reserve(planner: TestClient, liters: Liters) {
  change_settings(planner, it => { it.reserve = liters })
}

// `arrived` has the ids of the loads that are ticked.
pub fn read_gauge(
  planner: TestClient,
  level: Liters,
  arrived: [Text] = [],
  is_after_washing: Bool = false,
) {
  seen = Seen.of(planner.send(Server.gauge.today()))
  planner.send(Server.gauge.record(seen, NewReading { level, arrived, is_after_washing }))
}
