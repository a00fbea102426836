// What the first screen shows.
import time { Date }
import server/backend { Now, User }
import ./state { State }

pub data Board { plant_name: Text, today: Date }

// This is none until a planner has set up the plant.
export query current(_: User, db: State, now: Now) -> Board? {
  plant = try db.plant
  Board { plant_name: plant.name, today: plant.today(now) }
}
