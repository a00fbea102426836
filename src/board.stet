// What the first screen shows.
import time { Date }
import server/backend { Now, User }
import ../share/outlook { Outlook }
import ./projection
import ./state { State }

pub data Board { plant_name: Text, read_on: Date, outlook: Outlook }

// This is none until a planner has set up the plant.
export query current(_: User, db: State, now: Now) -> Board? {
  plant = try db.plant
  Board {
    plant_name: plant.name,
    read_on: plant.reading.day,
    outlook: projection.outlook(db, plant, now),
  }
}
