// Compares the server with a plain model of the tank, over any run of bookings and days.
import server/scenarios { TestClient, wait }
import ./checks { check_room }
import ./deal { Deal }
import ./helpers/loads { accepting, agreeing, offered, proposed }
import ./helpers/sample_plant { board_of, march, open_plant }
import ./helpers/users { joined }
import ./main { play }
import ./plant { Reading }

type DaysAhead = Int where 0 <= it <= 6
type Truckloads = Int where 1 <= it <= 16
type Step = book(DaysAhead, Truckloads) | book_by_proposal(DaysAhead, Truckloads) | next_day

// Returns each day's level after its deliveries, for the sample plant with no brim to stop it.
fn peaks(deliveries: [Int]) -> List<Int> {
  var level = 45_000, found = List<Int>()
  for liters in deliveries {
    found.push(level + liters)
    level = max(0, level + liters - 10_000)
  }

  found
}

fn move_to(day: Int, deal: Deal, planner: TestClient, hauler: TestClient) {
  hauler.send(agreeing(proposed(planner, deal, day)))
}

test "a load is booked just when the tank would never be over its brim" (steps: [Step; 8])
    with scenarios {
  set_time_limit(5m)
  play(() => {
    (planner, ann) = (open_plant(), joined("ann"))
    var deliveries = List.filled(20, 0), today = 0
    for step in steps {
      (:book(ahead, size) | :book_by_proposal(ahead, size)) = step else {
        wait(24h)
        today += 1
        continue
      }

      (index, liters) = (today + ahead, size * 5_000)
      is_refused = if step is :book(_, _) {
        planner.send(accepting(offered(ann, index + 1, liters))) fails _
      } else {
        move_to(index + 1, offered(ann, 31, liters), planner, ann) fails _
      }

      deliveries[index] += liters
      expect is_refused == peaks(deliveries).any(peak => peak > 100_000)
      if is_refused { deliveries[index] -= liters }
    }

    expect board_of(planner).outlook.plan.levels()[..10].map(level => Int(level.filled))
      == peaks(deliveries)[today..today + 10]
  })
}

test "a saved load that's beyond the booking days still counts" {
  reading = Reading { day: march(1), liters: 45_000, is_after_washing: false }
  var db = State {
    plant: Plant { name: "Dry Lake", capacity: 100_000, zone: "UTC", currency: "USD", reading },
  }

  db.routines.put(march(1), List.filled(7, 0))
  day = Date { year: 2027, month: 4, day: 12 }
  db.offers.put("far", Offer { hauler_id: "ann", day, liters: 55_000, status: :accepted })
  expect check_room(db, "new", march(1), 1, march(1).start_of_day()) fails e
    and e.message.contains("Mon 12 Apr")
}
