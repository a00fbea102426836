// Recording the tank's level. The gauge can be read at any hour, so a reading also says how much of
// the day had happened. Otherwise a load or the washing would be counted twice.
part proofs/gauge

import calls { Seen }
import time { Date }
import server/backend { Now, Staff, Tx }
import ../share/units { Liters }
import ./account
import ./checks { allowed_now, check_tank_holds, existing_plant }
import ./history
import ./offer { Offer }
import ./plant { Plant, Reading }
import ./state { State }

pub data DueLoad { key id: Text, day: Date, hauler: Text, liters: Int, is_delivered: Bool }

// What a new reading is entered against. It's refused if any of this has changed, as at midnight.
pub data Today {
  day: Date,
  last_read_on: Date,
  last_level: Int,
  loads: List<DueLoad>,   // today's, and the earlier ones that nobody has signed for
  is_washing_done: Bool,  // by an earlier reading today
}

// `arrived` has the ids of the loads that are in the tank, though nobody has signed for them yet.
pub data NewReading { level: Liters, arrived: List<Text>, is_after_washing: Bool }

export query today(_: Staff, db: State, now: Now) -> Today { Today(db, now) }

export mutation record(
  _: Staff,
  edit db: State,
  edit tx: Tx,
  seen: Seen<Today>,
  entered: NewReading,
) {
  plant = existing_plant(db)
  current = Today(db, tx.now)
  seen.check_unchanged(current)
  check_tank_holds(entered.level, plant.capacity, "level")

  in_tank = current.loads.filter(load => load.is_delivered or entered.arrived.has(load.id))
  var late_ids = List<Text>()
  for load in in_tank {
    // This and the step below are for the proof of `State.rules`.
    invariant only_signs_for(db, old db, old tx, current.day, late_ids)

    if load.is_delivered { continue }
    visible = allowed_now(:confirm_delivery, db, tx, load.id, current.day)
    prove was_due(load.id, visible.offer, old db, old tx, current.day)
    history.save(edit db, edit tx, :confirm_delivery, load.id, visible.offer.decided(:delivered))
    if visible.offer.day < current.day { late_ids.push(load.id) }
  }

  reading = Reading {
    day: current.day,
    liters: entered.level,
    delivered_so_far: in_tank.filter(load => load.day == current.day).sum(load => load.liters),
    is_after_washing: entered.is_after_washing,
    late_ids,
  }

  db.plant = Plant { ..plant, reading }
}

fn Today.new(db: State, now: Moment) -> Today {
  plant = existing_plant(db)
  day = plant.today(now)
  earlier = db.offers.all_by(it => it.due_on).before(day).to_list()
  todays = db.offers.all_with_key(it => it.fills_on, day).to_list()
  loads = (earlier + todays).map(((id, offer)) => DueLoad {
    id,
    day: offer.day,
    hauler: account.name_of(db, offer.hauler_id),
    liters: offer.liters,
    is_delivered: offer.status is :delivered,
  })

  Today {
    day,
    last_read_on: plant.reading.day,
    last_level: plant.reading.liters,
    loads,
    is_washing_done: plant.reading.includes_washing_on(day),
  }
}
