// Where an offer stands, and what people can do about it.

pub table Stage | label: Str {
  offered       | "Offered"
  booked        | "Booked"
  delivered     | "Delivered"
  declined      | "Declined"
  withdrawn     | "Withdrawn"
  canceled      | "Canceled"
  expired       | "Expired"
}

pub type Party = planner | hauler

pub table Action   | party: Party {
  accept           | :planner
  decline          | :planner
  propose          | :planner
  retract          | :planner
  confirm_delivery | :planner
  cancel           | :planner
  agree            | :hauler
  keep_date        | :hauler
  withdraw         | :hauler
}
