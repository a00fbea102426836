import ./helpers/sample_plant { march }

const on_the_fifth = Offer { hauler_id: "ann", day: march(5), liters: 20 }

fn open_actions(offer: Offer, today: Int) -> List<Action> {
  Action.all.filter(action => offer.refusal(action, march(today)) is none)
}

test "an offer can be decided until the end of its day, and then expires" {
  expect open_actions(on_the_fifth, each(1, 5)) == [:accept, :decline, :propose, :withdraw]
  expect on_the_fifth.stage(march(6)) == :expired and open_actions(on_the_fifth, 6).is_empty()
}

test "a later proposal keeps an offer alive, but only for the new date" {
  offer = Offer { ..on_the_fifth, proposed_day: march(8) }
  expect open_actions(offer, each(6, 8)) == [:decline, :propose, :retract, :agree, :withdraw]
  expect offer.stage(march(9)) == :expired
}

test "an earlier proposal lapses, and leaves the offer as it was" {
  offer = Offer { ..on_the_fifth, proposed_day: march(2) }
  expect open_actions(offer, 3) == open_actions(on_the_fifth, 3)
}

test "a booked load can be withdrawn until its day, and confirmed from then on" {
  booked = on_the_fifth.decided(:accepted)
  expect open_actions(booked, 4) == [:propose, :cancel, :withdraw]
  expect open_actions(booked, 5) == [:propose, :confirm_delivery, :cancel, :withdraw]
  expect open_actions(booked, 6) == [:propose, :confirm_delivery, :cancel]
}

test "nothing more happens to a load that's closed" {
  status: Status = each(:delivered, :declined, :withdrawn, :canceled)
  expect open_actions(on_the_fifth.decided(status), 5).is_empty()
}
