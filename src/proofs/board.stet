// Lemmas for the claims about the board.
part of board

// The card's list was made from `booked`, if it should have one.
spec fn has_short_list(card: Card, booked: [Booking], today: Date) -> Bool {
  if card.verdict is not some(:overflows(_, _)) { return card.in_the_way == InTheWay {} }
  offer = Load { day: epoch_day(card.deal.day) - epoch_day(today), liters: card.deal.liters }
  0 <= offer.day < booking_days and obstacles.is_short_list(card.in_the_way, offer, booked)
}

proof fn sorted_cards_list_their_obstacles(
  sorted: [Card],
  cards: [Card],
  offers: [Visible],
  booked: [Booking],
  db: State,
  today: Date,
) {
  spec ids = offers.map(visible => visible.id)
  spec shown_ids = sorted.map(card => card.deal.id)

  require is_permutation(sorted, cards) and cards.map(card => card.deal.id) == ids
  require obstacles.are_the_bookings(booked, ids, db, today)
  require every card in cards { has_short_list(card, booked, today) }

  claim every card in sorted { lists_its_obstacles(card, shown_ids, db, today) }

  permutation_map(sorted, cards, card => card.deal.id)
  obstacles.in_any_order(booked, ids, shown_ids, db, today)
  prove every card in sorted { lists_its_obstacles(card, shown_ids, db, today) } by {
    if card.verdict is some(:overflows(_, _)) {
      (day, liters) = (card.deal.day, card.deal.liters)
      obstacles.short_list_is_right(card.in_the_way, booked, shown_ids, db, day, liters, today)
    }
  }
}
