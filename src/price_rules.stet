// The tests that `State.rules` puts prices through.
import ./state { Change }

pub fn is_the_haulers_price(change: Change) -> Bool {
  change.after.quotes.all_changes(change.before.quotes, (id, _, quote) => {
    quote?.owner == change.after.offers.get(id)?.hauler_id
  })
}

pub fn keeps_currency(change: Change) -> Bool {
  Change { before, after, .. } = change
  before.plant is none
    or before.offers.size() == 0
    or after.plant?.currency == before.plant?.currency
}
