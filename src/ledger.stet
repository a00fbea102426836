// Every load that's dated in one month, whatever became of it.
import time { YearMonth }
import server/backend { Now, User }
import ./access
import ./account
import ./checks { existing_plant }
import ./deal { Deal }
import ./state { State }

pub data Entry { deal: Deal, hauler: Text }

pub data Ledger { month: YearMonth, currency: Text, entries: List<Entry> }

// With no month, this gives the current one.
export query for_month(user: User, db: State, now: Now, wanted: YearMonth?) -> Ledger {
  claim if succeeds {
    every entry in result.entries {
      access.is_theirs_to_see(db, user.id, user.role, entry.deal.id)
    }
  }

  plant = existing_plant(db)
  today = plant.today(now)
  month = wanted else today.year_month()
  ids = db.offers.all_by(it => it.day).from(month.first_day()).through(month.last_day()).keys()
  entries = access.among(db, user, ids).map(visible => Entry {
    deal: Deal(visible, today),
    hauler: account.name_of(db, visible.offer.hauler_id),
  })

  Ledger { month, currency: plant.currency, entries }
}
