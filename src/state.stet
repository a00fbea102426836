// What the server saves, and the rules that every change has to follow. Rows are held in memory,
// and each change is synced to a log on disk before the reply is sent.
import time { Date }
import server/members
import server/private_rows { Private }
import server/saved_state
import server/store
import ./event { Event }
import ./offer { Offer, Quote }
import ./offer_rules
import ./plant { Plant, SpecialDay, Week }
import ./plant_rules
import ./roles { Role }

// A form shows the message that follows each `where`.
pub type UserName = NotBlank where it.char_count() <= 100, "Enter a name of up to 100 characters."
pub type NotBlank = Text where not it.is_blank(), "A name needs a letter or a digit."

pub type State {
  // By user id. Show these to others, and not email addresses.
  pub names: store.Table<Text, UserName> = store.Table(),
  pub plant: Plant? = none,  // until a planner sets it up

  // By the first day that each applies to. Older ones are kept, so that a new routine doesn't
  // change the water that was used between the last reading and today.
  pub routines: store.Table<Date, Week> = store.Table(),
  pub special_days: store.Table<Date, SpecialDay> = store.Table(),

  // Both of these are by the offer's id. A quote's owner is its hauler.
  pub offers: store.Table<Text, Offer, store.InMemory, OfferIndexes> = store.Table(),
  pub quotes: store.Table<Text, Private<Quote>> = store.Table(),

  // oldest first
  pub events: store.Table<Text, Event, store.InMemory, EventIndexes> = store.Table(),
  pub outbox: Outbox = store.Table(),

  // The ids of the members who are disabled, copied here since a query of this data can't see the
  // members. people.stet keeps it up to date.
  pub disabled_ids: store.Table<Text, ()> = store.Table(),
}

// The mail that's still to be sent, by the ids of its recipient, its offer and its event. Later
// events have later ids.
pub type Outbox = store.Table<(Text, Text, Text), ()>

pub State is store.Tables

pub data OfferIndexes {
  day: store.Index<Date>,
  fills_on: store.Index<Date>,      // accepted and delivered loads
  due_on: store.Index<Date>,        // accepted loads
  open_until: store.Index<Date>,    // undecided offers, by the last day before they expire
  idle: store.Index<(Text, Date)>,  // waiting, expired and withdrawn offers, by hauler and day
}

pub OfferIndexes is store.Indexes<Text, Offer> {
  fn add_keys(edit self, _id: Text, offer: Offer) {
    @day.add(offer.day)
    if offer.fills_tank() { @fills_on.add(offer.day) }
    if offer.status is :accepted { @due_on.add(offer.day) }
    if offer.status is :open { @open_until.add(offer.proposal(offer.day) else offer.day) }
    if offer.status is :open | :withdrawn { @idle.add((offer.hauler_id, offer.day)) }
  }
}

pub data EventIndexes { hauler: store.Index<Text> }

pub EventIndexes is store.Indexes<Text, Event> {
  fn add_keys(edit self, _id: Text, happened: Event) { @hauler.add(happened.hauler_id) }
}

// This is none until the plant is set up.
fn State.today(self, now: Moment) -> Date? { @plant?.today(now) }

fn State.has_passed(self, day: Date, now: Moment) -> Bool {
  @today(now) is some(today) and day < today
}

pub fn State.open_offer_ids(self, today: Date) -> List<Text> {
  @offers.all_by(it => it.open_until).from(today).keys()
}

// No offer is erased, and a hauler can make and withdraw one with no help from a planner. So this
// keeps one account from filling the server's memory.
pub const max_idle_offers = 200

pub fn State.idle_offer_count(self, hauler_id: Text, day: Date) -> Int {
  @offers.count_by(it => it.idle, (hauler_id, day))
}

pub const database = saved_state.Database<State>.new()

// Users sign in with an email address that they've shown is theirs. Their session is in a cookie.
pub const store_options: saved_state.Options = saved_state.Options {
  members: members.Options {
    token_transport: :cookie,
    names: :confirmed_emails,
    top_role: Role.admin.rank(),  // so that an admin who leaves can be removed by another
  },
}

pub State is saved_state.Stored {
  keeps_members = true
  keeps_jobs = true
  staff_role = Role.planner.rank()  // The lowest rank for an export that takes `Staff`.

  // This runs after every change, whichever mutation, job or sign-up made it. If a rule is broken,
  // nothing is saved. state.tests breaks each one on purpose.
  fn rules(before: State, after: State, edit tx: saved_state.Tx) {
    State {
      names,
      plant: _,
      routines,
      special_days,
      offers,
      quotes,
      events: _,
      outbox: _,
      disabled_ids: _,
    } = after

    is_planner = tx.role >= Role.planner.rank()

    only_own_name = names.all_changes(before.names, (member_id, _, _) => member_id == tx.user_id)
    tx.guard_rule("only a planner can set someone else's name", only_own_name or is_planner)

    is_same_plan = after.plant == before.plant
      and routines.all_changes(before.routines, (_, _, _) => false)
      and special_days.all_changes(before.special_days, (_, _, _) => false)
    kept_plan =
      tx.keeps_rule("only a planner changes the tank or the washing", is_same_plan or is_planner)
    proved require kept_plan

    same_past = plant_rules.keeps_its_past(before.plant, after.plant, tx.now)
    kept_same_past =
      tx.keeps_rule("a new reading is today's, and a new size needs today's reading", same_past)
    proved require kept_same_past

    // Every rule about what has passed or expired depends on this one.
    same_or_later = plant_rules.keeps_its_date(before.plant, after.plant, tx.now)
    kept_same_or_later = tx.keeps_rule("the plant's date never goes back", same_or_later)
    proved require kept_same_or_later

    same_past_washing = special_days.all_changes(
      before.special_days,
      (day, _, _) => not before.has_passed(day, tx.now),
    )
    kept_same_past_washing = tx.keeps_rule("a past day's washing doesn't change", same_past_washing)
    proved require kept_same_past_washing

    // Today's washing may be over, and only the plant's first routine has nothing to rewrite.
    starts_later = routines.all_changes(before.routines, (day, _, _) => {
      today = before.today(tx.now) else return true
      day > today
    })

    kept_starts_later = tx.keeps_rule("a new routine starts after today", starts_later)
    proved require kept_starts_later

    is_counted = plant_rules.counts_what_arrived(before.plant, after)
    tx.guard_rule("a reading has just the loads that are signed for", is_counted)

    only_own_part = offers.all_changes(before.offers, (_, old_offer, new_offer) => {
      offer_rules.is_theirs_to_make(old_offer, new_offer, tx.user_id, is_planner)
    })

    kept_only_own_part =
      tx.keeps_rule("haulers offer and withdraw, and planners decide", only_own_part)
    proved require kept_only_own_part

    is_agreed = offers.all_changes(before.offers, (_, old_offer, new_offer) => {
      offer_rules.moves_by_agreement(old_offer, new_offer, tx.user_id)
    })

    kept_is_agreed = tx.keeps_rule("a date only moves when the hauler agrees to it", is_agreed)
    proved require kept_is_agreed

    can_answer = offers.all_changes(before.offers, (_, old_offer, new_offer) => {
      offer = new_offer else return true
      offer.proposed_day is none
        or offer.proposed_day == old_offer?.proposed_day
        or tx.members.get(offer.hauler_id)?.disabled != true
    })

    kept_can_answer = tx.keeps_rule("no date is proposed to a disabled hauler", can_answer)
    proved require kept_can_answer

    same_terms = quotes.all_old_rows(before.quotes, _ => false)
      and offers.all_changes(before.offers, (_, old_offer, new_offer) => {
        offer_rules.keeps_terms(old_offer, new_offer)
      })

    kept_same_terms = tx.keeps_rule("a load's size, price and hauler never change", same_terms)
    proved require kept_same_terms

    were_open = offers.all_old_rows(before.offers, offer => offer.status is :open | :accepted)
    kept_were_open = tx.keeps_rule("a load that's closed stays that way", were_open)
    proved require kept_were_open

    go_forward = offers.all_changes(before.offers, (_, old_offer, new_offer) => {
      offer_rules.goes_forward(old_offer, new_offer)
    })

    kept_go_forward = tx.keeps_rule("a load's stages come in order", go_forward)
    proved require kept_go_forward

    no_past_dates = offers.all_changes(before.offers, (_, old_offer, new_offer) => {
      before.today(tx.now) is some(today)
        and offer_rules.sets_no_past_date(old_offer, new_offer, today)
    })

    kept_no_past_dates =
      tx.keeps_rule("no load is offered, proposed or booked for a past day", no_past_dates)
    proved require kept_no_past_dates

    were_due = offers.all_changes(before.offers, (_, _, new_offer) => {
      before.today(tx.now) is some(today) and offer_rules.is_due_if_signed_for(new_offer, today)
    })

    kept_were_due = tx.keeps_rule("a load isn't signed for before its day", were_due)
    proved require kept_were_due

    were_read = offers.all_changes(before.offers, (id, _, new_offer) => {
      before.today(tx.now) is some(today)
        and offer_rules.is_read_if_late(after, id, new_offer, today)
    })

    kept_were_read =
      tx.keeps_rule("an earlier day's load is only signed for with a reading", were_read)
    proved require kept_were_read

    in_time = offers.all_changes(before.offers, (_, old_offer, new_offer) => {
      before.today(tx.now) is some(today) and offer_rules.is_in_time(old_offer, new_offer, today)
    })

    kept_in_time =
      tx.keeps_rule("an expired offer stays so, and a load isn't withdrawn after its day", in_time)
    proved require kept_in_time

    own_quotes = quotes.all_changes(before.quotes, (id, _, quote) => {
      quote?.owner == offers.get(id)?.hauler_id
    })

    kept_own_quotes = tx.keeps_rule("a price belongs to its offer's hauler", own_quotes)
    proved require kept_own_quotes

    is_bounded = offers.all_changes(before.offers, (_, old_offer, new_offer) => {
      (none, some(offer)) = (old_offer, new_offer) else return true
      after.idle_offer_count(offer.hauler_id, offer.day) <= max_idle_offers
    })

    tx.guard_rule("a hauler can't pile up offers for a day", is_bounded)

    same_currency = before.plant is none
      or before.offers.size() == 0
      or after.plant?.currency == before.plant?.currency
    kept_same_currency =
      tx.keeps_rule("the currency doesn't change once there's an offer", same_currency)
    proved require kept_same_currency

    all_fit = offers.all_changes(before.offers, (id, old_offer, new_offer) => {
      offer_rules.fits_if_booked(after, id, old_offer, new_offer, tx.now)
    })

    kept_all_fit = tx.keeps_rule("no load is accepted if it would overflow the tank", all_fit)
    proved require kept_all_fit
  }
}
