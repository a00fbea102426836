// What the server saves, and the rules that every change has to follow. Rows are held in memory,
// and each change is synced to a log on disk before the reply is sent.
import time { Date }
import server/members
import server/private_rows { Private }
import server/saved_state
import server/store
import ./event { Event }
import ./offer { Offer, Quote }
import ./offer_rules {
  all_fit, can_be_answered, goes_forward, is_due_if_signed_for, is_in_time, is_read_if_late,
  keeps_terms, leaves_closed_loads, may_make, moves_by_agreement, piles_none_up, sets_no_past_date,
}
import ./plant { Plant, SpecialDay, Week }
import ./plant_rules {
  counts_what_arrived, keeps_its_date, keeps_its_past, keeps_past_washing, may_plan,
  starts_routines_later,
}
import ./price_rules { is_the_haulers_price, keeps_currency }
import ./roles { Role }

// A form shows the message that follows each `where`.
pub type UserName = NotBlank where it.char_count() <= 100, "Enter a name of up to 100 characters."
pub type NotBlank = Text where not it.is_blank(), "A name needs a letter or a digit."

// The same message, for a name that's only symbols. The one after a `where` can't be a constant.
pub const name_needs_a_letter = "A name needs a letter or a digit."

pub type State {
  // By user id. Show these to others, and not email addresses.
  pub names: store.Table<Text, UserName> = store.Table(),
  pub plant: Plant? = none,  // until a planner sets it up

  // By the first day that each applies to. Older ones are kept, so that a new routine doesn't
  // change the water that was used between the last reading and today.
  pub routines: store.Table<Date, Week> = store.Table(),
  pub special_days: store.Table<Date, SpecialDay> = store.Table(),

  // Both of these are by the offer's id. A quote's owner is its hauler.
  pub offers: store.Table<Text, Offer, store.InMemory, OfferIndexes> = store.Table(),
  pub quotes: store.Table<Text, Private<Quote>> = store.Table(),

  // oldest first
  pub events: store.Table<Text, Event, store.InMemory, EventIndexes> = store.Table(),
  pub outbox: Outbox = store.Table(),

  // A copy of which members are disabled. Use it through disabled_haulers.stet.
  pub disabled_ids: store.Table<Text, ()> = store.Table(),
}

// The mail that's still to be sent, by the ids of its recipient, its offer and its event. Later
// events have later ids.
pub type Outbox = store.Table<(Text, Text, Text), ()>

pub State is store.Tables

pub data OfferIndexes {
  day: store.Index<Date>,
  fills_on: store.Index<Date>,      // accepted and delivered loads
  due_on: store.Index<Date>,        // accepted loads
  open_until: store.Index<Date>,    // undecided offers, by the last day before they expire
  idle: store.Index<(Text, Date)>,  // waiting, expired and withdrawn offers, by hauler and day
}

pub OfferIndexes is store.Indexes<Text, Offer> {
  fn add_keys(edit self, _id: Text, offer: Offer) {
    @day.add(offer.day)
    if offer.fills_tank() { @fills_on.add(offer.day) }
    if offer.status is :accepted { @due_on.add(offer.day) }
    if offer.status is :open { @open_until.add(offer.proposal(offer.day) else offer.day) }
    if offer.status is :open | :withdrawn { @idle.add((offer.hauler_id, offer.day)) }
  }
}

pub data EventIndexes { hauler: store.Index<Text> }

pub EventIndexes is store.Indexes<Text, Event> {
  fn add_keys(edit self, _id: Text, happened: Event) { @hauler.add(happened.hauler_id) }
}

pub fn State.open_offer_ids(self, today: Date) -> List<Text> {
  @offers.all_by(it => it.open_until).from(today).keys()
}

// No offer is erased, and a hauler can make and withdraw one with no help from a planner. So this
// keeps one account from filling the server's memory.
pub const max_idle_offers = 200

pub fn State.idle_offer_count(self, hauler_id: Text, day: Date) -> Int {
  @offers.count_by(it => it.idle, (hauler_id, day))
}

pub const database = saved_state.Database<State>.new()

// Users sign in with an email address that they've shown is theirs. Their session is in a cookie.
pub const store_options: saved_state.Options = saved_state.Options {
  members: members.Options {
    token_transport: :cookie,
    names: :confirmed_emails,
    top_role: Role.admin.rank(),  // so that an admin who leaves can be removed by another
  },
}

pub State is saved_state.Stored {
  keeps_members = true
  keeps_jobs = true
  staff_role = Role.planner.rank()  // The lowest rank for an export that takes `Staff`.

  // This runs after every change, whichever mutation, job or sign-up made it. If a rule is broken,
  // nothing is saved. state.tests breaks each one on purpose.
  //
  // Each `proved require` has the rule above it proved as well, so that no change can break it.
  fn rules(before: State, after: State, edit tx: saved_state.Tx) {
    // A new table won't compile until it's listed here, so that its rules aren't forgotten.
    State {
      names,
      plant: _,
      routines: _,
      special_days: _,
      offers: _,
      quotes: _,
      events: _,
      outbox: _,
      disabled_ids: _,
    } = after

    is_planner = tx.role >= Role.planner.rank()
    change = Change { before, after, user_id: tx.user_id, is_planner, now: tx.now }

    // ## Names

    only_own_name = names.all_changes(before.names, (member_id, _, _) => member_id == tx.user_id)
    var kept =
      tx.keeps_rule("only a planner can set someone else's name", only_own_name or is_planner)
    proved require kept

    // ## The plant and its washing, by the tests in plant_rules.stet

    kept = tx.keeps_rule("only a planner changes the tank or the washing", may_plan(change))
    proved require kept

    kept = tx.keeps_rule(
      "a new reading is today's, and a new size needs today's reading",
      keeps_its_past(change),
    )
    proved require kept

    kept = tx.keeps_rule("the plant's date never goes back", keeps_its_date(change))
    proved require kept

    kept = tx.keeps_rule("a past day's washing doesn't change", keeps_past_washing(change))
    proved require kept

    kept = tx.keeps_rule("a new routine starts after today", starts_routines_later(change))
    proved require kept

    // This one is checked on every save, but isn't proved. The prover can't follow the day's total
    // through the loop in `gauge.record`, or tell that no load is older than the plant's set-up.
    tx.guard_rule("a reading has just the loads that are signed for", counts_what_arrived(change))

    // ## Offers, by the tests in offer_rules.stet

    kept = tx.keeps_rule("haulers offer and withdraw, and planners decide", may_make(change))
    proved require kept

    kept =
      tx.keeps_rule("a date only moves when the hauler agrees to it", moves_by_agreement(change))
    proved require kept

    kept = tx.keeps_rule("no date is proposed to a disabled hauler", can_be_answered(change, tx))
    proved require kept

    kept = tx.keeps_rule("a load's size, price and hauler never change", keeps_terms(change))
    proved require kept

    kept = tx.keeps_rule("a load that's closed stays that way", leaves_closed_loads(change))
    proved require kept

    kept = tx.keeps_rule("a load's stages come in order", goes_forward(change))
    proved require kept

    kept = tx.keeps_rule(
      "no load is offered, proposed or booked for a past day",
      sets_no_past_date(change),
    )
    proved require kept

    kept = tx.keeps_rule("a load isn't signed for before its day", is_due_if_signed_for(change))
    proved require kept

    kept = tx.keeps_rule(
      "an earlier day's load is only signed for with a reading",
      is_read_if_late(change),
    )
    proved require kept

    kept = tx.keeps_rule(
      "an expired offer stays so, and a load isn't withdrawn after its day",
      is_in_time(change),
    )
    proved require kept

    kept = tx.keeps_rule("no load is accepted if it would overflow the tank", all_fit(change))
    proved require kept

    kept = tx.keeps_rule("a hauler can't pile up offers for a day", piles_none_up(change))
    proved require kept

    // ## Prices, by the tests in price_rules.stet

    kept = tx.keeps_rule("a price belongs to its offer's hauler", is_the_haulers_price(change))
    proved require kept

    kept =
      tx.keeps_rule("the currency doesn't change once there's an offer", keeps_currency(change))
    proved require kept
  }
}

// What a rule's test is given: the data on both sides of a change, and who made it, and when.
pub data Change {
  before: read State,
  after: read State,
  user_id: Text,
  is_planner: Bool,
  now: Moment,
}

// The plant's date as the change began, which is none until the plant is set up.
pub fn Change.today(self) -> Date? { @before.plant?.today(@now) }
