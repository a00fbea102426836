// Takes the server and the plain model through the same run of days at the plant, with every kind
// of change that bears on the level. They have to refuse the same steps, and agree on every day.
import calls { Edit, Seen }
import time { Date }
import server/scenarios { TestClient, wait }
import ../share/verdict { Verdict }
import ./deal { Deal }
import ./hauling { NewOffer }
import ./helpers/loads { accepting, agreeing, card_of, cards }
import ./helpers/sample_plant { board_of, change_settings, march, open_plant, read_gauge }
import ./helpers/users { joined, signed_in }
import ./main { play }
import ./moving
import ./plain_tank { PlainDay, PlainLoad, PlainTank }
import ./planning
import ./washing { Need }

// With few days and round amounts, loads often meet, and often fill the tank just to the brim.
table When      | days: Int {
  today         | 0
  tomorrow      | 1
  soon          | 2
  later         | 4
  last_bookable | 41
}

table Truck | liters: Int {
  small     | 5_000
  medium    | 25_000
  large     | 40_000
  huge      | 60_000
}

table Wash | liters: Int {
  skipped  | 0
  light    | 5_000
  usual    | 10_000
  heavy    | 35_000
}

table Gauge | liters: Int {
  empty     | 0
  low       | 20_000
  high      | 60_000
  full      | 100_000
}

table Tank | liters: Int {
  small    | 60_000
  usual    | 100_000
  large    | 120_000
}

// Which of the loads that are booked, and not yet signed for.
type Pick = Int where 0 <= it <= 3

type Step =
  | book(When, Truck)
  | book_by_proposal(When, Truck)
  | move(Pick, When)
  | cancel(Pick)
  | withdraw(Pick)
  | sign_for(Pick)
  | read_gauge(Gauge, arrived: Pick, late: Pick, is_after_washing: Bool)
  | set_routine([Wash; 7])
  | set_day(When, Wash)
  | resize(Tank)
  | change_zone
  | next_day

type Run {
  planner: TestClient,
  hauler: TestClient,
  model: PlainTank = PlainTank {},
  days_waited: Int = 0,
  is_in_hawaii: Bool = false,  // where it's still the day before
}

fn date(day: Int) -> Date { march(1).plus_days(day) else panic("that's too far ahead") }

fn Run.deal(self, id: Str) -> Deal { card_of(@hauler, id).deal }

fn Run.offer(self, day: Int, liters: Int) -> Text {
  load = NewOffer { day: date(day), liters, price: 1, note: "" }
  @hauler.send(Server.hauling.offer_load("USD", load))
  cards(@hauler).map(card => card.deal.id).max() else panic("it isn't listed")
}

fn Run.picked(self, pick: Pick) -> PlainLoad? {
  booked = @model.loads.filter(load => not load.is_signed_for)
  if booked.is_empty() { none } else { booked[pick % booked.size] }
}

fn Run.book(edit self, day: Int, liters: Int) {
  id = @offer(day, liters)
  is_booked = @planner.send(accepting(@deal(id))) succeeds
  expect is_booked == @model.book(PlainLoad { id, day, liters })
}

fn Run.move(edit self, load: PlainLoad, day: Int) {
  is_proposed = @planner.send(Server.moving.propose(Seen.of(@deal(load.id)), date(day))) succeeds
  before = copy @model
  expect is_proposed == (day != load.day and @model.book(PlainLoad { ..load, day }))
  if not is_proposed { return }

  card = card_of(@hauler, load.id)
  if before.loads.has(load) and load.day >= @model.today {
    expect card.proposal_verdict == verdict_of(@model.shorter_than(before, load.day, day))
  }

  @hauler.send(agreeing(card.deal))
}

fn verdict_of(added_shortages: [Int]) -> Verdict {
  first = added_shortages.find_where(liters => liters != 0) else return :makes_no_difference
  total = added_shortages.sum()
  if total > 0 { :causes_shortage(first, total) } else { :prevents_shortage(first, -total) }
}

fn Run.cancel(edit self, load: PlainLoad) {
  _ = @planner.send(Server.planning.cancel(Seen.of(@deal(load.id))))
  @model.drop(load.id)
}

fn Run.withdraw(edit self, load: PlainLoad) {
  is_withdrawn = @hauler.send(Server.hauling.withdraw(Seen.of(@deal(load.id)))) succeeds
  expect is_withdrawn == (load.day >= @model.today)
  if is_withdrawn { @model.drop(load.id) }
}

fn Run.sign_for(edit self, load: PlainLoad) {
  is_signed = @planner.send(Server.planning.confirm_delivery(Seen.of(@deal(load.id)))) succeeds
  expect is_signed == (load.day == @model.today)
  if is_signed { @model.sign_for(load.id) }
}

// Up to `count` of today's loads have arrived, and up to `late_count` of those from earlier days.
fn Run.read_gauge(edit self, level: Int, count: Int, late_count: Int, is_after_washing: Bool) {
  var arrived = @model.loads.filter(load => load.day == @model.today).map(load => load.id)
  arrived.truncate(count)
  var late = @model.loads.filter(load => load.day < @model.today and not load.is_signed_for)
  late.truncate(late_count)
  arrived += late.map(load => load.id)
  is_saved = read_gauge(@planner, level, arrived, is_after_washing: is_after_washing) succeeds
  expect is_saved == (level <= @model.capacity)
  if not is_saved { return }
  for id in arrived { @model.sign_for(id) }
  @model.read_gauge(level, is_after_washing)
}

fn Run.set_routine(edit self, week: [Wash]) {
  seen = @planner.send(Server.washing.plan()).routine
  _ = @planner.send(Server.washing.set_routine(Edit.of(seen, week.map(wash => wash.liters))))
  @model.set_routine(week.map(wash => wash.liters))
}

fn Run.set_day(edit self, day: Int, liters: Int) {
  seen = @planner.send(Server.washing.plan()).days[day - @model.today].need
  change = Edit.of(seen, Need { liters })
  is_saved = @planner.send(Server.washing.set_day(date(day), change)) succeeds
  expect is_saved == not @model.is_washed(day)
  if is_saved { @model.set_day(day, liters) }
}

fn Run.resize(edit self, capacity: Int) {
  is_saved = change_settings(@planner, it => { it.capacity = capacity }) succeeds
  holds_todays_level = @model.read_on == @model.today and @model.read_level <= capacity
  expect is_saved == (capacity == @model.capacity or holds_todays_level)
  if is_saved { @model.capacity = capacity }
}

fn Run.today_in(self, hawaii: Bool) -> Int {
  max(@model.read_on, if hawaii { @days_waited - 1 } else { @days_waited })
}

fn Run.change_zone(edit self) {
  zone = if @is_in_hawaii { "UTC" } else { "Pacific/Honolulu" }
  is_saved = change_settings(@planner, it => { it.zone = zone }) succeeds
  expect is_saved == (@today_in(not @is_in_hawaii) >= @model.today)
  if is_saved { @is_in_hawaii = not @is_in_hawaii }
}

fn Run.take_step(edit self, step: Step) {
  today = @model.today
  match step {
    :book(when, truck) => @book(today + when.days, truck.liters)
    :book_by_proposal(when, truck) => {
      (day, liters) = (today + 3, truck.liters)
      @move(PlainLoad { id: @offer(day, liters), day, liters }, today + when.days)
    }
    :move(pick, when) => if @picked(pick) is some(load) { @move(load, today + when.days) }
    :cancel(pick) => if @picked(pick) is some(load) { @cancel(load) }
    :withdraw(pick) => if @picked(pick) is some(load) { @withdraw(load) }
    :sign_for(pick) => if @picked(pick) is some(load) { @sign_for(load) }
    :read_gauge(level, count, late, is_washed) => @read_gauge(level.liters, count, late, is_washed)
    :set_routine(week) => @set_routine(week)
    :set_day(when, wash) => @set_day(today + when.days, wash.liters)
    :resize(size) => @resize(size.liters)
    :change_zone => @change_zone()
    :next_day => {
      wait(24h)
      @days_waited += 1
      (@planner, @hauler) = (signed_in("admin"), signed_in("ann"))  // A session only lasts a month.
    }
  }

  @model.today = @today_in(@is_in_hawaii)
}

fn Run.compare(self) {
  shown = board_of(@hauler).outlook
  expect shown.today == date(@model.today)
  days = shown.plan.levels().map(level => PlainDay {
    filled: level.filled,
    closing: level.closing,
    spilled: level.spilled,
    short: level.short,
  })

  expect days == @model.coming_days()[..days.size]
  expect @model.loads.all(load => load.day < @model.today + days.size)

  unsigned = cards(@hauler).filter(card => card.deal.stage is :booked).map(card => card.deal.id)
  expect unsigned.sorted()
    == @model.loads.filter(load => not load.is_signed_for).map(load => load.id).sorted()

  // An offer that was refused is still waiting, while the loads around it come and go.
  for card in cards(@planner) {
    Deal { id, day, liters, stage, .. } = card.deal
    offer = PlainLoad { id, day: time.days_between(date(0), day), liters }
    expected = if stage is :offered { @model.in_the_way(offer).map(load => load.id) } else { [] }
    expect card.in_the_way.listed.map(load => load.deal.id) == expected.first_items(3)
    expect card.in_the_way.more == max(0, expected.size - 3)
  }
}

fn play_steps(steps: [Step]) {
  play(() => {
    var run = Run { planner: open_plant(), hauler: joined("ann") }
    for step in steps {
      run.take_step(step)
      run.compare()
    }
  })
}

test "the server agrees with the plain model after any run of changes" (steps: [Step; 30])
    with scenarios {
  set_time_limit(5m)
  play_steps(steps)
}

test "a load that's been signed for isn't counted again in a time zone that's behind"
    with scenarios {
  play_steps([
    :next_day, :book(:today, :medium), :sign_for(0), :change_zone, :read_gauge(:high, 0, 0, false),
    :change_zone,
  ])
}

test "late loads are left out, signed for and moved as in the plain model" with scenarios {
  play_steps([
    :book(:today, :small), :book(:today, :medium), :book(:tomorrow, :medium), :next_day,
    :sign_for(0), :read_gauge(:low, 0, 0, false), :sign_for(0), :read_gauge(:low, 1, 1, false),
    :move(0, :tomorrow), :next_day, :next_day, :read_gauge(:high, 0, 1, true),
  ])
}

test "a load that's moved back and forth is marked as in the plain model" with scenarios {
  play_steps([
    :read_gauge(:low, 0, 0, false), :book(:today, :medium), :move(0, :tomorrow), :move(0, :later),
    :move(0, :today), :move(0, :last_bookable), :next_day, :move(0, :soon),
  ])
}

test "loads get in an offer's way, and out of it, as in the plain model" with scenarios {
  play_steps([
    :book(:today, :small), :book(:tomorrow, :small), :book(:tomorrow, :small), :book(:soon, :small),
    :book(:soon, :small), :book(:soon, :small), :book(:later, :small), :book(:later, :huge),
    :book(:later, :small), :set_day(:today, :light), :book(:later, :small), :sign_for(0),
    :move(0, :last_bookable), :next_day, :read_gauge(:full, 0, 0, false), :cancel(1),
  ])
}

test "a routine that's saved twice in a day leaves that day as it was" with scenarios {
  play_steps([
    :set_routine([:heavy; 7]), :set_routine([:light; 7]), :next_day, :set_routine([:skipped; 7]),
    :set_day(:today, :skipped), :next_day,
  ])
}
