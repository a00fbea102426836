import calls { Seen }
import server/access_test { Customer }
import server/scenarios { TestClient, anonymous }
import server/two_worlds
import ./deal { Deal }
import ./hauling
import ./helpers/loads {
  accepting, accepting_all, agreeing, booked, cards, latest, offered, offering, proposed,
}
import ./helpers/sample_plant { march, open_plant }
import ./helpers/users { invited, joined, signed_in }
import ./ledger
import ./main { play }
import ./moving
import ./people
import ./picking
import ./planning

// This fails if a user can see or change what's another's, or use what's only for planners. It
// finds each export by itself. What the app is meant to share is listed here.
test "each route keeps users apart" with scenarios {
  set_time_limit(5m)
  access_test.run(play_with_plant, set_up_users, [
    :shared("/_calls/account/join"),
    :shared("/_calls/reset/*"),
    // Everyone's booked loads add up to one level. The tests below cover the rest of this reply.
    :shared_reply("/_calls/board/current"),
  ])
}

// The test above lets a `:shared` route send anything. This one plays a scene twice, changing only
// a secret, and fails if any route then sends an outsider something different.
test "only planners can tell what a hauler's email address is" with scenarios {
  set_time_limit(5m)
  two_worlds.run(play, worlds => {
    (admin, (bo, _)) = (open_plant(), invited("bo"))
    _ = worlds.secretly_either(
      owner: admin,
      outsiders: [bo, anonymous()],
      () => admin.post_call(Server.people.invite("Ann", "ann@example.com", :hauler)),
      () => admin.post_call(Server.people.invite("Ann", "amy@example.com", :hauler)),
    )

    try_every_call(bo, offered(bo, 4, 20_000))
    go_about_business(admin, bo)
  })
}

test "nothing that a hauler reads or does tells them another's price or note" with scenarios {
  set_time_limit(5m)
  is_booked = each(false, true)
  two_worlds.run(play, worlds => {
    (planner, ann, bo) = (open_plant(), joined("ann"), joined("bo"))
    _ = worlds.secretly_either(
      owner: ann,
      outsiders: [bo, anonymous()],
      () => ann.post_call(offering(4, 20_000, 50, "Cash only")),
      () => ann.post_call(offering(4, 20_000, 900, "Any time")),
    )

    // Bo guesses the price, which is right in only one world.
    anns = cards(ann)[0].deal
    try_every_call(bo, Deal { ..anns, price: 50 })
    if is_booked { planner.send(accepting(anns)) }
    go_about_business(planner, bo)
  })
}

test "a hauler can't tell whose load has been booked" with scenarios {
  set_time_limit(5m)
  two_worlds.run(play, worlds => {
    (planner, ann, bo, cy) = (open_plant(), joined("ann"), joined("bo"), joined("cy"))
    _ = worlds.secretly_either(
      owner: planner,
      outsiders: [bo, anonymous()],
      () => ann.post_call(offering(4, 20_000)),
      () => cy.post_call(offering(4, 20_000)),
    )

    deal = cards(planner)[0].deal
    planner.send(accepting(deal))
    try_every_call(bo, latest(planner, deal))
    go_about_business(planner, bo)
  })
}

test "a hauler can't tell how many of another's loads are in their way, or their sizes or prices"
    with scenarios {
  set_time_limit(5m)
  two_worlds.run(play, worlds => {
    (planner, ann, bo) = (open_plant(), joined("ann"), joined("bo"))
    _ = (booked(planner, bo, 2, 10_000), booked(planner, bo, 2, 10_000))
    _ = (booked(planner, bo, 3, 10_000), offered(bo, 5, 50_000))
    whole = offered(ann, 4, 20_000, 50)
    halves = [offered(ann, 4, 10_000, 900), offered(ann, 4, 10_000, 900)]

    // The day's total is the same in both worlds.
    _ = worlds.secretly_either(
      owner: planner,
      outsiders: [bo, anonymous()],
      () => planner.post_call(accepting_all([whole])),
      () => planner.post_call(accepting_all(halves)),
    )

    expect cards(bo).map(card => card.in_the_way.listed.size) == [0, 0, 0, 3]
    try_every_call(bo, whole)
    go_about_business(planner, bo)
  })
}

test "a hauler can't tell that another has an offer waiting" with scenarios {
  set_time_limit(5m)
  two_worlds.run(play, worlds => {
    (planner, ann, bo) = (open_plant(), joined("ann"), joined("bo"))
    _ = worlds.secretly(
      owner: ann,
      outsiders: [bo, anonymous()],
      () => ann.post_call(offering(4, 20_000)),
    )
    try_every_call(bo, offered(bo, 4, 20_000))
    go_about_business(planner, bo)
  })
}

// Sends each call whose arguments two_worlds can't make up, so that its answers are compared too.
fn try_every_call(outsider: TestClient, deal: Deal) {
  seen = Seen.of(deal)
  for call in [
    accepting(deal),
    Server.picking.accept_all(Seen.of([deal]), 0),
    Server.planning.decline(seen),
    Server.planning.confirm_delivery(seen),
    Server.moving.propose(seen, march(6)),
    Server.moving.retract(seen),
    agreeing(deal),
    Server.moving.keep_date(seen),
    Server.hauling.withdraw(seen),
  ] {
    _ = outsider.post_call(call)
  }

  _ = outsider.post_call(Server.planning.cancel(seen))
  _ = outsider.post_call(Server.picking.suggest())
  _ = outsider.post_call(Server.moving.outlook_without(deal.id))
  _ = outsider.send(Server.ledger.for_month(deal.day.year_month()))
}

// The calls that only work with a proposal of the hauler's own, or with a mailed link.
fn go_about_business(planner: TestClient, hauler: TestClient) {
  hauler.send(agreeing(proposed(planner, offered(hauler, 4, 20_000), 5)))
  hauler.send(Server.moving.keep_date(Seen.of(proposed(planner, offered(hauler, 4, 1_000), 5))))
  _ = invited("dee")
}

fn play_with_plant(scene: fn()) {
  play(() => {
    _ = open_plant()
    scene()
  })
}

// List what a lower role may use after `except`, so that a route that's added later is refused too.
const only_for_admins = """
  /_calls/people/* except /_calls/people/list /_calls/people/invite /_calls/people/withdraw
  /_calls/people/set_disabled
  """

// This is called for each of two users, on one server. If the test can't make an export work, it
// prints a line to add here, and a release waits for that.
fn set_up_users(name: Str) -> Customer {
  (user, signed_out, admin) = (joined(name), joined("old-{name}"), signed_in("admin"))
  expect signed_out.post("/_calls/sign_out", "").status() == 204
  ((clerk, _), (leaver, leaver_id)) =
    (invited("clerk-{name}", :planner), invited("left-{name}", :planner))
  user.send(offering(4, 20_000, note: "From {name}"))
  _ = proposed(admin, cards(user)[0].deal, 7)
  _ = user.send(Server.ledger.for_month(march(1).year_month()))
  user.send(agreeing(proposed(admin, offered(user, 5, 1_000), 6)))
  user.send(Server.moving.keep_date(Seen.of(proposed(admin, offered(user, 5, 1_000), 6))))
  admin.send(Server.moving.retract(Seen.of(proposed(admin, offered(user, 5, 1_000), 6))))
  Customer {
    people: [user],
    staff: [copy admin, copy clerk],  // They may see every user's data.
    staff_only: [
      "/_calls/people/*",
      "/_calls/picking/*",
      "/_calls/planning/*",
      "/_calls/tank/*",
      "/_calls/washing/*",
      "/_calls/gauge/*",
      "/_calls/moving/* except /_calls/moving/agree /_calls/moving/keep_date",
    ],
    refused: [(signed_out, "/_calls/account/my_name"), (clerk, only_for_admins)],
    leavers: [(leaver, admin.new_call(Server.people.set_disabled(leaver_id, true)))],
  }
}
