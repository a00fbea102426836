import test_tabs { BrowserTab, css }
import server/scenarios { anonymous, kill, start, wait }
import ./board
import ./helpers/loads { booked, cards, offering }
import ./helpers/sample_plant { march, open_plant }
import ./helpers/users { joined }
import ./main { play }

with scenarios

test "each offer is marked, and a hauler sees only their own" {
  play(() => {
    (planner, ann, bo) = (open_plant(), joined("ann"), joined("bo"))
    ann.send(offering(4, 30_000, 210))
    bo.send(offering(1, 56_000, 400))
    expect cards(planner).map(card => (card.hauler, card.verdict))
      == [("bo", some(:overflows(0, 1_000))), ("ann", some(:prevents_shortage(4, 30_000)))]
    expect cards(ann).map(card => card.deal.price) == [210]
    expect cards(bo).map(card => card.deal.price) == [400]
    expect anonymous().send(Server.board.current()) fails e and e.kind is :signed_out
  })
}

test "an offer that can't be taken is refused, with the reason" {
  play(() => {
    ann = joined("ann")
    expect ann.send(offering(4, 10)) fails e and e.message == "The plant hasn't been set up yet."
    expect open_plant().send(offering(4, 10)) fails e and e.kind is :forbidden
    expect ann.send(offering(4, 100_001)) fails e and e.message == "The tank only holds 100,000 L."

    last = NewOffer { day: Date { year: 2027, month: 4, day: 11 }, liters: 10, price: 1, note: "" }
    expect ann.send(Server.hauling.offer_load("EUR", last)) fails e and e.field == "price"
    ann.send(Server.hauling.offer_load("USD", last))
    too_far = NewOffer { ..last, day: last.day.with_day(12) }
    expect ann.send(Server.hauling.offer_load("USD", too_far)) fails e
      and e.message == "Choose a day in the next six weeks."

    wait(24h)
    expect ann.send(offering(1, 10)) fails e and e.message == "That day has passed."
  })
}

test "a hauler's waiting offers are limited, but expired ones and other people's don't count" {
  play(() => {
    (_, ann) = (open_plant(), joined("ann"))
    for _ in 0..50 { ann.send(offering(1, 10)) }
    expect ann.send(offering(2, 10)) fails e and e.message.starts_with("You have 50 offers")
    joined("bo").send(offering(2, 10))
    wait(24h)
    ann.send(offering(2, 10))
    expect cards(ann).size == 1
  })
}

test "a load is offered once, even if it's sent again after the server is killed" {
  play(() => {
    (planner, ann) = (open_plant(), joined("ann").with_header("idempotency-key", "k1"))
    ann.send(offering(4, 10))
    kill()
    start([])
    ann.send(offering(4, 10))
    expect cards(planner).size == 1
  })
}

test "an offer is made once whatever the network does, and reaches the planner's open board"
    with test_tabs {
  play(() => {
    (office, tab) = (open_plant().open_tab("/"), joined("ann").open_tab("/"))
    expect tab.is_visible("You have no offers waiting.") and not office.is_visible("Offer a load")
    tab.click("Offer a load")
    tab.type("Load size", "30000")
    tab.type("Price of the load (USD)", "200")
    tab.click("Thu 4 Mar")
    tab.type("Note for the plant (optional)", "After 7")
    tab.set_network(each(:ok, :lost_reply(1), :repeat(5s)))
    tab.click("Send offer")
    wait(45s)
    for screen in [tab, office] {
      expect screen.texts(css(".terms > *"))
        == ["30,000 L on Thu 4 Mar", "$200.00", "ann", "$6.67 per 1,000 L"]
      expect screen.texts(css(".verdict > *"))
        == ["Prevents a shortage", "Covers 30,000 L from Fri 5 Mar"]
      expect screen.is_visible("“After 7”")
    }
  })
}

test "the hauler's calendar starts on today's weekday, and follows the size as it's typed"
    with test_tabs {
  play(() => {
    (_, ann) = (open_plant(), joined("ann"))
    wait(48h)
    tab = ann.open_tab("/")
    tab.click("Offer a load")
    expect tab.count(css(".calendar > span")) == 2
      and tab.texts(css(".day b"))[..2] == ["3 Mar", "4"]
    expect tab.texts(css(".day span"))[..4] == ["75k", "85k", "95k", "100k"]
    tab.type("Load size", "90000")
    expect tab.texts(css(".day.overflows b")) == ["3 Mar", "4"]
  })
}

test "an offer that's sent after midnight is for the day that was picked before it" with test_tabs {
  play(() => {
    (_, ann) = (open_plant(), joined("ann"))
    wait(14h + 55m)
    tab = ann.open_tab("/")
    tab.click("Offer a load")
    tab.type("Load size", "30000")
    tab.type("Price of the load (USD)", "200")
    tab.click("Thu 4 Mar")
    wait(15m)
    tab.click("Send offer")
    expect cards(ann).map(card => card.deal.day) == [march(4)]
  })
}

test "a hauler can replace a full list of offers three times, but can't go on for ever" {
  set_time_limit(2m)
  play(() => {
    (planner, ann) = (open_plant(), joined("ann"))
    _ = booked(planner, ann, 4, 10)
    for _ in 0..4 {
      for _ in 0..50 { ann.send(offering(4, 10)) }
      for card in cards(ann).filter(it => it.deal.stage is :offered) {
        ann.send(Server.hauling.withdraw(Seen.of(card.deal)))
      }
    }

    expect ann.send(offering(4, 10)) fails e
      and e.message == "You've made too many offers for that day. Choose another."
    ann.send(offering(5, 10))
    joined("bo").send(offering(4, 10))
  })
}

test "the form refuses a size, a price or a note that's out of range, and takes a free load"
    with test_tabs {
  play(() => {
    (_, ann) = (open_plant(), joined("ann"))
    tab = ann.open_tab("/")
    tab.click("Offer a load")
    tab.click("Thu 4 Mar")
    for (size, price, letters, refusal) in [
      ("0", "0", 200, "Enter from 1 to a billion liters."),
      ("1000", "-1", 200, "Enter a price from 0 to a billion."),
      ("1000", "0", 201, "Keep the note to 200 characters."),
    ] {
      send_offer(tab, size, price, "a".repeat(letters))
      expect tab.is_visible(refusal) and cards(ann).is_empty()
    }

    send_offer(tab, "1000", "0", "a".repeat(200))
    expect tab.texts(css(".terms > *"))
      == ["1,000 L on Thu 4 Mar", "$0.00", "ann", "$0.00 per 1,000 L"]
    expect cards(ann)[0].note == "a".repeat(200)
  })
}

fn send_offer(tab: BrowserTab, size: Str, price: Str, note: Str) {
  tab.type("Load size", size)
  tab.type("Price of the load (USD)", price)
  tab.type("Note for the plant (optional)", note)
  tab.click("Send offer")
}
