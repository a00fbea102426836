// Both forms that have a calendar.
import test_tabs { BrowserTab, css }
import server/scenarios { TestClient, wait }
import ../share/wording { day_text }
import ./helpers/loads { cards, offered }
import ./helpers/sample_plant { change_settings, march, open_plant }
import ./helpers/users { joined }
import ./main { play }

with scenarios, test_tabs

type Form = offer | proposal

fn opened(form: Form, planner: TestClient, hauler: TestClient) -> BrowserTab {
  if form is :proposal {
    _ = offered(hauler, 20, 10)
    office = planner.open_tab("/")
    office.click("Propose a date for 10 L on Sat 20 Mar")
    return office
  }

  cab = hauler.open_tab("/")
  cab.click("Offer a load")
  cab.type("Load size", "10")
  cab.type("Price of the load (USD)", "1")
  cab
}

test "a form saves the day that was picked, or nothing if that day has passed" {
  set_time_limit(5m)
  play(() => {
    (planner, ann) = (open_plant(), joined("ann"))
    (form, picked) = (each(Form.offer, Form.proposal), march(each(2, 3, 31)))

    // The form opens on Tuesday 2 March: when it's already Wednesday in Kiribati, or just before
    // midnight.
    changes_zone = each(true, false)
    wait(if changes_zone { 26h } else { 38h + 55m })
    tab = opened(form, planner, ann)
    tab.click(day_text(picked))
    if changes_zone {
      change_settings(planner, it => { it.zone = "Pacific/Kiritimati" })
    }

    wait(15m)
    today = march(3)
    expect tab.is_visible("Delivery board for {day_text(today)}")

    tab.click("Send {form.name}")
    deal = cards(ann).first()?.deal
    saved = if form is :offer { deal?.day } else { deal?.proposed_day }
    expect saved == if picked < today { none } else { some(picked) }
  })
}

// The days whose room figure is more than a pixel to one side of their date.
fn crooked_days(tab: BrowserTab) -> List<Int> {
  (dates, rooms) = (tab.bounding_boxes(css(".day b")), tab.bounding_boxes(css(".day span")))
  List.filled_by(dates.size, index => index).filter(index => {
    (date, room) = (dates[index], rooms[index])
    (date.x + date.width / 2.0 - room.x - room.width / 2.0).abs() > 1.0
  })
}

test "the room figures are centered under their dates before a size is typed" {
  set_time_limit(2m)
  play(() => {
    _ = open_plant()
    tab = joined("ann").open_tab("/")
    tab.click("Offer a load")
    expect crooked_days(tab).is_empty()
  })
}

test "each calendar's figures are centered, with marks or without, on a desk or a phone" {
  set_time_limit(2m)
  play(() => {
    tab = opened(each(Form.offer, Form.proposal), open_plant(), joined("ann"))
    for width in [1280, 360] {
      tab.resize(width, 800)
      expect crooked_days(tab).is_empty()
      if tab.is_visible("Load size") {
        for size in ["", "90000"] {
          tab.type("Load size", size)
          expect crooked_days(tab).is_empty()
        }
      }
    }
  })
}
