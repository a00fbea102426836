import test_tabs { BrowserTab, css }
import server/scenarios { wait }
import ./helpers/loads { offered }
import ./helpers/sample_plant { open_plant, sample_setup }
import ./helpers/screens { charted, figures }
import ./helpers/users { joined }
import ./main { play }
import ./tank { Setup }

with scenarios, test_tabs

test "the board says when the tank runs short, and by how much" {
  play(() => {
    expect figures(open_plant().open_tab("/"))
      == ["45,000 L", "45% full", "Fri 5 Mar", "In 4 days", "95,000 L", "For the next 14 days"]
  })
}

test "a level that was read after the washing doesn't pay for it twice" {
  play(() => {
    tab = open_plant(Setup { ..sample_setup, is_after_washing: true }).open_tab("/")
    expect figures(tab)[2..5] == ["Sat 6 Mar", "In 5 days", "85,000 L"]
  })
}

test "the level follows the washing as days pass" {
  play(() => {
    planner = open_plant()
    wait(72h)
    expect figures(planner.open_tab("/"))[..4]
      == ["15,000 L", "15% full, last read Mon 1 Mar", "Fri 5 Mar", "Tomorrow"]
  })
}

test "the level is called an estimate unless it was read today" {
  play(() => {
    tab = open_plant().open_tab("/")
    expect tab.texts(css(".stats dt"))[0] == "Level read today"
    wait(16h)
    expect tab.texts(css(".stats dt"))[0] == "Dawn estimate"
  })
}

test "a plant that washes nothing never runs short" {
  play(() => {
    tab = open_plant(Setup { ..sample_setup, daily_need: 0 }).open_tab("/")
    expect figures(tab)[2..5] == ["Not in sight", "Six weeks are covered", "0 L"]
  })
}

fn drawn(tab: BrowserTab, nth: Int, shape: Str) -> Text? {
  tab.attribute(css(".plot li:nth-child({nth}) .{shape}"), "points")
}

test "the chart draws each day's level to scale, and a shortage below empty" {
  play(() => {
    // The scale runs from 90,000 L down to 10,000 L short, so each unit is 1,000 L.
    tab = open_plant(Setup { ..sample_setup, capacity: 90_000 }).open_tab("/")
    expect charted(tab, 1) == "Mon 1 Mar: 10,000 L for washing, 35,000 L left"
    expect charted(tab, 5) == "Fri 5 Mar: 10,000 L for washing, 5,000 L short"
    expect tab.texts(css(".gridline"))
      == ["0 L", "20,000 L", "40,000 L", "60,000 L", "80,000 L", "90,000 L"]
    expect drawn(tab, 1, "water") == "0,45 0,45 10,55 10,90 0,90"
    expect drawn(tab, 5, "short") == "0,90 0,95 9,95 9,90"
    expect tab.count(css(".plot li")) == 14 and tab.count(css(".plot .short")) == 10
    tab.click("6 weeks")
    expect tab.count(css(".plot li")) == 42
  })
}

test "an offer is tried on the chart, and isn't counted twice once it's accepted" {
  play(() => {
    (planner, ann) = (open_plant(Setup { ..sample_setup, capacity: 80_000 }), joined("ann"))
    _ = (offered(ann, 2, 55_000), offered(ann, 20, 30_000))
    tab = planner.open_tab("/")
    tab.click("Try 55,000 L on Tue 2 Mar")
    expect charted(tab, 2)
      == "Tue 2 Mar: 55,000 L in, 10,000 L spilled, 10,000 L for washing, 70,000 L left"
    expect drawn(tab, 2, "surface") == "0,55 0,55 10,65"
    expect drawn(tab, 2, "trial-surface") == "0,55 0,10 10,20"
    expect drawn(tab, 2, "spill") == "0,10 0,0 9,0 9,10"

    tab.click("Clear")
    tab.click("Try 30,000 L on Sat 20 Mar")
    with_load = "Sat 20 Mar: 30,000 L in, 10,000 L for washing, 20,000 L left"
    expect charted(tab, 20) == with_load and tab.count(css(".spill")) == 0
    tab.click("Accept 30,000 L on Sat 20 Mar")
    tab.click("6 weeks")
    expect charted(tab, 20) == with_load and tab.count(css(".trial")) == 0
  })
}
