import test_tabs { BrowserTab, css }
import server/scenarios { wait }
import ./main { play }
import ./tank { Setup, open_plant, sample_setup }

with scenarios, test_tabs

pub fn figures(tab: BrowserTab) -> List<Text> { tab.texts(css(".stats dd")) }

test "the board says when the tank runs short, and by how much" {
  play(() => {
    expect figures(open_plant().open_tab("/"))
      == ["45,000 L", "45% full", "Fri 5 Mar", "In 4 days", "95,000 L", "For the next 14 days"]
  })
}

test "a level that was read after the washing doesn't pay for it twice" {
  play(() => {
    tab = open_plant(Setup { ..sample_setup, is_after_washing: true }).open_tab("/")
    expect figures(tab)[2..5] == ["Sat 6 Mar", "In 5 days", "85,000 L"]
  })
}

test "the level follows the washing as days pass" {
  play(() => {
    planner = open_plant()
    wait(72h)
    expect figures(planner.open_tab("/"))[..4]
      == ["15,000 L", "15% full, estimated from Mon 1 Mar", "Fri 5 Mar", "Tomorrow"]
  })
}

test "a plant that washes nothing never runs short" {
  play(() => {
    tab = open_plant(Setup { ..sample_setup, daily_need: 0 }).open_tab("/")
    expect figures(tab)[2..5] == ["Not in sight", "Six weeks are covered", "0 L"]
  })
}
