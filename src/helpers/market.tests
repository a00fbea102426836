// Five offers to choose among, and the planner's pick of them.
import test_tabs { BrowserTab, css }
import server/scenarios { TestClient }
import ../../share/wording { load_text }
import ../deal { Deal }
import ./loads { offered }
import ./sample_plant { open_plant }
import ./users { joined }

// The sample plant, with five offers waiting.
pub data Market {
  planner: TestClient,
  ann: TestClient,
  bo: TestClient,
  a: Deal,
  b: Deal,
  c: Deal,
  d: Deal,
  e: Deal,
}

pub fn open_market() -> Market {
  (planner, ann, bo) = (open_plant(), joined("ann"), joined("bo"))
  (a, b) = (offered(ann, 4, 60_000, 300), offered(bo, 5, 50_000, 270))
  (c, d) = (offered(ann, 9, 45_000, 250), offered(bo, 10, 30_000, 140))
  e = offered(bo, 11, 60_000, 330)
  Market { planner, ann, bo, a, b, c, d, e }
}

pub fn toggle(tab: BrowserTab, deals: [Deal]) {
  for deal in deals { tab.click("Try {load_text(deal.liters, deal.day)}") }
}

// The lines of the pick's summary.
pub fn summary(tab: BrowserTab) -> List<Text> { tab.texts(css(".pick summary, .pick .status")) }

// The cards that have "Try" on, by their letters.
pub fn tried(tab: BrowserTab) -> Text {
  letters = Map.of(
    [("Thu 4", "A"), ("Fri 5", "B"), ("Tue 9", "C"), ("Wed 10", "D"), ("Thu 11", "E")],
    ((day, letter)) => ("{day} Mar", letter),
  )

  tab.texts(css(".offer:has([aria-pressed=true]) h3"))
    .map(title => letters.get(title.cut_text(" on ").1 else "") else "?")
    .join("")
}
