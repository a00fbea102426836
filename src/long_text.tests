// No note or name may hide a price or a button, or make a page scroll sideways.
import calls { Edit }
import test_tabs { BrowserTab, css }
import server/scenarios { TestClient }
import ./account { UserName, joined }
import ./hauling { offered, offering }
import ./main { play }
import ./offer { Note }
import ./tank { open_plant }

with scenarios, test_tabs

table Screen | width: Int | height: Int {
  phone      | 390        | 800
  laptop     | 1366       | 768
}

// A browser draws these as one character, and so never breaks a line inside them.
fn joined_trucks(count: Size) -> Text { List.filled(count, Text("🚚")).join("\u{200d}") }

fn rename(user: TestClient, name: UserName) {
  _ = user.send(Server.account.rename(Edit.of(user.send(Server.account.my_name()), name)))
}

fn is_within(tab: BrowserTab, screen: Screen, target: Str) -> Bool {
  not tab.overflows_horizontally(css("html")) and tab.bounding_boxes(target)
    .all(box => { box.x >= 0.0 and box.x + box.width <= F64(screen.width) })
}

test "one hauler's long note or name leaves every price and button on the planner's screen" {
  set_time_limit(3m)
  play(() => {
    (planner, ann, bo) = (open_plant(), joined("ann"), joined("bo"))
    (name, note): (UserName, Note) = each(
      ("bo", joined_trucks(100)),
      ("bo", "\u{1100}".repeat(200)),
      ("bo {joined_trucks(48)}", ""),
    )

    rename(bo, name)
    _ = (offered(ann, 4, 20_000, 100), offered(bo, 5, 20_000, 9_000))
    bo.send(offering(31, 1, 1, note))
    tab = planner.open_tab("/")
    tab.click("Try 20,000 L on Fri 5 Mar")
    tab.click(css(".pick summary"))
    for screen in Screen.all {
      tab.resize(screen.width, screen.height)
      expect tab.texts(css(".price")) == ["$100.00", "$9,000.00", "$1.00"]
      expect is_within(tab, screen, css(".price, .offer button, .pick small, .pick button"))
    }

    for (address, target) in [("/loads", "tbody tr > :nth-child(5)"), ("/people", "main button")] {
      tab.visit(address)
      for screen in Screen.all {
        tab.resize(screen.width, screen.height)
        expect is_within(tab, screen, css(target))
      }
    }
  })
}
