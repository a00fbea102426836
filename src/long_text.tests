// No note or name may hide a price or a button, or make a page scroll sideways.
import test_tabs { BrowserTab, css }
import server/scenarios { wait }
import ./account { UserName }
import ./helpers/loads { booked, offered, offering }
import ./helpers/sample_plant { open_plant, sample_setup }
import ./helpers/users { id_of, joined, rename }
import ./main { play }
import ./offer { Note }
import ./people
import ./tank { Setup }

with scenarios, test_tabs

table Screen | width: Int | height: Int {
  phone      | 390        | 800
  tablet     | 700        | 900
  laptop     | 1366       | 768
}

// A browser draws these as one character, and so never breaks a line inside them.
fn joined_trucks(count: Size) -> Text { List.filled(count, Text("🚚")).join("\u{200d}") }

fn is_within(tab: BrowserTab, screen: Screen, target: Str) -> Bool {
  not tab.overflows_horizontally(css("html")) and tab.bounding_boxes(target)
    .all(box => { box.x >= 0.0 and box.x + box.width <= F64(screen.width) })
}

test "one hauler's long note or name leaves every price and button on the planner's screen" {
  set_time_limit(3m)
  play(() => {
    (planner, ann, bo) = (open_plant(), joined("ann"), joined("bo"))
    (name, note): (UserName, Note) = each(
      ("bo", joined_trucks(100)),
      ("bo", "\u{1100}".repeat(200)),
      ("bo {joined_trucks(48)}", ""),
    )

    rename(bo, name)
    _ = (offered(ann, 4, 20_000, 100), offered(bo, 5, 20_000, 9_000))
    bo.send(offering(31, 1, 1, note))
    tab = planner.open_tab("/")
    tab.click("Try 20,000 L on Fri 5 Mar")
    tab.click(css(".pick summary"))
    for screen in Screen.all {
      tab.resize(screen.width, screen.height)
      expect tab.texts(css(".price")) == ["$100.00", "$9,000.00", "$1.00"]
      expect is_within(tab, screen, css(".price, .offer button, .pick small, .pick button"))
    }

    for (address, target) in [("/loads", "tbody tr > :nth-child(5)"), ("/people", "main button")] {
      tab.visit(address)
      for screen in Screen.all {
        tab.resize(screen.width, screen.height)
        expect is_within(tab, screen, css(target))
      }
    }
  })
}

// Text that's hard to fit in a box is one of these, over and over.
table Filler | piece: Str {
  trucks     | "🚚\u{200d}"
  jamo       | "\u{1100}"
  conjunct   | "\u{915}\u{94d}"
  letters    | "W"
  ligature   | "\u{fdfd}"
  words      | "مياه "
  accents    | "\u{30d}"
}

// Returns text of the greatest length that's allowed.
fn Filler.after(self, start: Str, length: Size) -> Text {
  "{start}{@piece.repeat((length - start.char_count()) / @piece.char_count())}"
}

// Every price, rate, total and button. A dialog is checked by itself too, since it can scroll.
const must_show =
  "button, .button, .price, .rate, .stats dd, .pick small, tbody td:nth-last-child(-n + 2)"

fn fits(tab: BrowserTab) -> Bool {
  Screen.all.all(screen => {
    tab.resize(screen.width, screen.height)
    is_within(tab, screen, css(must_show))
      and not tab.overflows_horizontally(css("dialog[open], html"))
  })
}

test "no note or name hides a price or a button, on any screen or in any dialog" {
  set_time_limit(5m)
  filler = Filler.all[each(0..Filler.all.size)]
  play(() => {
    planner = open_plant(Setup { ..sample_setup, name: filler.after("Plant ", 60) })
    (ann, bo) = (joined("ann"), joined("b".repeat(60)))
    rename(planner, filler.after("Admin", 100))
    rename(bo, filler.after("bo", 100))
    _ = (booked(planner, bo, 1, 1_000), booked(planner, bo, 2, 2_000))
    _ = (booked(planner, bo, 4, 50_000, 1_000_000), offered(ann, 5, 60_000))
    bo.send(offering(6, 3_000, 9_000, filler.after("Note", 200)))
    wait(24h)

    tab = planner.open_tab("/")
    tab.click("Try 3,000 L on Sat 6 Mar")
    tab.click(css(".pick summary"))
    expect fits(tab)
    tab.click("Clear")
    for opener in ["Account", "Record the level", "Decline 3,000 L on Sat 6 Mar"] {
      tab.click(opener)
      expect fits(tab)
      tab.press("escape")
    }

    tab.click("Booked (3)")
    tab.click("Cancel 50,000 L on Thu 4 Mar")
    expect fits(tab)
    tab.press("escape")
    tab.click("Propose a date for 50,000 L on Thu 4 Mar")
    expect fits(tab)
    tab.click(css("input[value='2027-03-05']"))
    tab.click("Send proposal")
    expect fits(tab)

    tab.visit("/washing")
    tab.click("Change Wed 3 Mar")
    tab.type(css("dialog input:not([type])"), filler.after("Dust", 60))
    tab.click(css("dialog .primary"))
    expect fits(tab)
    for address in ["/plant", "/people", "/account", "/loads"] {
      tab.visit(address)
      expect fits(tab)
    }

    tab.click(css("button:not(th *)", showing: "Hauler"))
    expect fits(tab)
    tab.click(css("label", showing: "bo"))
    tab.press("escape")
    expect fits(tab)

    haulers_tab = bo.open_tab("/")
    expect fits(haulers_tab)
    haulers_tab.visit("/loads")
    expect fits(haulers_tab)

    // A refusal can have a name in it too.
    tab.visit("/")
    tab.click("Booked (2)")
    tab.click("Propose a date for 2,000 L on Tue 2 Mar")
    tab.click(css("input[value='2027-03-09']"))
    planner.send(Server.people.set_disabled(id_of(planner, "b".repeat(60)), true))
    tab.click("Send proposal")
    expect tab.screen().contains("is disabled, and can't answer.") and fits(tab)
  })
}
