import calls { Seen }
import test_tabs { BrowserTab, css, open_blank_tab }
import server/scenarios { TestClient, wait }
import ./helpers/loads { booked, offered }
import ./helpers/sample_plant { open_plant }
import ./helpers/screens { figures }
import ./helpers/users { joined, rename, sign_in_by_form }
import ./main { play }
import ./planning

with scenarios, test_tabs

test "a month's totals leave out what fell through, and a hauler's have only their own loads" {
  play(() => {
    (planner, ann, bo) = (open_plant(), joined("ann"), joined("bo"))
    planner.send(Server.planning.confirm_delivery(Seen.of(booked(planner, ann, 1, 20_000, 150))))
    _ = planner.send(Server.planning.cancel(Seen.of(booked(planner, ann, 2, 1_000, 999))))
    _ = (booked(planner, ann, 9, 30_000, 200.50), booked(planner, bo, 31, 10_000, 99.50))
    _ = (offered(bo, 1, 5_000, 40), offered(bo, 5, 8_000, 64))
    wait(24h)

    office = planner.open_tab("/loads")
    expect figures(office) == [
      "$150.00", "20,000 L, at $7.50 per 1,000 L",
      "$300.00", "40,000 L, at $7.50 per 1,000 L",
      "$64.00", "8,000 L, at $8.00 per 1,000 L",
    ]
    expect office.texts(css("tbody .badge"))
      == ["Delivered", "Expired", "Canceled", "Offered", "Booked", "Booked"]

    office.type(css("input[type=search]"), "bo")
    wait(1s)
    expect figures(office)[2..4] == ["$99.50", "10,000 L, at $9.95 per 1,000 L"]

    cab = ann.open_tab("/loads")
    expect figures(cab)[2..] == ["$200.50", "30,000 L, at $6.68 per 1,000 L", "$0.00", "No loads"]
    expect cab.texts(css("tbody tr:last-child > *"))
      == ["Tue 9 Mar", "ann", "Booked", "30,000 L", "$200.50", "$6.68"]

    cab.click("Next month")
    expect cab.is_visible("Loads in April 2027")
      and cab.is_visible("No loads are dated in this month.")
  })
}

// Returns the planner and bo.
fn with_four_loads() -> (TestClient, TestClient) {
  (planner, ann, bo) = (open_plant(), joined("ann"), joined("bo"))
  _ = (booked(planner, bo, 10, 2_000, 80), booked(planner, bo, 11, 3_000, 90))
  _ = (booked(planner, ann, 17, 1_000, 260), booked(planner, ann, 18, 4_000, 1_260))
  (planner, bo)
}

// Returns the day of each row that the search lists.
fn found(tab: BrowserTab, search: Str) -> List<Text> {
  tab.type(css("input[type=search]"), search)
  wait(1s)
  tab.texts(css("tbody [data-label=Day]"))
}

test "the search finds a row by what it shows, and the totals follow" {
  play(() => {
    (planner, bo) = with_four_loads()
    tab = planner.open_tab("/loads")
    for search in ["Wed 17 Mar", "$260.00", "1,000 L", "1000", "ANN 17 mar", "7 Mar"] {
      expect (search, found(tab, search)) == (search, ["Wed 17 Mar"])
      expect figures(tab)[2] == "$260.00"
    }

    for search in ["$1,260.00", "1260"] { expect found(tab, search) == ["Thu 18 Mar"] }
    expect found(tab, "Wed") == ["Wed 10 Mar", "Wed 17 Mar"] and figures(tab)[2] == "$340.00"
    expect found(tab, "2027").is_empty()
    expect found(bo.open_tab("/loads"), "$260.00").is_empty()
  })
}

test "the search ignores case and accents, and one of just spaces lists every row" {
  play(() => {
    (planner, ann, bo) = (open_plant(), joined("ann"), joined("bo"))
    rename(ann, "Désert Water")
    _ = (booked(planner, ann, 10, 2_000, 80), offered(ann, 11, 3_000, 90))
    _ = booked(planner, bo, 17, 1_000, 260)
    tab = planner.open_tab("/loads")
    expect found(tab, "desert") == ["Wed 10 Mar", "Thu 11 Mar"]
    expect (figures(tab)[2], figures(tab)[4]) == ("$80.00", "$90.00")
    expect found(tab, "DÉSERT 11") == ["Thu 11 Mar"]
    expect found(tab, "  ") == ["Wed 10 Mar", "Thu 11 Mar", "Wed 17 Mar"]
  })
}

type Cell = day | hauler | status | size | price | rate
type Spelling = as_shown | capitals | no_commas | marks_swapped

// A word to search for, which is cut from what one of the table's cells shows.
data Word { row: u8, cell: Cell, from: u8, length: u8, spelling: Spelling }

fn Word.text(self, rows: [[Text]]) -> Text {
  shown = rows[Int(@row) % rows.size][Int(@cell)]
  from = Int(@from) % shown.size
  piece = shown[from..min(shown.size, from + 1 + Int(@length) % 9)]
  match @spelling {
    :as_shown => piece
    :capitals => piece.upper_ascii()
    :no_commas => piece.replace(",", "")
    :marks_swapped => if piece.has(',') { piece.replace(",", ".") } else { piece.replace(".", ",") }
  }
}

fn shows(row: [Text], word: Str) -> Bool {
  [Cell.day, :hauler, :size, :price].any(cell => {
    shown = row[Int(cell)].lower_ascii()
    shown.contains(word) or shown.replace(",", "").contains(word)
  })
}

test "a row is listed just if each word is in its day, hauler, size or price" (
  searches: [[Word; 2]; 12],
) {
  set_time_limit(2m)
  play(() => {
    (planner, bo) = with_four_loads()
    _ = (offered(bo, 1, 10_000, 1_000), offered(bo, 2, 100_000, 12.60), offered(bo, 27, 260, 7))
    tab = planner.open_tab("/loads")
    cells = tab.texts(css("tbody tr > *"))
    rows = cells.chunks(Cell.all.size).list()
    expect rows.size == 7
    for words in searches {
      for search in [words[0].text(rows), words.map(word => word.text(rows)).join(" ")] {
        wanted =
          rows.filter(row => search.lower_ascii().words().list().all(word => shows(row, word)))
        expect (search, found(tab, search)) == (search, wanted.map(row => row[0]))
      }
    }
  })
}

test "the search finds nothing that a row doesn't show, even in a column that's hidden" {
  play(() => {
    (planner, bo) = with_four_loads()
    _ = offered(bo, 2, 10_000, 5)
    tab = planner.open_tab("/loads")
    expect found(tab, "1,000 L") == ["Wed 17 Mar"] and found(tab, "$1260.00") == ["Thu 18 Mar"]
    for search in ["1.000", "260,00", "03-17", "March"] { expect found(tab, search).is_empty() }

    expect found(tab, "ann") == ["Wed 17 Mar", "Thu 18 Mar"]
    tab.click("Columns")
    tab.click(css("[aria-label=Columns] label", text: "Hauler"))
    expect tab.is_visible("No results") and found(tab, "wed") == ["Wed 10 Mar", "Wed 17 Mar"]
  })
}

test "the search works whichever other column is hidden" {
  play(() => {
    tab = with_four_loads().0.open_tab("/loads")
    tab.click("Columns")
    label = each("Status", "Size", "Price", "Per 1,000 L")
    tab.click(css("[aria-label=Columns] label", text: label))
    expect found(tab, "ann") == ["Wed 17 Mar", "Thu 18 Mar"] and found(tab, "booked").is_empty()
  })
}

test "a price is found as the reader's region writes it" {
  play(() => {
    _ = with_four_loads()
    tab = open_blank_tab()
    tab.set_language(each("en-DE", "en-FI"))
    tab.visit("/loads")
    sign_in_by_form(tab, "admin", "a-password")
    for search in [tab.texts(css("[data-label=Price]"))[3], "1260", "1260,00"] {
      expect found(tab, search) == ["Thu 18 Mar"]
    }

    expect found(tab, "26000").is_empty()
  })
}
