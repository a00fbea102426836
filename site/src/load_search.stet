// The text of the Loads table's cells, and the search of it.
//
// The table's own search would read a date or a number in its own way of writing it, and take
// "1,000" to be in "10,000". So this file decides which rows a search finds, and the table only
// searches `Row.found_by`. It still has all the rows, for its filters and its "No results".
import fields
import locale
import text_search
import extra/data_table { Column, Query }
import ../../share/wording { day_text, liters_text }
import ../../src/deal { Deal }
import ../../src/ledger { Entry, Ledger }
import ./prices { price_text, rate }

// `found_by` is the search itself if that finds this row, and is otherwise empty.
pub data Row { deal: Deal, hauler: Text, found_by: Text }

pub Row is fields.Fields

// What the cell for `field` shows.
pub fn cell_text(deal: Deal, hauler: Str, field: Str, currency: Str) -> Text {
  match field {
    "deal.day" => day_text(deal.day)
    "hauler" => hauler
    "deal.stage" => deal.stage.label
    "deal.liters" => liters_text(deal.liters)
    "deal.price" => price_text(deal.price, currency)
    "rate" => price_text(rate(deal.price, deal.liters), currency)
    else => panic("there's no such column")
  }
}

const searched_fields: List<Text> = ["deal.day", "hauler", "deal.liters", "deal.price"]

// An entry, with all that a search can find in its row. That's slow to work out, so it's kept from
// one keystroke to the next.
pub data Findable { entry: Entry, text: Text }

pub fn findable(shown: Ledger, columns: [Column]) -> List<Findable> {
  searched = columns.filter(column => not column.hidden and searched_fields.has(column.field))
  mark = locale.decimal_mark()
  shown.entries.map(entry => {
    cells = searched.map(column => spellings(entry, column.field, shown.currency, mark))
    Findable { entry, text: text_search.fold(cells.join(" ")) }
  })
}

// A cell's text, and then any amount in it without the marks between thousands. `mark` is the
// reader's decimal mark.
fn spellings(entry: Entry, field: Str, currency: Str, mark: Str) -> Text {
  text = cell_text(entry.deal, entry.hauler, field, currency)
  match field {
    "deal.liters" => "{text} {entry.deal.liters}"
    "deal.price" => {
      digits = "{entry.deal.price}".replace(".", mark)
      if mark == "," { "{text} {digits}" } else { "{text} {digits} {text.replace(",", "")}" }
    }
    else => text
  }
}

pub fn unsearched_rows(shown: Ledger) -> List<Row> {
  shown.entries.map(entry => Row { deal: entry.deal, hauler: entry.hauler, found_by: "" })
}

pub fn searched_rows(entries: [Findable], search: Str) -> List<Row> {
  words = Query { search }.search_words()
  entries.map(it => {
    is_found = words.all(word => it.text.contains(word))
    Row {
      deal: it.entry.deal,
      hauler: it.entry.hauler,
      found_by: if is_found { search } else { "" },
    }
  })
}

// Has the table search `Row.found_by`, and nothing else. It only searches the fields that a column
// shows, so the first is said to show that one too. Which column makes no difference.
pub fn with_own_search(take columns: List<Column>) -> List<Column> {
  for edit column in columns { column.searchable = false }
  columns[0].also_shows = ["found_by"]
  columns
}
