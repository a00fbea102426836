// A month's loads and what they come to, for checking an invoice against.
import fields
import icons { Icon }
import locale
import text_search
import time { YearMonth }
import extra/data_table { Column, DataTable, FilterOption, Query }
import ../../share/stages { Stage }
import ../../share/units { Money }
import ../../share/wording { day_text, liters_text }
import ../../src/deal { Deal }
import ../../src/ledger { Entry, Ledger }
import ./layout { Shell }
import ./prices { price_text, rate }

view LoadsScreen(month: YearMonth? = none) at "/loads" in Shell {
  live shown = await Server.ledger.for_month(month)

  <title>"Loads"</title>
  <header>
    <h1>"Loads in {locale.date(@shown.month.first_day(), :month_and_year)}"</h1>
    <nav class="row" aria-label="Months">
      if @shown.month.plus_months(-1) is some(previous) {
        <a class="button icon" href="/loads?month={previous}" aria-label="Previous month">
          <Icon name={icons.chevron_left}/>
        </a>
      }
      if @shown.month.plus_months(1) is some(next) {
        <a class="button icon" href="/loads?month={next}" aria-label="Next month">
          <Icon name={icons.chevron_right}/>
        </a>
      }
    </nav>
  </header>
  <LoadTable shown={@shown}/>
}

view Total(stage: Stage, rows: List<Row>, currency: Str) {
  live deals = rows.map(row => row.deal).filter(deal => deal.stage == stage)
  live liters = @deals.sum(deal => Int(deal.liters))
  live cost = Money.units(@deals.sum(deal => deal.price.units))

  <div>
    <dt>{stage.label}</dt>
    <dd>{price_text(@cost, currency)}</dd>
    <dd>
      if @liters > 0 {
        "{liters_text(@liters)}, at {price_text(rate(@cost, @liters), currency)} per 1,000 L"
      } else {
        "No loads"
      }
    </dd>
  </div>
}

// The table would search a date or a number in its own way of writing it, and take "1,000" to be in
// "10,000". So it only searches `found_by`, which has the search itself if the row shows each word.
data Row { deal: Deal, hauler: Text, found_by: Text }

Row is fields.Fields

// What a search can find in a cell: its text, and any amount without the marks between thousands.
fn findable(entry: Entry, field: Str, currency: Str) -> Text {
  Deal { day, liters, price, .. } = entry.deal
  match field {
    "deal.day" => day_text(day)
    "hauler" => entry.hauler
    "deal.liters" => "{liters_text(liters)} {liters}"
    "deal.price" => {
      (text, mark) = (price_text(price, currency), locale.decimal_mark())
      digits = "{price}".replace(".", mark)
      if mark == "," { "{text} {digits}" } else { "{text} {digits} {text.replace(",", "")}" }
    }
    else => ""
  }
}

fn rows_for(shown: Ledger, texts: [Text], search: Str) -> List<Row> {
  words = Query { search }.search_words()
  List.filled_by(shown.entries.size, at => {
    Entry { deal, hauler } = shown.entries[at]
    is_found = words.all(word => texts[at].contains(word))
    Row { deal, hauler, found_by: if is_found { search } else { "" } }
  })
}

fn search_texts(shown: Ledger, columns: [Column]) -> List<Text> {
  visible = columns.filter(column => not column.hidden)
  shown.entries.map(entry => {
    text_search.fold(visible.map(it => findable(entry, it.field, shown.currency)).join(" "))
  })
}

// The totals follow the filters, so that one hauler's can be read off.
view LoadTable(shown: Ledger) {
  var query = Query {}
  live stages = Stage.all.map(stage => FilterOption { value: stage.name, label: stage.label })
  live columns = [
    data_table.column("deal.day", "Day", searchable: false),
    data_table.column("hauler", "Hauler", filter: true, cell_class: "wrap", searchable: false),
    data_table.column(
      "deal.stage",
      "Status",
      options: @stages,
      cell_class: "card-top",
      searchable: false,
    ),
    data_table.column("deal.liters", "Size", searchable: false),
    data_table.column("deal.price", "Price", searchable: false),
    data_table.column(
      "rate",
      "Per 1,000 L",
      numeric: true,
      also_shows: ["found_by"],
      has_data: false,
    ),
  ]
  live choices = data_table.column_choices()
  live search = @query.search
  live is_searching = not @search.is_empty()
  live texts = if @is_searching { search_texts(shown, @choices.arrange(@columns)) } else { [] }
  live rows = rows_for(shown, @texts, @search)
  live table = data_table.table(
    @rows,
    row => row.deal.id,
    @columns,
    @query,
    default_sort: "deal.day",
    choices: @choices,
    on.query: @query = value,
  )

  <dl class="stats totals">
    for stage in [Stage.delivered, Stage.booked, Stage.offered] key stage {
      <Total stage={stage} rows={@table.matching_rows()} currency={shown.currency}/>
    }
  </dl>
  <DataTable table={@table} label="Loads" empty="No loads are dated in this month.">
    view cell(row, field) {
      deal = row.deal
      match field {
        "deal.day" => "{day_text(deal.day)}"
        "hauler" => <span class="typed">{row.hauler}</span>
        "deal.stage" => <span class="badge {tone(deal.stage)}">{deal.stage.label}</span>
        "deal.liters" => "{liters_text(deal.liters)}"
        "deal.price" => "{price_text(deal.price, shown.currency)}"
        else => "{price_text(rate(deal.price, deal.liters), shown.currency)}"
      }
    }
  </DataTable>
}

table tone(stage: Stage) -> Literal {
  :offered   => "warning"
  :booked    => "primary"
  :delivered => "success"
  else       => ""
}
