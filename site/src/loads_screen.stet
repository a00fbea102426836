// A month's loads and what they come to, for checking an invoice against.
import icons { Icon }
import locale
import time { YearMonth }
import extra/data_table { DataTable, FilterOption, Query }
import ../../share/stages { Stage }
import ../../share/units { Money }
import ../../share/wording { liters_text }
import ../../src/ledger { Ledger }
import ./layout { Shell }
import ./load_search { Row, cell_text, findable, searched_rows, unsearched_rows, with_own_search }
import ./prices { price_text, rate }

view LoadsScreen(month: YearMonth? = none) at "/loads" in Shell {
  live shown = await Server.ledger.for_month(month)

  <title>"Loads"</title>
  <header>
    <h1>"Loads in {locale.date(@shown.month.first_day(), :month_and_year)}"</h1>
    <nav class="row" aria-label="Months">
      if @shown.month.plus_months(-1) is some(previous) {
        <a class="button icon" href="/loads?month={previous}" aria-label="Previous month">
          <Icon name={icons.chevron_left}/>
        </a>
      }
      if @shown.month.plus_months(1) is some(next) {
        <a class="button icon" href="/loads?month={next}" aria-label="Next month">
          <Icon name={icons.chevron_right}/>
        </a>
      }
    </nav>
  </header>
  <LoadTable shown={@shown}/>
}

view Total(stage: Stage, rows: List<Row>, currency: Str) {
  live deals = rows.map(row => row.deal).filter(deal => deal.stage == stage)
  live liters = @deals.sum(deal => Int(deal.liters))
  live cost = Money.units(@deals.sum(deal => deal.price.units))

  <div>
    <dt>{stage.label}</dt>
    <dd>{price_text(@cost, currency)}</dd>
    <dd>
      if @liters > 0 {
        "{liters_text(@liters)}, at {price_text(rate(@cost, @liters), currency)} per 1,000 L"
      } else {
        "No loads"
      }
    </dd>
  </div>
}

// The totals follow the filters, so that one hauler's can be read off.
view LoadTable(shown: Ledger) {
  var query = Query {}
  live stages = Stage.all.map(stage => FilterOption { value: stage.name, label: stage.label })
  live columns = with_own_search([
    data_table.column("deal.day", "Day"),
    data_table.column("hauler", "Hauler", filter: true, cell_class: "wrap"),
    data_table.column("deal.stage", "Status", options: @stages, cell_class: "card-top"),
    data_table.column("deal.liters", "Size"),
    data_table.column("deal.price", "Price"),
    data_table.column("rate", "Per 1,000 L", numeric: true, has_data: false),
  ])
  live choices = data_table.column_choices()
  live search = @query.search
  live is_searching = not @search.is_empty()
  live entries = if @is_searching { findable(shown, @choices.arrange(@columns)) } else { [] }
  live rows = if @is_searching { searched_rows(@entries, @search) } else { unsearched_rows(shown) }
  live table = data_table.table(
    @rows,
    row => row.deal.id,
    @columns,
    @query,
    default_sort: "deal.day",
    choices: @choices,
    on.query: @query = value,
  )

  <dl class="stats totals">
    for stage in [Stage.delivered, Stage.booked, Stage.offered] key stage {
      <Total stage={stage} rows={@table.matching_rows()} currency={shown.currency}/>
    }
  </dl>
  <DataTable table={@table} label="Loads" empty="No loads are dated in this month.">
    view cell(row, field) {
      text = cell_text(row.deal, row.hauler, field, shown.currency)
      match field {
        "hauler" => <span class="typed">{text}</span>
        "deal.stage" => <span class="badge {tone(row.deal.stage)}">{text}</span>
        else => "{text}"
      }
    }
  </DataTable>
}

table tone(stage: Stage) -> Literal {
  :offered   => "warning"
  :booked    => "primary"
  :delivered => "success"
  else       => ""
}
