// A month's loads and what they come to, for checking an invoice against.
import icons { Icon }
import locale
import time { YearMonth }
import extra/data_table { DataTable, FilterOption }
import ../../share/stages { Stage }
import ../../share/units { Money }
import ../../share/wording { day_text, liters_text }
import ../../src/ledger { Entry, Ledger }
import ./layout { Shell }
import ./prices { price_text, rate }

view LoadsScreen(month: YearMonth? = none) at "/loads" in Shell {
  live shown = await Server.ledger.for_month(month)

  <title>"Loads"</title>
  <header>
    <h1>"Loads in {locale.date(@shown.month.first_day(), :month_and_year)}"</h1>
    <nav class="row" aria-label="Months">
      if @shown.month.plus_months(-1) is some(previous) {
        <a class="button icon" href="/loads?month={previous}" aria-label="Previous month">
          <Icon name={icons.chevron_left}/>
        </a>
      }
      if @shown.month.plus_months(1) is some(next) {
        <a class="button icon" href="/loads?month={next}" aria-label="Next month">
          <Icon name={icons.chevron_right}/>
        </a>
      }
    </nav>
  </header>
  <LoadTable shown={@shown}/>
}

view Total(stage: Stage, entries: List<Entry>, currency: Str) {
  live deals = entries.map(entry => entry.deal).filter(deal => deal.stage == stage)
  live liters = @deals.sum(deal => Int(deal.liters))
  live cost = Money.units(@deals.sum(deal => deal.price.units))

  <div>
    <dt>{stage.label}</dt>
    <dd>{price_text(@cost, currency)}</dd>
    <dd>
      if @liters > 0 {
        "{liters_text(@liters)}, at {price_text(rate(@cost, @liters), currency)} per 1,000 L"
      } else {
        "No loads"
      }
    </dd>
  </div>
}

// The totals follow the filters, so that one hauler's can be read off.
view LoadTable(shown: Ledger) {
  live stages = Stage.all.map(stage => FilterOption { value: stage.name, label: stage.label })
  live columns = [
    data_table.column("deal.day", "Day"),
    data_table.column("hauler", "Hauler", filter: true, cell_class: "wrap"),
    data_table.column(
      "deal.stage",
      "Status",
      options: @stages,
      cell_class: "card-top",
      searchable: false,
    ),
    data_table.column("deal.liters", "Size"),
    data_table.column("deal.price", "Price"),
    data_table.column("rate", "Per 1,000 L", numeric: true, has_data: false),
  ]
  live table =
    data_table.table(shown.entries, entry => entry.deal.id, @columns, default_sort: "deal.day")

  <dl class="stats totals">
    for stage in [Stage.delivered, Stage.booked, Stage.offered] key stage {
      <Total stage={stage} entries={@table.matching_rows()} currency={shown.currency}/>
    }
  </dl>
  <DataTable table={@table} label="Loads" empty="No loads are dated in this month.">
    view cell(entry, field) {
      deal = entry.deal
      match field {
        "deal.day" => "{day_text(deal.day)}"
        "hauler" => <span class="typed">{entry.hauler}</span>
        "deal.stage" => <span class="badge {tone(deal.stage)}">{deal.stage.label}</span>
        "deal.liters" => "{liters_text(deal.liters)}"
        "deal.price" => "{price_text(deal.price, shown.currency)}"
        else => "{price_text(rate(deal.price, deal.liters), shown.currency)}"
      }
    }
  </DataTable>
}

table tone(stage: Stage) -> Literal {
  :offered   => "warning"
  :booked    => "primary"
  :delivered => "success"
  else       => ""
}
