// The level, day by day. It jumps up with each morning's deliveries, and slopes down with the
// washing.
import ../../share/forecast { Level, Load }
import ../../share/outlook { Outlook, booking_days }
import ../../share/pick { effect_of }
import ../../share/wording { day_text, liters_text, weekday_text }
import ../../src/deal { Deal }
import ./chart_scale { Scale, gridlines }
import ./deals { deal_text }
import ./trial { loads_of }

// `trials` are offers to draw on top of the booked loads.
pub view LevelChart(outlook: Outlook, trials: List<Deal>) {
  var shows_all = false
  live loads = loads_of(trials, outlook)
  live day_count = if @shows_all { booking_days } else { days_to_show(outlook, @loads) }

  <figure id="chart" class="card stack">
    <figcaption class="row">
      <h2>"Tank level"</h2>
      <div class="segmented end">
        <button aria-pressed={not @shows_all} on.click={@shows_all = false}>
          "{outlook.window} days"
        </button>
        <button aria-pressed={@shows_all} on.click={@shows_all = true}>"6 weeks"</button>
      </div>
    </figcaption>
    <Plot outlook={outlook} loads={@loads} day_count={@day_count}/>
    <ul class="legend">
      <li class="key-water">"In the tank"</li>
      <li class="key-brim">"Full"</li>
      <li class="key-short">"Shortage"</li>
      <li class="key-spill">"Overflow"</li>
      match trials {
        [] => {}
        [deal] => <li class="key-trial">"With {deal_text(deal)}"</li>
        else => <li class="key-trial">"With {trials.size} loads"</li>
      }
    </ul>
  </figure>
}

// The planning window, stretched to show the loads and the first day that they spill on.
fn days_to_show(outlook: Outlook, loads: [Load]) -> Int {
  last_load = loads.map(load => load.day).max() else 0
  first_spill = effect_of(loads, outlook).added_overflow?.from_day else 0
  max(outlook.window, max(last_load, first_spill) + 1)
}

view Plot(outlook: Outlook, loads: List<Load>, day_count: Int) {
  live capacity = outlook.plan.capacity
  live booked: List<Level> = outlook.plan.levels()[..day_count]
  live tried: List<Level> = outlook.plan.plus(loads).levels()[..day_count]
  live scale = Scale.around(@capacity, @booked + @tried)

  <div class="plot" class.dense={day_count > 16}>
    for liters in gridlines(@capacity) + [Int(@capacity)] {
      <div class="gridline" class.brim={liters == @capacity} style.top="{@scale.y(liters)}%">
        <span>{liters_text(liters)}</span>
      </div>
    }
    <ol>
      for index, level in @tried key index {
        day = outlook.date(index)
        summary = "{day_text(day)}: {describe(level, outlook.plan.flows[index].needed)}"
        <li class.monday={day.weekday() == 1} tabindex="0" aria-label={summary} data-tip={summary}>
          <DayShapes booked={@booked[index]} tried={level} scale={@scale}/>
          <span class="date"><small>{weekday_text(day)}</small>"{day.day}"</span>
        </li>
      }
    </ol>
    if outlook.reserve > 0 {
      <div class="reserve" style.top="{@scale.y(outlook.reserve)}%">
        <span>"Reserve {liters_text(outlook.reserve)}"</span>
      </div>
    }
  </div>
}

view DayShapes(booked: Level, tried: Level, scale: Scale) {
  <svg viewBox="0 0 10 100" preserveAspectRatio="none" aria-hidden="true">
    if tried.filled != booked.filled or tried.opening != booked.opening {
      <polygon class="trial" points="{surface(tried, scale)} {floor(scale)}"/>
      <polyline class="trial-surface" points={surface(tried, scale)}/>
    }
    <polygon class="water" points="{surface(booked, scale)} {floor(scale)}"/>
    <polyline class="surface" points={surface(booked, scale)}/>
    if booked.short > tried.short {
      <polygon class="covered" points={bar(0, -booked.short, scale)}/>
    }
    if tried.short > 0 {
      <polygon class="short" points={bar(0, -tried.short, scale)}/>
    }
    if tried.spilled > 0 {
      <polygon class="spill" points={bar(tried.filled, tried.filled + tried.spilled, scale)}/>
    }
  </svg>
}

fn surface(level: Level, scale: Scale) -> Text {
  "0,{scale.y(level.opening)} 0,{scale.y(level.filled)} 10,{scale.y(level.closing)}"
}

fn floor(scale: Scale) -> Text { "10,{scale.y(0)} 0,{scale.y(0)}" }

fn bar(from: Int, to: Int, scale: Scale) -> Text {
  "0,{scale.y(from)} 0,{scale.y(to)} 9,{scale.y(to)} 9,{scale.y(from)}"
}

fn describe(level: Level, needed: Int) -> Text {
  delivered = level.filled + level.spilled - level.opening
  var parts = List<Text>()
  if delivered > 0 { parts.push("{liters_text(delivered)} in") }
  if level.spilled > 0 { parts.push("{liters_text(level.spilled)} spilled") }
  parts.push("{liters_text(needed)} for washing")
  parts.push(
    if level.short > 0 {
      "{liters_text(level.short)} short"
    } else {
      "{liters_text(level.closing)} left"
    }
  )

  parts.join(", ")
}
