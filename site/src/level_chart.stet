// The level, day by day. It jumps up with each morning's deliveries, and slopes down with the
// washing.
import ../../share/forecast { Flow, Level }
import ../../share/outlook { Outlook, booking_days }
import ../../share/wording { day_text, liters_text, weekday_text }
import ./chart_scale { Scale, gridlines }

pub view LevelChart(outlook: Outlook) {
  var shows_all = false
  live day_count = if @shows_all { booking_days } else { outlook.window }
  live capacity = outlook.plan.capacity
  live levels: List<Level> = outlook.plan.levels()[..@day_count]
  live scale = Scale.around(@capacity, @levels)

  <figure id="chart" class="card stack">
    <figcaption class="row">
      <h2>"Tank level"</h2>
      <div class="segmented end">
        <button aria-pressed={not @shows_all} on.click={@shows_all = false}>
          "{outlook.window} days"
        </button>
        <button aria-pressed={@shows_all} on.click={@shows_all = true}>"6 weeks"</button>
      </div>
    </figcaption>
    <div class="plot" class.dense={@day_count > 16}>
      for liters in gridlines(@capacity) {
        <div class="gridline" style.top="{@scale.y(liters)}%">
          <span>{liters_text(liters)}</span>
        </div>
      }
      <div class="gridline brim" style.top="{@scale.y(@capacity)}%">
        <span>{liters_text(@capacity)}</span>
      </div>
      <ol>
        for index, level in @levels key index {
          day = outlook.date(index)
          summary = "{day_text(day)}: {describe(outlook.plan.flows[index], level)}"
          <li
            class.monday={day.weekday() == 1}
            tabindex="0"
            aria-label={summary}
            data-tip={summary}
          >
            <DayShapes level={level} scale={@scale}/>
            <span class="date"><small>{weekday_text(day)}</small>"{day.day}"</span>
          </li>
        }
      </ol>
    </div>
    <ul class="legend">
      <li class="key-water">"In the tank"</li>
      <li class="key-brim">"Full"</li>
      <li class="key-short">"Shortage"</li>
      <li class="key-spill">"Overflow"</li>
    </ul>
  </figure>
}

view DayShapes(level: Level, scale: Scale) {
  <svg viewBox="0 0 10 100" preserveAspectRatio="none" aria-hidden="true">
    <polygon class="water" points="{surface(level, scale)} {floor(scale)}"/>
    <polyline class="surface" points={surface(level, scale)}/>
    if level.short > 0 {
      <polygon class="short" points={bar(0, -level.short, scale)}/>
    }
    if level.spilled > 0 {
      <polygon class="spill" points={bar(level.filled, level.filled + level.spilled, scale)}/>
    }
  </svg>
}

fn surface(level: Level, scale: Scale) -> Text {
  "0,{scale.y(level.opening)} 0,{scale.y(level.filled)} 10,{scale.y(level.closing)}"
}

fn floor(scale: Scale) -> Text { "10,{scale.y(0)} 0,{scale.y(0)}" }

fn bar(from: Int, to: Int, scale: Scale) -> Text {
  "0,{scale.y(from)} 0,{scale.y(to)} 9,{scale.y(to)} 9,{scale.y(from)}"
}

fn describe(flow: Flow, level: Level) -> Text {
  var parts = List<Text>()
  if flow.delivered > 0 { parts.push("{liters_text(flow.delivered)} in") }
  if level.spilled > 0 { parts.push("{liters_text(level.spilled)} spilled") }
  parts.push("{liters_text(flow.needed)} for washing")
  parts.push(
    if level.short > 0 {
      "{liters_text(level.short)} short"
    } else {
      "{liters_text(level.closing)} left"
    }
  )

  parts.join(", ")
}
