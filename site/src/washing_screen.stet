// The washing plan, with what it leaves in the tank each day.
import time { Date }
import extra/data_table
import ../../share/wording { day_text, liters_text }
import ../../src/washing { WashingDay }
import ./layout { Shell }
import ./washing_forms { DayForm, RoutineForm }

view WashingScreen() at "/washing" in Shell {
  live plan = await Server.washing.plan()
  var edited: Date? = none

  <title>"Washing"</title>
  <header>
    <hgroup><h1>"Washing"</h1><p>"The water that the mirrors need each day."</p></hgroup>
  </header>
  <RoutineForm routine={@plan.routine}/>
  <h2>"The next six weeks"</h2>
  <DayTable days={@plan.days} on.edit={@edited = value}/>
  if @plan.days.first_where(it => it.day == @edited) is some(chosen) {
    <DayForm washing={chosen} on.close={@edited = none}/>
  }
}

view DayTable(days: List<WashingDay>, on.edit: Date) {
  live columns = [
    data_table.column("day", "Day", sortable: false),
    data_table.column("need.reason", "Plan", sortable: false, cell_class: "wrap"),
    data_table.column("delivered", "Deliveries", sortable: false),
    data_table.column("need.liters", "Washing", sortable: false),
    data_table.column("level.closing", "Left in the tank", sortable: false),
    data_table.actions_column("Change", width: 96),
  ]
  live table =
    data_table.table(days, washing => "{washing.day}", @columns, data_table.Query { page_size: 42 })

  <data_table.Table table={@table} label="Washing by day">
    view cell(washing, field) {
      match field {
        "day" => "{day_text(washing.day)}"
        "need.reason" => <Reason washing={washing}/>
        "delivered" => if washing.delivered > 0 { "+{liters_text(washing.delivered)}" } else { "–" }
        "need.liters" => if washing.is_done { "Done" } else { {liters_text(washing.need.liters)} }
        "level.closing" => <WhatsLeft washing={washing}/>
        else => if not washing.is_done {
          <button
            class="small ghost"
            aria-label="Change {day_text(washing.day)}"
            on.click={on.edit(washing.day)}
          >
            "Change"
          </button>
        }
      }
    }
  </data_table.Table>
}

view Reason(washing: WashingDay) {
  if not washing.need.reason.is_blank() {
    <strong class="typed">{washing.need.reason}</strong>
  } else if washing.need.liters != washing.usual {
    <strong>"Changed"</strong>
  } else {
    <span class="muted">"As usual"</span>
  }
}

view WhatsLeft(washing: WashingDay) {
  level = washing.level

  if level.spilled > 0 {
    <span class="badge danger">"{liters_text(level.spilled)} spilled"</span> " "
  }
  if level.short > 0 {
    <span class="badge warning">"{liters_text(level.short)} short"</span>
  } else {
    {liters_text(level.closing)}
  }
}
