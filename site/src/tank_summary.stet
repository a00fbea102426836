// The figures and warnings at the top of the board.
import icons { Icon }
import ../../share/wording { day_text, liters_text }
import ../../src/board { Board }

pub view TankSummary(board: Board) {
  live outlook = board.outlook
  live levels = @outlook.plan.levels()
  live shortfall = @levels[..@outlook.window].sum(level => Int(level.short))

  <dl class="stats">
    <div>
      <dt>
        if board.read_on == @outlook.today { "Level read today" } else { "Dawn estimate" }
      </dt>
      <dd>{liters_text(@outlook.plan.opening)}</dd>
      <dd>
        "{@outlook.plan.opening * 100 / @outlook.plan.capacity}% full"
        if board.read_on != @outlook.today { ", last read {day_text(board.read_on)}" }
      </dd>
    </div>
    <div>
      <dt>"Runs short"</dt>
      if @levels.find_where(level => level.short > 0) is some(index) {
        <dd>{day_text(@outlook.date(index))}</dd>
        <dd class={if index < @outlook.window { "warning" } else { "success" }}>
          {days_away(index)}
        </dd>
      } else {
        <dd>"Not in sight"</dd>
        <dd class="success">"Six weeks are covered"</dd>
      }
    </div>
    <div>
      <dt>"Still needed"</dt>
      <dd>{liters_text(@shortfall)}</dd>
      <dd>"For the next {@outlook.window} days"</dd>
    </div>
  </dl>
  if @levels.find_where(level => level.spilled > 0) is some(index) {
    spilled = liters_text(@levels[index].spilled)
    <p class="alert danger">
      <Icon name={icons.triangle_alert}/>
      "The booked loads will overflow the tank by {spilled} on {day_text(@outlook.date(index))}."
    </p>
  }
}

fn days_away(days: Int) -> Text {
  match days {
    0 => "Today"
    1 => "Tomorrow"
    else => "In {days} days"
  }
}
