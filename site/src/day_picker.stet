// A calendar of the days that can be booked, each marked for a load of the given size. It's the
// field `day` of the form that it's in. If the load is `booked_for` a day, the others are marked
// against that.
import time { Date }
import ../../share/outlook { Outlook, booking_days }
import ../../share/units { Volume }
import ../../share/verdict { Mark, room }
import ../../share/wording { day_text, liters_text, month_text, weekdays }
import ./marks { MarkBadge, MarkIcon }

pub view DayPicker(
  outlook: Outlook,
  liters: Volume?,
  must_fit: Bool = false,
  taken: Date? = none,
  booked_for: Date? = none,
) {
  live rooms = room(outlook.plan)

  <fieldset name="day">
    <legend>"Day, with the liters that would fit"</legend>
    <div class="calendar">
      for weekday in weekdays { <small aria-hidden="true">{weekday.first_bytes(3)}</small> }
      for _ in 1..outlook.today.weekday() { <span></span> }

      // Keyed by date, so that the choice stays with its day when the days move up at midnight.
      for index, day in List.filled_by(booking_days, ahead => outlook.date(ahead)) key day {
        mark = if liters is some(size) {
          outlook.move_verdict(day, size, booked_for)?.mark()
        } else {
          none
        }
        <DayChoice
          day={day}
          mark={mark}
          room={@rooms[index]}
          names_month={index == 0 or day.day == 1}
          disabled={day == taken or (must_fit and mark == :overflows)}
        />
      }
    </div>
    <div class="row key">
      for mark in Mark.all.filter(it => it != :causes_shortage or booked_for is not none) key mark {
        <MarkBadge mark={mark}/>
      }
    </div>
  </fieldset>
}

view DayChoice(day: Date, mark: Mark?, room: Int, names_month: Bool, disabled: Bool) {
  <label class="day {mark?.name else "unmarked"}">
    <input
      type="radio"
      name="day"
      value="{day}"
      aria-label={day_text(day)}
      aria-description="Room for {liters_text(room)}. {mark?.label else ""}"
      disabled={disabled}
      required
    />
    <b>
      "{day.day}" if names_month { " {month_text(day)}" }
    </b>
    <span>
      if mark is some(known) { <MarkIcon mark={known}/> }
      {rounded_down(room)}
    </span>
  </label>
}

// Rounding up would promise room that isn't there.
fn rounded_down(liters: Int) -> Text {
  if liters < 1_000 { "{liters}" } else { "{liters / 1_000}k" }
}

expect [999, 55_999].map(rounded_down) == ["999", "55k"]
