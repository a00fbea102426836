// How amounts and days are written, so that a refusal from the server matches the screen.
import time { Date }

const weekdays: [Str; 7] = [
  "Monday", "Tuesday", "Wednesday", "Thursday", "Friday", "Saturday", "Sunday",
]

pub fn liters_text(liters: Int) -> Text { "{liters.with_commas()} L" }

pub fn weekday_text(day: Date) -> Text { weekdays[day.weekday() - 1].first_bytes(3) }

pub fn day_text(day: Date) -> Text {
  month = time.month_names[day.month - 1]
  "{weekday_text(day)} {day.day} {month.first_bytes(3)}"
}

expect liters_text(24_000) == "24,000 L"
expect day_text(Date { year: 2027, month: 3, day: 7 }) == "Sun 7 Mar"
