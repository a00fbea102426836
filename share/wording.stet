// How amounts and days are written, so that a refusal from the server matches the screen.
import time { Date }
import ./outlook { Outlook }
import ./pick { Total }
import ./verdict { Verdict }

pub const weekdays: [Str; 7] = [
  "Monday", "Tuesday", "Wednesday", "Thursday", "Friday", "Saturday", "Sunday",
]

pub fn liters_text(liters: Int) -> Text { "{liters.with_commas()} L" }

pub fn weekday_text(day: Date) -> Text { weekdays[day.weekday() - 1].first_bytes(3) }

pub fn month_text(day: Date) -> Text { time.month_names[day.month - 1].first_bytes(3) }

pub fn day_text(day: Date) -> Text { "{weekday_text(day)} {day.day} {month_text(day)}" }

pub fn load_text(liters: Int, day: Date) -> Text { "{liters_text(liters)} on {day_text(day)}" }

// `suffix` follows the liters.
pub fn total_text(total: Total, outlook: Outlook, suffix: Str = "") -> Text {
  "{liters_text(total.liters)}{suffix} from {day_text(outlook.date(total.from_day))}"
}

pub fn verdict_text(verdict: Verdict, outlook: Outlook) -> Text {
  match verdict {
    :prevents_shortage(from_day, liters) =>
      "Covers " + total_text(Total { from_day, liters }, outlook)
    :fits => "Covers no shortage in the next {outlook.window} days"
    :causes_shortage(from_day, liters) =>
      "Leaves " + total_text(Total { from_day, liters }, outlook, suffix: " short")
    :makes_no_difference => "Changes no shortage between the two dates"
    :overflows(from_day, liters) => "Spills " + total_text(Total { from_day, liters }, outlook)
  }
}

expect liters_text(24_000) == "24,000 L"
expect day_text(Date { year: 2027, month: 3, day: 7 }) == "Sun 7 Mar"
