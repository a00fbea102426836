// How amounts and days are written, so that a refusal from the server matches the screen.
import time { Date }
import ./outlook { Outlook }
import ./pick { Total }
import ./verdict { Verdict }

pub const weekdays: [Str; 7] = [
  "Monday", "Tuesday", "Wednesday", "Thursday", "Friday", "Saturday", "Sunday",
]

pub fn liters_text(liters: Int) -> Text { "{liters.with_commas()} L" }

pub fn weekday_text(day: Date) -> Text { weekdays[day.weekday() - 1].first_bytes(3) }

pub fn month_text(day: Date) -> Text { time.month_names[day.month - 1].first_bytes(3) }

pub fn day_text(day: Date) -> Text { "{weekday_text(day)} {day.day} {month_text(day)}" }

pub fn total_text(total: Total, outlook: Outlook) -> Text {
  "{liters_text(total.liters)} from {day_text(outlook.date(total.from_day))}"
}

pub fn verdict_text(verdict: Verdict, outlook: Outlook) -> Text {
  match verdict {
    :prevents_shortage(day, liters) =>
      "Covers {liters_text(liters)} from {day_text(outlook.date(day))}"
    :fits => "Covers no shortage in the next {outlook.window} days"
    :causes_shortage(day, liters) =>
      "Leaves {liters_text(liters)} short from {day_text(outlook.date(day))}"
    :makes_no_difference => "Changes no shortage between the two dates"
    :overflows(day, liters) => "Spills {liters_text(liters)} from {day_text(outlook.date(day))}"
  }
}

expect liters_text(24_000) == "24,000 L"
expect day_text(Date { year: 2027, month: 3, day: 7 }) == "Sun 7 Mar"
