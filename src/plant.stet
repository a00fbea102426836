// What's saved about the plant and its tank.
import time { Date }
import tzdata
import ../share/outlook { PlanningDays }
import ../share/units { Liters, Volume }

pub type PlantName = Text
  where not it.is_blank() and it.char_count() <= 60, "Enter a name of up to 60 characters."

pub type Currency = Text
  where it.size == 3 and it.bytes.all(letter => letter is 'A'..='Z'),
    "Enter three capital letters, such as USD."

// What the gauge showed on `day`, once `delivered_so_far` liters of that day's loads were in.
pub data Reading {
  day: Date,
  liters: Liters,
  delivered_so_far: Size = 0,
  is_after_washing: Bool,
  late_ids: List<Text> = [],  // the loads from earlier days that were signed for with it
}

pub fn Reading.includes_washing_on(self, day: Date) -> Bool { @is_after_washing and day == @day }

pub data Plant {
  name: PlantName,
  capacity: Volume,
  zone: Text,
  currency: Currency,
  planning_days: PlanningDays = 14,
  reading: Reading,
  reserve: Liters = 0,  // what should be left after each day's washing
} where reading.liters <= capacity and reserve <= capacity

// The water that washing takes on each day of an ordinary week, from Monday on.
pub type Week = List<Liters> where it.size == 7, "Enter an amount for each day of the week."

pub type Reason = Text where it.char_count() <= 60, "Keep the reason to 60 characters."

// A day whose washing differs from the usual week's.
pub data SpecialDay { liters: Liters, reason: Reason }

pub fn local_date(zone: Str, now: Moment) -> Date? { tzdata.load(zone)?.to_local(now).date }

// A change of time zone can set the calendar back, but the plant's day never goes back past its
// last reading, since nothing is known of the level before that.
pub fn Plant.today(self, now: Moment) -> Date {
  claim result >= @reading.day
  claim local_date(@zone, now) is some(there)
    and result >= there
    and (result == there or result == @reading.day)

  local = local_date(@zone, now) else panic("a zone is checked before it's saved")
  if local < @reading.day { @reading.day } else { local }
}
