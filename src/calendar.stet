// Times as people write them, on the agency's own clock.
import json { Json }
import time

pub type Weekday = mon | tue | wed | thu | fri | sat | sun
pub Weekday is Json

pub fn weekday_of(date: time.Date) -> Weekday { Weekday.all[date.weekday() - 1] }

pub const minutes_per_day = 24 * 60

pub type MinutesIntoDay = Int where 0 <= it <= minutes_per_day

// A time such as 08:30. 24:00 is the end of the day.
pub data ClockTime { minutes: MinutesIntoDay }

pub ClockTime is Shown {
  fn text(self) -> Text {
    "{(@minutes / 60).zero_pad(2)}:{(@minutes % 60).zero_pad(2)}"
  }
}

pub ClockTime is FromText {
  misfit = "must be a time such as 08:30"

  fn read(text: Str) -> ClockTime? {
    if text == "24:00" { return ClockTime { minutes: minutes_per_day } }
    if text.size != 5 { return none }
    parsed = try time.TimeOfDay.parse(text)
    ClockTime { minutes: parsed.hour * 60 + parsed.minute }
  }
}

expect ClockTime.read("08:30") == ClockTime { minutes: 510 }
expect ["8:30", "24:01", "12:60", "08:30:00", ""].all(text => ClockTime.read(text) is none)
expect weekday_of(time.Date { year: 2027, month: 3, day: 7 }) == :sun

test "a time reads back as it was written" (clock_time: ClockTime) {
  expect ClockTime.read("{clock_time}") == clock_time
}
