// Times as people write them, on the agency's own clock.
import json { Json }
import settings
import time
import zone { LocalTime, Zone }
import ./spacing { Minutes, Window }

pub type Weekday = mon | tue | wed | thu | fri | sat | sun
pub Weekday is Json

pub fn weekday_of(date: time.Date) -> Weekday { Weekday.all[date.weekday() - 1] }

pub fn day_before(date: time.Date) -> time.Date {
  date.plus_days(-1) else panic("a booked day is near today")
}

pub fn day_after(date: time.Date) -> time.Date {
  date.plus_days(1) else panic("a booked day is near today")
}

pub const minutes_per_day = 24 * 60

pub type MinutesIntoDay = Int where 0 <= it <= minutes_per_day

// A time such as 08:30. 24:00 is the end of the day.
pub data ClockTime { minutes: MinutesIntoDay }

pub ClockTime is Shown {
  fn text(self) -> Text {
    "{(@minutes / 60).zero_pad(2)}:{(@minutes % 60).zero_pad(2)}"
  }
}

pub ClockTime is FromText {
  misfit = "must be a time such as 08:30"

  fn read(text: Str) -> ClockTime? {
    if text == "24:00" { return ClockTime { minutes: minutes_per_day } }
    if text.size != 5 { return none }
    parsed = try time.TimeOfDay.parse(text)
    ClockTime { minutes: parsed.hour * 60 + parsed.minute }
  }
}

// The agency's time zone, and the time of one request. `now` is the next whole minute.
pub data Calendar { zone: Zone, today: time.Date, now: Minutes }

pub fn Calendar.new(zone: Zone, now: Moment) -> Calendar {
  Calendar { zone, today: zone.to_local(now).date, now: now.ms().ceil_div(60_000) }
}

pub fn agency_calendar(now: Moment) -> Calendar { Calendar(settings.Given<Zone>.get(), now) }

// A time that the clocks show twice is the first of the two, and one that they skip is the moment
// when they jump. So a later time on the clock is never an earlier one here.
pub fn Calendar.minute_of(self, local: LocalTime) -> Minutes {
  moment = match @zone.to_moment(local) {
    :unique(it) | :ambiguous(it, _) => it
    :skipped(before, _) => @zone.next_change(before) else panic("the clocks jump after that")
  }

  moment.ms().floor_div(60_000)
}

pub fn Calendar.at(self, date: time.Date, clock_time: ClockTime) -> Minutes {
  day = if clock_time.minutes == minutes_per_day { day_after(date) } else { date }
  @minute_of(LocalTime {
    date: day,
    time: time.TimeOfDay.from_ms_since_midnight(clock_time.minutes * 60_000),
  })
}

pub fn Calendar.midnight(self, date: time.Date) -> Minutes { @at(date, ClockTime { minutes: 0 }) }

// The earliest that a helper who has to travel could start a visit, which may be tomorrow.
pub fn Calendar.earliest_arrival(self, travel: Minutes) -> Minutes { @now + travel }

pub fn Calendar.window(self, date: time.Date, earliest: ClockTime, latest: ClockTime) -> Window {
  Window { earliest: @at(date, earliest), latest: @at(date, latest) }
}

pub fn Calendar.local_time(self, at: Minutes) -> LocalTime {
  @zone.to_local(Moment.from_ms(at * 60_000))
}

// Whether the agency's clocks show that time then.
pub spec fn Calendar.is_shown_as(self, at: Minutes, shown: ClockTime) -> Bool {
  Int.min_value() <= at <= Int.max_value()
    and shown.minutes == @local_time(at).time.hour * 60 + @local_time(at).time.minute
}

pub fn Calendar.clock_time(self, at: Minutes) -> ClockTime {
  claim @is_shown_as(at, result)

  shown = @local_time(at).time
  ClockTime { minutes: shown.hour * 60 + shown.minute }
}
