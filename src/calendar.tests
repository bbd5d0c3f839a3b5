import tzdata

expect ClockTime.read("08:30") == ClockTime { minutes: 510 }
expect ["8:30", "24:01", "12:60", "08:30:00", ""].all(text => ClockTime.read(text) is none)
expect weekday_of(time.Date { year: 2027, month: 3, day: 7 }) == :sun

test "a time reads back as it was written" (clock_time: ClockTime) {
  expect ClockTime.read("{clock_time}") == clock_time
}

test "the day that the clocks go forward is an hour short, and its times stay in order" {
  calendar = Calendar(tzdata.load("Europe/Berlin") else panic("that's a zone"), Moment.epoch())
  date = time.Date { year: 2027, month: 3, day: 28 }
  starts = [0, 119, 150, 180, 1440].map(minutes => calendar.at(date, ClockTime { minutes }))
  expect starts.map(start => start - starts[0]) == [0, 119, 120, 120, 23 * 60]
  expect "{calendar.clock_time(starts[2])}" == "03:00"
}
