// What keeps a person from having their visits: stays away from home, and call-offs.
import time { Date }
import ./calendar { Calendar, ClockTime, day_after, minutes_per_day, weekday_of }
import ./care { Need, Person }
import ./schedule { Cancellation, Stay }
import ./spacing { Minutes, Span, Window }
import ./state { State }

// One person's, for the day that's being planned and the two that it leaves room for.
pub data TimeOff { stays: List<Stay>, called_off: List<(Date, Text)> }

pub fn TimeOff.new(state: State, calendar: Calendar, person_id: Str, date: Date) -> TimeOff {
  // A day to spare allows for a change of the clocks.
  midnight = calendar.midnight(date)
  end = midnight + 4 * minutes_per_day
  TimeOff {
    stays: state.stays_after(person_id, midnight).map(((_, it)) => it).filter(it => it.from < end),
    called_off: state.call_offs.all()
      .from((person_id, date))
      .through((person_id, date.plus_days(2) else date))
      .keys()
      .map(((_, day, name)) => (day, name)),
  }
}

pub fn TimeOff.is_called_off(self, date: Date, need: Need) -> Bool {
  @called_off.any(((day, name)) => day == date and name == need.name)
}

spec fn is_outside(stay: Stay, start: Minutes, length: Minutes) -> Bool {
  start + length <= stay.from or (stay.until is some(until) and until <= start)
}

// Whether the start is in the visit's window, and puts no part of it in a stay.
pub spec fn TimeOff.is_clear(
  self,
  calendar: Calendar,
  date: Date,
  need: Need,
  start: Minutes,
) -> Bool {
  calendar.at(date, need.earliest) <= start <= calendar.at(date, need.latest)
    and every stay in @stays { is_outside(stay, start, need.minutes) }
}

pub fn TimeOff.clear_starts(self, calendar: Calendar, date: Date, need: Need) -> Window {
  claim every start: Minutes { result.has(start) == @is_clear(calendar, date, need, start) }

  @around_stays(calendar.window(date, need.earliest, need.latest), need.minutes)
}

// The starts in `window` that put no part of a visit of this length in a stay.
pub fn TimeOff.around_stays(self, window: Window, length: Minutes) -> Window {
  claim every start: Minutes {
    result.has(start)
      == (window.has(start) and every stay in @stays { is_outside(stay, start, length) })
  }

  var clear = copy window
  for stay in @stays {
    clear.bar(Span { start: stay.from - length + 1, end: stay.until else window.latest + 1 })
  }

  clear
}

pub fn TimeOff.cancellation(self, calendar: Calendar, date: Date, need: Need) -> Cancellation? {
  claim (result == :called_off) == @is_called_off(date, need)
  claim if result == :away {
    every start: Minutes { not @is_clear(calendar, date, need, start) }
  }

  if @is_called_off(date, need) { return :called_off }
  if not @stays.is_empty() and @clear_starts(calendar, date, need).is_empty() {
    :away
  } else {
    none
  }
}

// Returns, for each of the person's visits, the starts on this date that leave room for all the
// others on it and on the next. A visit that's cancelled has none, and needs no room.
pub fn TimeOff.rooms_on(self, calendar: Calendar, person: Person, date: Date) -> List<Window> {
  if @stays.is_empty() and @called_off.is_empty() {
    rooms = person.room_on(weekday_of(date)) else panic("a plan with a flaw is never saved")
    return rooms.map(
      it => calendar.window(
        date,
        ClockTime { minutes: it.earliest },
        ClockTime { minutes: it.latest },
      )
    )
  }

  dates = [date, day_after(date)]
  windows = dates.flat_map(day => person.visits.map(need => {
    if @is_called_off(day, need) { Window.empty() } else { @clear_starts(calendar, day, need) }
  }))

  // Stays may leave no timetable. A visit will then be uncovered, but there's no telling which.
  for count in [2, 1] {
    links = person.links_through(dates[..count].map(day => weekday_of(day)), repeats: false)
    rooms = spacing.narrowed_among_possible(windows, links) else continue
    return copy rooms[..person.visits.size]
  }

  copy windows[..person.visits.size]
}

// A pin that's clear of the stays still needs room, even if they leave another visit no time by it.
// `visit` is a position in the person's visits.
pub fn TimeOff.upholds_pin(
  self,
  calendar: Calendar,
  person: Person,
  date: Date,
  visit: Size,
  start: Minutes,
) -> Bool {
  not @stays.is_empty()
    and @clear_starts(calendar, date, person.visits[visit]).has(start)
    and TimeOff { ..self, stays: [] }.rooms_on(calendar, person, date)[visit].has(start)
}
