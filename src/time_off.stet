// What keeps a person from having their visits: stays away from home, and call-offs.
import time { Date }
import ./calendar { Calendar, minutes_per_day }
import ./care { Need }
import ./schedule { Cancellation, Stay }
import ./spacing { Minutes, Span, Window }
import ./state { State }

// One person's, for the day that's being planned.
pub data TimeOff { stays: List<Stay>, called_off: List<(Date, Text)> }

pub fn TimeOff.new(state: State, calendar: Calendar, person_id: Str, date: Date) -> TimeOff {
  // A day to spare allows for a change of the clocks.
  midnight = calendar.midnight(date)
  end = midnight + 2 * minutes_per_day
  TimeOff {
    stays: state.stays_after(person_id, midnight).map(((_, it)) => it).filter(it => it.from < end),
    called_off: state.call_offs.all()
      .under((person_id, date))
      .keys()
      .map(((_, day, name)) => (day, name)),
  }
}

pub fn TimeOff.is_called_off(self, date: Date, need: Need) -> Bool {
  @called_off.any(((day, name)) => day == date and name == need.name)
}

// Whether the start is in the visit's window, and puts no part of it in a stay.
pub spec fn TimeOff.is_clear(
  self,
  calendar: Calendar,
  date: Date,
  need: Need,
  start: Minutes,
) -> Bool {
  calendar.at(date, need.earliest) <= start <= calendar.at(date, need.latest)
    and every stay in @stays {
      start + need.minutes <= stay.from or (stay.until is some(until) and until <= start)
    }
}

pub fn TimeOff.clear_starts(self, calendar: Calendar, date: Date, need: Need) -> Window {
  claim every start: Minutes { result.has(start) == @is_clear(calendar, date, need, start) }

  var window = calendar.window(date, need.earliest, need.latest)
  end = window.latest + 1
  for stay in @stays {
    window.bar(Span { start: stay.from - need.minutes + 1, end: stay.until else end })
  }

  window
}

pub fn TimeOff.cancellation(self, calendar: Calendar, date: Date, need: Need) -> Cancellation? {
  claim (result == :called_off) == @is_called_off(date, need)
  claim if result == :away {
    every start: Minutes { not @is_clear(calendar, date, need, start) }
  }

  if @is_called_off(date, need) { return :called_off }
  if @clear_starts(calendar, date, need).is_empty() { :away } else { none }
}
