// What keeps a person from having their visits: those that have been called off.
import time { Date }
import ./care { Need }
import ./schedule { Cancellation }
import ./state { State }

// One person's, for the day that's being planned.
pub data TimeOff { called_off: List<(Date, Text)> }

pub fn TimeOff.new(state: State, person_id: Str, date: Date) -> TimeOff {
  TimeOff {
    called_off: state.call_offs.all()
      .under((person_id, date))
      .keys()
      .map(((_, day, name)) => (day, name)),
  }
}

pub fn TimeOff.cancellation(self, date: Date, need: Need) -> Cancellation? {
  if @called_off.any(((day, name)) => day == date and name == need.name) {
    :called_off
  } else {
    none
  }
}
