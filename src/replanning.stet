// Brings the booked days into line with the records. Every change that may affect a booking ends
// by calling `replan`, in the same transaction.
import time { Date }
import ./calendar { Calendar }
import ./day_input { read_day }
import ./day_output { store_visits }
import ./planner { plan }
import ./schedule { DayVisit }
import ./state { State }

// A visit that is new, or whose time, helpers or cover aren't what they were.
pub data Change { person_id: Text, date: Date, visit: DayVisit, was_covered: Bool }

// Plans each booked day from `first` on, since each depends on those before it. Days that are over
// stay as they were.
pub fn replan(edit state: State, calendar: Calendar, first: Date) -> List<Change> {
  before = copy state
  for date in state.booked_days.all().from(max(first, calendar.today)).keys() {
    var day = read_day(state, calendar, date)
    plan(edit day.rota, day.hints)
    for home in 0..day.people.size { store_visits(edit state, day, home) }
  }

  changes_since(before, state)
}

fn changes_since(before: State, state: State) -> List<Change> {
  var changes = List<Change>()
  _ = state.visits.all_changes(before.visits, ((person_id, date), stored, planned) => {
    for visit in planned?.visits else [] {
      was = stored?.visit(visit.name)
      if was is some(it) and it.staffing() == visit.staffing() { continue }
      changes.push(Change { person_id, date, visit, was_covered: was?.staffing() is not none })
    }

    true
  })

  changes
}
