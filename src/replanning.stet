// Brings the booked days into line with the records. Every change that may affect a booking ends
// by calling `replan`, in the same transaction.
import time { Date }
import ./calendar { Calendar }
import ./day_input { read_day }
import ./day_output { store_visits }
import ./hints { Hints }
import ./nights { cover_mornings }
import ./planner { confirm, plan }
import ./rota { Rota }
import ./schedule { DayVisit }
import ./state { State }

// A visit that is new, or whose time, helpers or cover aren't what they were.
pub data Change { person_id: Text, date: Date, visit: DayVisit, was_covered: Bool }

// Plans each booked day from `first` on. A visit of an earlier day may move too, to cover one that
// follows it overnight. Days that are over stay as they were.
pub fn replan(edit state: State, calendar: Calendar, first: Date) -> List<Change> {
  before = copy state
  plan_days(edit state, calendar, first, plan)

  // That step looks only at the visits near each move. This makes sure that the planner's proofs
  // cover the days as they're saved, and brings every uncovered visit's reason up to date.
  if cover_mornings(edit state, calendar) is some(changed) {
    plan_days(edit state, calendar, changed, confirm)
  }

  changes_since(before, state)
}

// The days go in order, since each depends on those before it.
pub fn plan_days(
  edit state: State,
  calendar: Calendar,
  first: Date,
  planner: fn(edit Rota, Hints),
) {
  for date in state.booked_days.all().from(max(first, calendar.today)).keys() {
    var day = read_day(state, calendar, date)
    planner(edit day.rota, day.hints)
    for home in 0..day.people.size { store_visits(edit state, day, home) }
  }
}

fn changes_since(before: State, state: State) -> List<Change> {
  var changes = List<Change>()
  _ = state.visits.all_changes(before.visits, ((person_id, date), stored, planned) => {
    for visit in planned?.visits else [] {
      was = stored?.visit(visit.name)
      if was is some(it) and it.staffing() == visit.staffing() { continue }
      changes.push(Change { person_id, date, visit, was_covered: was?.staffing() is not none })
    }

    true
  })

  changes
}
