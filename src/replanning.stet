// Brings the booked days into line with the records. Every change that may affect a booking ends
// by calling `replan`, in the same transaction.
import time { Date }
import ./calendar { Calendar }
import ./day_input { read_day }
import ./day_output { store_visits }
import ./going_ahead { end_lapsed_bookings }
import ./nights { mend_nights }
import ./planner { confirm, is_settled, plan }
import ./rota { VisitId }
import ./schedule { DayVisit, Staffing }
import ./state { State }

// A visit that is new, or whose cover, helpers, times or care aren't what they were. `was` is
// the booking that it had.
pub data Change { person_id: Text, date: Date, visit: DayVisit, was: Staffing? }

// Plans each booked day from `first` on. A visit of an earlier day may move too, to cover one that
// follows it overnight, or be covered, if no booked visit needs room after it. Days that are over
// stay as they were.
pub fn replan(
  edit state: State,
  calendar: Calendar,
  first: Date,
  is_move: Bool = false,
) -> List<Change> {
  claim plan_days(first: first, pass: :plan) called
  claim after mend_nights(_, _, _, _) returned some(changed) { plan_days(first: changed) called }

  before = copy state
  plan_days(edit state, calendar, first, :plan)

  // That step looks only at the visits near each move. This makes sure that the planner's proofs
  // cover the days as they're saved, and brings every uncovered visit's reason up to date.
  if mend_nights(edit state, calendar, before, is_move) is some(changed) {
    plan_days(edit state, calendar, changed, :confirm)
  }

  changes_since(before, state)
}

pub type Pass = plan | confirm

// The days go in order, since each depends on those before it.
pub fn plan_days(edit state: State, calendar: Calendar, first: Date, pass: Pass) {
  // What's stored is the planner's answer to the day as it was read.
  claim before store_visits(_, day, _) {
    (last read_day returned given and day.rota.has_terms_of(given.rota)) and every id: VisitId {
      if day.rota.has(id) { is_settled(day.rota, id) }
    }
  }

  for date in state.booked_days.all().from(max(first, calendar.today)).keys() {
    var day = read_day(state, calendar, date)
    if end_lapsed_bookings(edit state, day) { day = read_day(state, calendar, date) }
    match pass {
      :plan => plan(edit day.rota, day.hints)
      :confirm => confirm(edit day.rota, day.hints)
    }

    for home in 0..day.people.size { store_visits(edit state, day, home) }
  }
}

fn is_same_booking(was: DayVisit, now: DayVisit) -> Bool {
  match now.cover {
    :booked(_) => was.cover == now.cover and was.minutes == now.minutes and was.care == now.care
    :uncovered(_) => was.cover is :uncovered(_)
    :cancelled(_) => was.cover is :cancelled(_)
  }
}

fn changes_since(before: State, state: State) -> List<Change> {
  var changes = List<Change>()
  _ = state.visits.all_changes(before.visits, ((person_id, date), stored, planned) => {
    for visit in planned?.visits else [] {
      was = stored?.visit(visit.name)
      if was is some(it) and is_same_booking(it, visit) { continue }
      changes.push(Change { person_id, date, visit, was: was?.staffing() })
    }

    true
  })

  changes
}
