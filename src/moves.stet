// The routes by which a coordinator moves one visit to a time of their choosing.
import error
import json { Json }
import time { Date }
import server/http { Request, Response, Staff }
import server/verbs { Verbs }
import ./calendar { Calendar, ClockTime, agency_calendar }
import ./replanning { Change, replan }
import ./reports { report_changes }
import ./spacing { Minutes }
import ./state { State, database }
import ./time_off { TimeOff }

pub fn add_routes(edit router: http.Router<Text>) {
  router.write("PUT /people/:id/days/:date/visits/:visit/start", move)
  router.write("DELETE /people/:id/days/:date/visits/:visit/start", release)
}

data Move is Json { start: ClockTime }

fn move(
  caller: Staff<Text>,
  request: Request,
  id: Str,
  date: Date,
  visit: Str,
  wanted: Move,
) -> Response {
  database.write(request, caller, (state, tx) => {
    calendar = agency_calendar(tx.now)
    changes = move_visit(edit state, calendar, id, date, visit, wanted.start)
    http.json_of(200, report_changes(state, calendar, changes))
  })
}

fn release(caller: Staff<Text>, request: Request, id: Str, date: Date, visit: Str) -> Response {
  database.write(request, caller, (state, tx) => {
    calendar = agency_calendar(tx.now)
    changes = release_visit(edit state, calendar, id, date, visit)
    http.json_of(200, report_changes(state, calendar, changes))
  })
}

// Moves the visit, along with any others that have to follow it to keep their gaps. If this fails,
// the caller has to discard its edits, as a transaction does.
pub fn move_visit(
  edit state: State,
  calendar: Calendar,
  id: Str,
  date: Date,
  name: Str,
  to: ClockTime,
) -> List<Change> {
  if is_cancelled(state, calendar, id, date, name) {
    fail error.conflict("the visit is cancelled", code: "cancelled")
  }

  visit = error.found(state.day_of(id, date).visit(name))
  start = calendar.at(date, to)
  if not visit.window.has(start) {
    fail error.conflict("that time is outside the visit's window", code: "outside_window")
  }

  pin(edit state, calendar, id, date, name, start)
  if state.stays_after(id, start).any(((_, stay)) => stay.overlaps(start, visit.minutes)) {
    fail error.conflict("the person is away then", code: "person_away")
  }

  changes = replan(edit state, calendar, calendar.today, is_move: true)
  moved = error.found(state.day_of(id, date).visit(name))
  if moved.cover is :uncovered(reason) {
    fail error.conflict("the visit can't be covered then", code: "{reason}")
  }

  if changes.any(change => change.was is not none and change.visit.staffing() is none) {
    fail error.conflict("another visit would lose its helpers", code: "would_uncover_another")
  }

  changes
}

// A visit can be cancelled before its day is booked.
fn is_cancelled(state: State, calendar: Calendar, id: Str, date: Date, name: Str) -> Bool {
  if state.booked_days.has(date) {
    return state.day_of(id, date).visit(name) is some(it) and it.cover is :cancelled(_)
  }

  person = state.people.get(id) else return false
  need = person.visits.first_where(it => it.name == name and it.is_due(date)) else return false
  TimeOff(state, calendar, id, date).cancellation(calendar, date, need) is not none
}

// The visit stays where it is, but a repair may move it again.
pub fn release_visit(
  edit state: State,
  calendar: Calendar,
  id: Str,
  date: Date,
  name: Str,
) -> List<Change> {
  pin(edit state, calendar, id, date, name, none)
  replan(edit state, calendar, calendar.today)
}

fn pin(edit state: State, calendar: Calendar, id: Str, date: Date, name: Str, start: Minutes?) {
  var day = state.day_of(id, date)
  at = error.found(day.visits.find_where(visit => visit.name == name))
  check_can_change(state, calendar, id, date, name)
  day.visits[at].pinned_start = start
  state.visits.put((id, date), day)
}

pub fn check_can_change(state: State, calendar: Calendar, id: Str, date: Date, name: Str) {
  if date < calendar.today { fail error.conflict("that day is over", code: "too_late") }
  if state.day_of(id, date).visit(name) is some(it) and it.has_begun(calendar, state.person(id)) {
    fail error.conflict("the visit is under way, or over", code: "under_way")
  }
}
