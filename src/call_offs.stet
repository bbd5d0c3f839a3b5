// The routes by which a coordinator calls off one visit, or undoes that. Each repairs the booked
// days.
import error
import time { Date }
import server/http { Request, Response, Staff }
import server/verbs { Verbs }
import ./calendar { Calendar, agency_calendar }
import ./moves { check_can_change }
import ./replanning { replan }
import ./reports { report_changes }
import ./state { State, database }

const max_days_ahead = 365

pub fn add_routes(edit router: http.Router<Text>) {
  router.write("PUT /people/:id/days/:date/visits/:visit/cancellation", call_off)
  router.write("DELETE /people/:id/days/:date/visits/:visit/cancellation", undo)
}

fn call_off(caller: Staff<Text>, request: Request, id: Str, date: Date, visit: Str) -> Response {
  database.write(request, caller, (state, tx) => {
    calendar = agency_calendar(tx.now)
    check_visit(state, calendar, id, date, visit)
    if not state.call_offs.has((id, date, visit)) {
      state.call_offs.insert((id, date, visit), tx.now)
    }

    changes = replan(edit state, calendar, calendar.today)
    http.json_of(200, report_changes(state, calendar, changes))
  })
}

fn undo(caller: Staff<Text>, request: Request, id: Str, date: Date, visit: Str) -> Response {
  database.write(request, caller, (state, tx) => {
    calendar = agency_calendar(tx.now)
    check_visit(state, calendar, id, date, visit)
    state.call_offs.remove((id, date, visit))
    changes = replan(edit state, calendar, calendar.today)
    http.json_of(200, report_changes(state, calendar, changes))
  })
}

// Fails unless the visit may be called off. Its day needn't be booked.
pub fn check_visit(state: State, calendar: Calendar, id: Str, date: Date, name: Str) {
  person = error.found(state.people.get(id))
  error.check(
    time.days_between(calendar.today, date) <= max_days_ahead,
    "a visit can be called off at most {max_days_ahead} days ahead",
    code: "date_out_of_range",
  )

  if not person.has_visit(name, date) { fail error.not_found() }
  check_can_change(state, calendar, id, date, name)
}
