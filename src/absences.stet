// The routes by which coordinators say that a helper is absent. Each repairs the booked days.
import error
import json { Json }
import zone { LocalTime }
import server/http { Created, Reply, Request, Response, Staff }
import server/verbs { Verbs }
import ./calendar { agency_calendar }
import ./reports { replan_and_report }
import ./schedule { Absence }
import ./state { database }

pub fn add_routes(edit router: http.Router<Text>) {
  router.read("GET /absences", list)
  router.write("POST /absences", create)
  router.write("DELETE /absences/:id", withdraw)
}

data NewAbsence is Json { helper: Text, from: LocalTime, until: LocalTime }
data AbsenceView { id: Text, helper: Text, from: LocalTime, until: LocalTime }
data AbsenceList is Json { absences: List<AbsenceView> }

// Leaves out those that ended before today.
fn list(_: Staff<Text>, request: Request) -> AbsenceList {
  calendar = agency_calendar(Clock.now())
  database.read(request, state => AbsenceList {
    absences: state.absences_after(calendar.midnight(calendar.today))
      .map(((id, absence)) => AbsenceView {
        id,
        helper: absence.helper,
        from: calendar.local_time(absence.from),
        until: calendar.local_time(absence.until),
      }),
  })
}

fn create(caller: Staff<Text>, request: Request, new: NewAbsence) -> Response {
  database.write(request, caller, (state, tx) => {
    calendar = agency_calendar(tx.now)
    (from, until) = (calendar.minute_of(new.from), calendar.minute_of(new.until))
    error.check(state.helpers.has(new.helper), code: "unknown_helper")
    error.check(from < until, "an absence must end after it begins", code: "empty_absence")
    error.check(
      new.from.date >= calendar.today,
      "an absence can't begin before today",
      code: "date_out_of_range",
    )

    id = tx.new_id()
    state.absences.insert(id, Absence { helper: new.helper, from, until })
    Created(replan_and_report(edit state, calendar, id)).respond()
  })
}

fn withdraw(caller: Staff<Text>, request: Request, id: Str) -> Response {
  database.write(request, caller, (state, tx) => {
    if not state.absences.has(id) { fail error.not_found() }
    state.absences.remove(id)
    http.json_of(200, replan_and_report(edit state, agency_calendar(tx.now), id))
  })
}
