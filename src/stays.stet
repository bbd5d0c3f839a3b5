// The routes by which coordinators say that a person is away from home. Each change repairs the
// booked days.
import error
import json { Json }
import time { Date }
import zone { LocalTime }
import server/http { Created, Reply, Request, Response, Staff }
import server/verbs { Verbs }
import ./calendar { Calendar, agency_calendar }
import ./reports { replan_and_report }
import ./schedule { Stay }
import ./state { State, database }

pub fn add_routes(edit router: http.Router<Text>) {
  router.read("GET /people/:id/stays", list)
  router.write("POST /people/:id/stays", create)
  router.write("PUT /people/:id/stays/:stay", update)
  router.write("DELETE /people/:id/stays/:stay", remove)
}

data NewStay is Json { from: LocalTime, until: LocalTime? = none }
data StayView { id: Text, from: LocalTime, until: LocalTime? }
data CallOffView { date: Date, visit: Text }
data StayList is Json { stays: List<StayView>, called_off: List<CallOffView> }

// Leaves out what ended before today.
fn list(_: Staff<Text>, request: Request, id: Str) -> StayList {
  calendar = agency_calendar(Clock.now())
  database.read(request, state => {
    person = error.found(state.people.get(id))
    stays = state.stays_after(id, calendar.midnight(calendar.today)).sorted_by(((_, it)) => it.from)
    call_offs = state.call_offs.all().under(id).from((id, calendar.today)).keys().sorted_by(key => {
      need = person.visits.first_where(it => it.name == key.2)
        else panic("a call-off is removed with its visit")
      (key.1, need.earliest.minutes)
    })

    StayList {
      stays: stays.map(((stay_id, stay)) => StayView {
        id: stay_id,
        from: calendar.local_time(stay.from),
        until: stay.until.map(until => calendar.local_time(until)),
      }),
      called_off: call_offs.map(((_, date, visit)) => CallOffView { date, visit }),
    }
  })
}

fn NewStay.checked(self, calendar: Calendar) -> Stay {
  (from, until) = (calendar.minute_of(@from), @until.map(it => calendar.minute_of(it)))
  error.check(
    until is not some(end) or from < end,
    "a stay must end after it begins",
    code: "empty_stay",
  )
  Stay { from, until }
}

fn create(caller: Staff<Text>, request: Request, id: Str, new: NewStay) -> Response {
  database.write(request, caller, (state, tx) => {
    if not state.people.has(id) { fail error.not_found() }
    (calendar, stay) = (agency_calendar(tx.now), tx.new_id())
    state.stays.insert((id, stay), new.checked(calendar))
    Created(replan_and_report(edit state, calendar, stay)).respond()
  })
}

fn update(caller: Staff<Text>, request: Request, id: Str, stay: Str, new: NewStay) -> Response {
  database.write(request, caller, (state, tx) => {
    if not state.stays.has((id, stay)) { fail error.not_found() }
    calendar = agency_calendar(tx.now)
    state.stays.put((id, stay), new.checked(calendar))
    http.json_of(200, replan_and_report(edit state, calendar, stay))
  })
}

fn remove(caller: Staff<Text>, request: Request, id: Str, stay: Str) -> Response {
  database.write(request, caller, (state, tx) => {
    if not state.stays.has((id, stay)) { fail error.not_found() }
    state.stays.remove((id, stay))
    http.json_of(200, replan_and_report(edit state, agency_calendar(tx.now), stay))
  })
}
