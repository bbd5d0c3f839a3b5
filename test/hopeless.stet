// Runs the built server for an agency with the most helpers, in which over a thousand bedtimes
// could each move for any of hundreds of stand-ins, and none may. Each would take the last place in
// the person's limit, which Sunday's helper needs. Trying them all would outlast the request.
// One more person comes after them, whose nights still have to get their likely tries.
import exec
import web
import ./agency { Id, Report, agency_size, days_ahead, log_in, start }

const people = agency_size / 3

const plan = """
  "visits": [
    \{"name": "breakfast", "care": "meal", "minutes": 30, "earliest": "07:00", "latest": "09:30"},
    \{"name": "bed", "care": "meal", "minutes": 30, "earliest": "19:00", "latest": "21:30"}
  ],
  "gaps": [\{"from": "bed", "to": "breakfast", "overnight": true, "max_minutes": 660}]
  """

fn helper_json(shift: Str) -> Text {
  "\{\"name\":\"helper\",\"skills\":[\"meal\"],\"shifts\":[{shift}]}"
}

fn person_json(familiar: Str, max_helpers: Int = 2) -> Text {
  "\{\"name\":\"person\",\"max_helpers\":{max_helpers},\"familiar\":[\"{familiar}\"],{plan}}"
}

fn hire(api: web.Client, shift: Str) -> List<Text> {
  List.filled_by(people, _ => copy api.post_json<Id>("/helpers", helper_json(shift)).id)
}

fn main() {
  server = start()
  api = log_in()
  _ = hire(api, `{"days":["sun"],"from":"07:00","until":"07:30"}`)
  _ = hire(api, `{"days":["tue","wed","thu","fri","sat"],"from":"08:00","until":"12:00"}`)
  for id in hire(api, `{"from":"19:00","until":"22:00"}`) {
    _ = api.post_json<Id>("/people", person_json(id))
  }

  last = api.post_json<Id>("/helpers", helper_json(`{"from":"19:00","until":"22:00"}`))
  stand_in_days = `"latest": "09:30", "days": ["tue", "wed", "thu", "fri", "sat"]`
  _ = api.post_json<Id>(
    "/people",
    person_json(last.id, max_helpers: 3).replace(`"latest": "09:30"`, stand_in_days),
  )

  dates = days_ahead()
  monday = dates.find_where(date => date.weekday() == 1) else panic("there are 13 days")
  week = dates[monday..monday + 7]
  for day in [6, 0, 1, 2, 3, 4, 5] {
    _ = api.request("/days/{week[day]}", web.Request { method: "PUT" })
  }

  missed = week.map(date => api.get_json<Report>("/days/{date}").uncovered.size)
  if missed != List.filled(6, people) + [0] { panic("on each day, {missed} visits are uncovered") }
  if exec.stop(server, :term, 10s) is not :exited(0) { panic("the server didn't stop cleanly") }
}
