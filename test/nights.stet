// Runs the built server for the largest agency, in which every bedtime has to move for the next
// breakfast. The days are booked last first, so that each move is followed through all later days.
import exec
import json
import web
import ./agency { Id, Report, agency_size, clock, daily_visits, days_ahead, log_in, start }

const helper = `{"name":"helper","skills":["meal"],"shifts":[{"from":"08:00","until":"22:00"}]}`
const night = `{"from":"bed","to":"breakfast","overnight":true,"min_minutes":480,"max_minutes":660}`

fn visit_json(name: Str, earliest: Int, latest: Int) -> Text {
  json.object()
    .put("name", name)
    .put("care", "meal")
    .put("minutes", 30)
    .put("earliest", clock(earliest))
    .put("latest", clock(latest))
    .finish()
}

fn person_json(familiar: Str) -> Text {
  var visits =
    List.filled_by(daily_visits - 2, i => visit_json("visit-{i}", 600 + 50 * i, 620 + 50 * i))
  visits.append([visit_json("breakfast", 420, 570), visit_json("bed", 1140, 1290)])
  "\{\"name\":\"person\",\"max_helpers\":3,\"familiar\":[\"{familiar}\"],\"visits\":[{visits.join(",")}],\"gaps\":[{night}]}"
}

fn main() {
  server = start()
  api = log_in()
  helpers = List.filled_by(agency_size, _ => copy api.post_json<Id>("/helpers", helper).id)
  for id in helpers { _ = api.post_json<Id>("/people", person_json(id)) }

  dates = days_ahead()
  for date in dates.reversed() {
    _ = api.request("/days/{date}", web.Request { method: "PUT" })
  }

  absence = json.object()
    .put("helper", helpers[0])
    .put("from", "{dates[1]}T07:00")
    .put("until", "{dates[1]}T09:00")
  repair = api.post_json<Report>("/absences", absence.finish())
  changed = repair.booked.map(it => "{it.visit} {it.start}").join(", ")
  if changed != "bed 21:30, breakfast 09:00" { panic("the repair changed: {changed}") }

  missed = api.get_json<Report>("/uncovered").uncovered.size
  if missed > 0 { panic("{missed} visits are uncovered") }
  if exec.stop(server, :term, 10s) is not :exited(0) { panic("the server didn't stop cleanly") }
}
