// Runs the built server, with real sockets and files, for the largest agency that it allows. There
// is far more work than the helpers can do, which is what takes the planner longest.
import exec
import json
import web
import ./agency { Id, Report, agency_size, clock, daily_visits, days_ahead, log_in, start }

fn helper_json(number: Int) -> Text {
  hours = if number % 2 == 0 {
    `"from":"06:30","until":"14:30"`
  } else {
    `"from":"14:30","until":"22:30"`
  }

  "\{\"name\":\"helper {number}\",\"skills\":[\"meal\"],\"shifts\":[\{{hours}}]}"
}

fn person_json(number: Int) -> Text {
  visits = List.filled_by(
    daily_visits,
    i => json.object()
      .put("name", "visit-{i}")
      .put("care", "meal")
      .put("minutes", 20)
      .put("earliest", clock(400 + 70 * i))
      .put("latest", clock(500 + 70 * i))
      .put("helpers", 1 + (number + i) % 2)
      .finish(),
  )
  gaps = List.filled_by(
    daily_visits - 1,
    i => json.object()
      .put("from", "visit-{i}")
      .put("to", "visit-{i + 1}")
      .put("min_minutes", 20)
      .put("max_minutes", 120)
      .finish(),
  )
  "\{\"name\":\"person {number}\",\"max_helpers\":10,\"visits\":[{visits.join(",")}],\"gaps\":[{gaps.join(",")}]}"
}

fn main() {
  var server = start()
  api = log_in()
  for number in 0..agency_size {
    _ = api.post_json<Id>("/helpers", helper_json(number))
    _ = api.post_json<Id>("/people", person_json(number))
  }

  dates = days_ahead()
  for date in dates {
    _ = api.request("/days/{date}", web.Request { method: "PUT" })
  }

  // This plans all of the days again.
  absent = copy api.get_json<Report>("/days/{dates[0]}").booked[0].helpers[0]
  absence = json.object()
    .put("helper", absent.id)
    .put("from", "{dates[0]}T00:00")
    .put("until", "{dates[3]}T00:00")
  _ = api.post_json<Id>("/absences", absence.finish())

  repaired = api.get_json<Report>("/days/{dates[0]}")
  if repaired.booked.size + repaired.uncovered.size != agency_size * daily_visits {
    panic("a visit has vanished")
  }

  if repaired.booked.size < 5_000 { panic("only {repaired.booked.size} visits are covered") }
  if repaired.booked.any(visit => visit.helpers.has(absent)) {
    panic("the absent helper is booked")
  }

  _ = exec.stop(server, :kill, 0s)
  server = start()
  if api.get_json<Report>("/days/{dates[0]}") != repaired { panic("the repair wasn't saved") }
  if exec.stop(server, :term, 10s) is not :exited(0) { panic("the server didn't stop cleanly") }
}
