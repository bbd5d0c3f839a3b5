// Runs the built server for the largest agency, in which every visit has a usual time and is tied
// to the next day's. Half of the people have a helper of their own. The rest compete for too few,
// which is what takes longest.
import exec
import json
import web
import ./agency { Id, Report, agency_size, clock, daily_visits, days_ahead, log_in, start }

fn helper_json(care: Str) -> Text {
  "\{\"name\":\"helper\",\"skills\":[\"{care}\"],\"shifts\":[\{\"from\":\"06:00\",\"until\":\"23:00\"}]}"
}

fn first_start(visit: Int) -> Int { 400 + 70 * visit }

fn usual_start(number: Int, visit: Int) -> Int {
  first_start(visit) + (7 * number + 13 * visit) % 40
}

fn person_json(number: Int, care: Str, helpers: Int, familiar: [Text]) -> Text {
  visits = List.filled_by(
    daily_visits,
    i => json.object()
      .put("name", "visit-{i}")
      .put("care", care)
      .put("minutes", 20)
      .put("earliest", clock(first_start(i)))
      .put("latest", clock(first_start(i) + 100))
      .put("usual", clock(usual_start(number, i)))
      .put("helpers", helpers)
      .finish(),
  )
  gaps = List.filled_by(
    daily_visits,
    i => json.object()
      .put("from", "visit-{i}")
      .put("to", "visit-{i}")
      .put("overnight", true)
      .put("min_minutes", 1410)
      .put("max_minutes", 1430)
      .finish(),
  )
  "\{\"name\":\"person\",\"max_helpers\":10,\"familiar\":{json.encode(familiar)},\"visits\":[{visits.join(",")}],\"gaps\":[{gaps.join(",")}]}"
}

fn main() {
  server = start()
  api = log_in()
  var wanted = Map<(Text, Text), Text>(), shared_helpers = List<Text>()
  for number in 0..agency_size / 2 {
    own = api.post_json<Id>("/helpers", helper_json("bathing")).id
    person = api.post_json<Id>("/people", person_json(number, "bathing", 1, [own])).id
    for i in 0..daily_visits {
      wanted[(copy person, "visit-{i}")] = clock(usual_start(number, i))
    }

    shared_helpers.push(api.post_json<Id>("/helpers", helper_json("meal")).id)
    _ = api.post_json<Id>("/people", person_json(number, "meal", 2, []))
  }

  dates = days_ahead()
  for date in dates {
    _ = api.request("/days/{date}", web.Request { method: "PUT" })
  }

  // Withdrawing this books uncovered visits on every day.
  absence = json.object()
    .put("helper", shared_helpers[0])
    .put("from", "{dates[0]}T00:00")
    .put("until", "{dates[dates.size - 1]}T23:00")
  id = api.post_json<Id>("/absences", absence.finish()).id
  _ = api.request("/absences/{id}", web.Request { method: "DELETE" })

  for date in dates {
    day = api.get_json<Report>("/days/{date}")
    if day.booked.size + day.uncovered.size != agency_size * daily_visits {
      panic("a visit has vanished")
    }

    kept = day.booked.count(it => wanted.get((copy it.person.id, copy it.visit)) == it.start)
    if kept != wanted.size {
      panic("on {date}, only {kept} visits have their usual times")
    }
  }

  if exec.stop(server, :term, 10s) is not :exited(0) { panic("the server didn't stop cleanly") }
}
