// Runs the built server for the largest agency, in which everyone has a short stay in the middle of
// a window on every third day, and each visit is tied to the next day's. One person then goes away
// for good, and another has a visit called off.
import exec
import json
import web
import ./agency { Id, Report, agency_size, clock, daily_visits, days_ahead, log_in, start }

const helper = `{"name":"helper","skills":["meal"],"shifts":[{"from":"06:00","until":"23:00"}]}`

fn first_start(visit: Int) -> Int { 400 + 70 * visit }

fn person_json(familiar: Str) -> Text {
  visits = List.filled_by(
    daily_visits,
    i => json.object()
      .put("name", "visit-{i}")
      .put("care", "meal")
      .put("minutes", 10)
      .put("earliest", clock(first_start(i)))
      .put("latest", clock(first_start(i) + 50))
      .finish(),
  )
  gaps = List.filled_by(
    daily_visits,
    i => json.object()
      .put("from", "visit-{i}")
      .put("to", "visit-{i}")
      .put("overnight", true)
      .put("min_minutes", 1425)
      .put("max_minutes", 1435)
      .finish(),
  )
  "\{\"name\":\"person\",\"max_helpers\":3,\"familiar\":[\"{familiar}\"],\"visits\":[{visits.join(",")}],\"gaps\":[{gaps.join(",")}]}"
}

fn main() {
  server = start()
  api = log_in()
  dates = days_ahead()
  var people = List<Text>()
  for number in 0..agency_size {
    person = api.post_json<Id>("/people", person_json(api.post_json<Id>("/helpers", helper).id)).id
    for day in 0..dates.size by 3 {
      from = first_start((number + day) % daily_visits) + 15
      stay = json.object()
        .put("from", "{dates[day]}T{clock(from)}")
        .put("until", "{dates[day]}T{clock(from + 15)}")
      _ = api.post_json<Id>("/people/{person}/stays", stay.finish())
    }

    people.push(person)
  }

  for date in dates {
    _ = api.request("/days/{date}", web.Request { method: "PUT" })
  }

  for_good = json.object().put("from", "{dates[0]}T00:00").finish()
  away = api.post_json<Report>("/people/{people[0]}/stays", for_good).cancelled.size
  if away != daily_visits * dates.size { panic("the stay cancelled {away} visits") }

  _ = api.request("/people/{people[1]}/days/{dates[1]}/visits/visit-3/cancellation", web.Request {
    method: "PUT",
  })

  day = api.get_json<Report>("/days/{dates[1]}")
  if day.cancelled.size != daily_visits + 1 { panic("{day.cancelled.size} visits are cancelled") }

  missed = api.get_json<Report>("/uncovered").uncovered.size
  if missed > 0 { panic("{missed} visits are uncovered") }
  if exec.stop(server, :term, 10s) is not :exited(0) { panic("the server didn't stop cleanly") }
}
