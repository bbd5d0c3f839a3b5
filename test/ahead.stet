// Runs the built server for the largest agency, in which ten of everyone's visits can be made only
// at starts that leave no room. For the first half, any helper would take the last place in their
// limit, which Sunday's helper needs. Trying all of those would outlast the request, and the second
// half's visits still have to go ahead.
import exec
import json
import web
import ./agency { Id, Report, agency_size, clock, days_ahead, log_in, start }

const half = agency_size / 2
const held_visits = 10

fn first_start(visit: Int) -> Int { 400 + 70 * visit }

fn helper_json(shifts: [Text]) -> Text {
  "\{\"name\":\"helper\",\"skills\":[\"meal\"],\"shifts\":[{shifts.join(",")}]}"
}

fn shift_json(days: [Str], from: Int, until: Int) -> Text {
  json.object().put("days", days).put("from", clock(from)).put("until", clock(until)).finish()
}

fn visit_json(name: Str, days: [Str], earliest: Int, latest: Int) -> Text {
  json.object()
    .put("name", name)
    .put("care", "meal")
    .put("minutes", 20)
    .put("earliest", clock(earliest))
    .put("latest", clock(latest))
    .put("days", days)
    .finish()
}

// Nobody can make "early", and each visit leaves room for it from ten minutes after its first
// start.
fn person_json(weekdays: [Str], max_helpers: Int) -> Text {
  var visits = List.filled_by(
    held_visits,
    i => visit_json("visit-{i}", weekdays, first_start(i), first_start(i) + 40),
  )
  visits.append([
    visit_json("early", ["fri", "sat", "sun"], 300, 310),
    visit_json("late", ["sun"], 1300, 1400),
  ])
  gaps = List.filled_by(
    held_visits,
    i => json.object()
      .put("from", "visit-{i}")
      .put("to", "early")
      .put("overnight", true)
      .put("max_minutes", 1440 + 300 - (first_start(i) + 10 + 20))
      .finish(),
  )
  "\{\"name\":\"person\",\"max_helpers\":{max_helpers},\"visits\":[{visits.join(",")}],\"gaps\":[{gaps.join(",")}]}"
}

fn main() {
  server = start()
  api = log_in()
  weekdays: List<Str> = ["thu", "fri", "sat"]
  slots =
    List.filled_by(held_visits, i => shift_json(weekdays, first_start(i), first_start(i) + 20))
  for _ in 0..half {
    _ = api.post_json<Id>("/helpers", helper_json(slots))
    _ = api.post_json<Id>("/helpers", helper_json([shift_json(["sun"], 1300, 1440)]))
  }

  for number in 0..agency_size {
    _ = api.post_json<Id>("/people", person_json(weekdays, if number < half { 1 } else { 2 }))
  }

  dates = days_ahead()
  thursday = dates.find_where(date => date.weekday() == 4) else panic("there are 13 days")
  days = dates[thursday..thursday + 4]
  for date in days.reversed() {
    _ = api.request("/days/{date}", web.Request { method: "PUT" })
  }

  booked = days.map(date => api.get_json<Report>("/days/{date}").booked.size)
  if booked != List.filled(3, half * held_visits) + [agency_size] {
    panic("on each day, {booked} visits are booked")
  }

  if exec.stop(server, :term, 10s) is not :exited(0) { panic("the server didn't stop cleanly") }
}
