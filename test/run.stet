// Runs the built server, with real sockets and files, for the largest agency that it allows. There
// is far more work than the helpers can do, which is what takes the planner longest.
import exec
import json { Json }
import settings
import time { Date }
import web

const agency_size = 1_000  // of helpers, and of people
const daily_visits = 12

data Login is Json { name: Text, password: Text }
data Session is Json { token: Text }
data Id is Json { id: Text }
data Booked is Json { person: Id, visit: Text, start: Text, helpers: List<Id> }
data Uncovered is Json { person: Id, visit: Text }
data Report is Json { booked: List<Booked>, uncovered: List<Uncovered> }

// Starts the server, and waits until it says that it's ready.
fn start() -> exec.Child {
  program = settings.program("PROGRAM") else panic("PROGRAM isn't set")
  options = exec.Start {
    output: :pipe,
    error: :inherit,
    settings: [
      exec.EnvVar { name: "ADMIN_NAME", value: "admin" },
      exec.EnvVar { name: "ADMIN_PASSWORD", value: "a long password" },
    ],
    overrides: exec.any_environment(),
  }

  :started(server) = exec.start(program, options) else panic("the server didn't start")
  if Exec.stream(server, :output)?.next() is none { panic("the server didn't start") }
  server
}

fn clock(minutes: Int) -> Text { "{(minutes / 60).zero_pad(2)}:{(minutes % 60).zero_pad(2)}" }

fn helper_json(number: Int) -> Text {
  hours = if number % 2 == 0 {
    `"from":"06:30","until":"14:30"`
  } else {
    `"from":"14:30","until":"22:30"`
  }

  "\{\"name\":\"helper {number}\",\"skills\":[\"meal\"],\"shifts\":[\{{hours}}]}"
}

fn person_json(number: Int) -> Text {
  visits = List.filled_by(
    daily_visits,
    i => json.object()
      .put("name", "visit-{i}")
      .put("care", "meal")
      .put("minutes", 20)
      .put("earliest", clock(400 + 70 * i))
      .put("latest", clock(500 + 70 * i))
      .put("helpers", 1 + (number + i) % 2)
      .finish(),
  )
  gaps = List.filled_by(
    daily_visits - 1,
    i => json.object()
      .put("from", "visit-{i}")
      .put("to", "visit-{i + 1}")
      .put("min_minutes", 20)
      .put("max_minutes", 120)
      .finish(),
  )
  "\{\"name\":\"person {number}\",\"max_helpers\":10,\"visits\":[{visits.join(",")}],\"gaps\":[{gaps.join(",")}]}"
}

fn main() {
  url = settings.url("URL") else panic("URL isn't set")
  var api = web.Client { site: web.site(url), timeout: 120s }, server = start()
  login = Login { name: "admin", password: "a long password" }
  token = api.post_json<Session>("/login", json.encode(login)).token
  api.auth = web.bearer_from_secret(copy token, url)
  for number in 0..agency_size {
    _ = api.post_json<Id>("/helpers", helper_json(number))
    _ = api.post_json<Id>("/people", person_json(number))
  }

  today = time.date(Clock.now())
  dates: List<Date> = List.filled_by(13, i => today.plus_days(i + 1) else panic("that's a date"))
  for date in dates {
    _ = api.request("/days/{date}", web.Request { method: "PUT" })
  }

  // This plans all of the days again.
  absent = copy api.get_json<Report>("/days/{dates[0]}").booked[0].helpers[0]
  absence = json.object()
    .put("helper", absent.id)
    .put("from", "{dates[0]}T00:00")
    .put("until", "{dates[3]}T00:00")
  _ = api.post_json<Id>("/absences", absence.finish())

  repaired = api.get_json<Report>("/days/{dates[0]}")
  if repaired.booked.size + repaired.uncovered.size != agency_size * daily_visits {
    panic("a visit has vanished")
  }

  if repaired.booked.size < 5_000 { panic("only {repaired.booked.size} visits are covered") }
  if repaired.booked.any(visit => visit.helpers.has(absent)) {
    panic("the absent helper is booked")
  }

  _ = exec.stop(server, :kill, 0s)
  server = start()
  if api.get_json<Report>("/days/{dates[0]}") != repaired { panic("the repair wasn't saved") }
  if exec.stop(server, :term, 10s) is not :exited(0) { panic("the server didn't stop cleanly") }
}
