// What the scripts share: the built server, its admin and its replies.
import exec
import json { Json }
import settings
import time { Date }
import web

pub const agency_size = 1_000  // of helpers, and of people
pub const daily_visits = 12

data Login is Json { name: Text, password: Text }
data Session is Json { token: Text }
pub data Id { id: Text }
pub data Booked { person: Id, visit: Text, start: Text, helpers: List<Id> }
pub data Uncovered { person: Id, visit: Text }
pub data Cancelled { person: Id, visit: Text }
pub data Report { booked: List<Booked>, uncovered: List<Uncovered>, cancelled: List<Cancelled> }
pub Id is Json
pub Report is Json

// Starts the server, and waits until it says that it's ready.
pub fn start() -> exec.Child {
  program = settings.program("PROGRAM") else panic("PROGRAM isn't set")
  options = exec.Start {
    output: :pipe,
    error: :inherit,
    settings: [
      exec.EnvVar { name: "ADMIN_NAME", value: "admin" },
      exec.EnvVar { name: "ADMIN_PASSWORD", value: "a long password" },
    ],
    overrides: exec.any_environment(),
  }

  :started(server) = exec.start(program, options) else panic("the server didn't start")
  if Exec.stream(server, :output)?.next() is none { panic("the server didn't start") }
  server
}

pub fn clock(minutes: Int) -> Text { "{(minutes / 60).zero_pad(2)}:{(minutes % 60).zero_pad(2)}" }

pub fn log_in() -> web.Client {
  url = settings.url("URL") else panic("URL isn't set")
  var api = web.Client { site: web.site(url), timeout: 120s }
  login = Login { name: "admin", password: "a long password" }
  token = api.post_json<Session>("/login", json.encode(login)).token
  api.auth = web.bearer_from_secret(copy token, url)
  api
}

// Every day after today that can be booked.
pub fn days_ahead() -> List<Date> {
  today = time.date(Clock.now())
  List.filled_by(13, i => today.plus_days(i + 1) else panic("that's a date"))
}
