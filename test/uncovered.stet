// Runs the built server for the most people, with nobody at work, and lists all that's uncovered.
// Each name, address and list is as long as it may be, so this is the largest reply.
import exec
import json
import web
import ./agency { Id, Report, agency_size, clock, daily_visits, days_ahead, log_in, start }

const helper = `{"name":"helper","skills":[],"shifts":[]}`

fn person_json(familiar: [Text]) -> Text {
  visits = List.filled_by(
    daily_visits,
    i => json.object()
      .put("name", i.zero_pad(40))
      .put("care", "meal")
      .put("minutes", 20)
      .put("earliest", clock(400 + 70 * i))
      .put("latest", clock(440 + 70 * i))
      .finish(),
  )
  details = "\"name\":\"{"n".repeat(200)}\",\"address\":\"{"a".repeat(500)}\""
  "\{{details},\"max_helpers\":3,\"familiar\":{json.encode(familiar)},\"visits\":[{visits.join(",")}]}"
}

fn main() {
  server = start()
  api = log_in()
  person = person_json(List.filled_by(100, _ => copy api.post_json<Id>("/helpers", helper).id))
  for _ in 0..agency_size { _ = api.post_json<Id>("/people", person) }

  dates = days_ahead()
  for date in dates {
    _ = api.request("/days/{date}", web.Request { method: "PUT" })
  }

  reply = api.request("/uncovered", web.Request { max_body: 1 << 30 })
  listed = json.decode<Report>(reply.body).uncovered.size
  if listed != agency_size * daily_visits * dates.size { panic("{listed} visits are listed") }
  if exec.stop(server, :term, 10s) is not :exited(0) { panic("the server didn't stop cleanly") }
}
