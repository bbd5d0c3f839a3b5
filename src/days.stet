// The routes by which coordinators book a day, and see how it stands.
import error
import time { Date }
import server/http { Request, Response, Staff }
import server/verbs { Verbs }
import ./calendar { agency_calendar }
import ./replanning { replan }
import ./replies
import ./reports { Report }
import ./state { database }

// Today counts as one of them. A change may have to plan them all again.
const max_days_ahead = 14

pub fn add_routes(edit router: http.Router<Text>) {
  router.write("PUT /days/:date", book)
  router.read("GET /days/:date", show)
  router.read("GET /uncovered", list_uncovered)
}

fn book(caller: Staff<Text>, request: Request, date: Date) -> Response {
  database.write(request, caller, (state, tx) => {
    calendar = agency_calendar(tx.now)
    error.check(
      0 <= time.days_between(calendar.today, date) < max_days_ahead,
      "only today and the next {max_days_ahead - 1} days can be booked",
      code: "date_out_of_range",
    )

    if not state.booked_days.has(date) { state.booked_days.insert(date, tx.now) }
    _ = replan(edit state, calendar, date)
    http.json_of(200, replies.whole_day(state, calendar, date))
  })
}

fn show(_: Staff<Text>, request: Request, date: Date) -> Report {
  calendar = agency_calendar(Clock.now())
  database.read(request, state => replies.whole_day(state, calendar, date))
}

fn list_uncovered(_: Staff<Text>, request: Request) -> Report {
  calendar = agency_calendar(Clock.now())
  database.read(request, state => replies.uncovered(state, calendar))
}
