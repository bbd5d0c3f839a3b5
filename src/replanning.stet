// Brings the booked days into line with the records. Every change that may affect a booking ends
// by calling `replan`, in the same transaction.
import time { Date }
import ./calendar { Calendar }
import ./day_input { DayInput, read_day }
import ./planner { plan, why_uncovered }
import ./rota { VisitId }
import ./schedule { Cover, DayVisit, PersonDay, Staffing }
import ./state { State }

// A visit that is new, or whose time, helpers or cover aren't what they were.
pub data Change { person_id: Text, date: Date, visit: DayVisit, was_covered: Bool }

// Plans each booked day from `first` on, since each depends on those before it. Days that are over
// stay as they were.
pub fn replan(edit state: State, calendar: Calendar, first: Date) -> List<Change> {
  var changes = List<Change>()
  for date in state.booked_days.all().from(max(first, calendar.today)).keys() {
    var day = read_day(state, calendar, date)
    plan(edit day.rota, day.hints)
    for home, person in day.people {
      stored = state.day_of(person.id, date)
      planned = planned_day(day, calendar, date, home, stored)
      if planned == stored { continue }

      for visit in planned.visits {
        was = stored.visit(visit.name)
        if was is some(it) and it.staffing() == visit.staffing() { continue }
        changes.push(Change {
          person_id: person.id,
          date,
          visit,
          was_covered: was?.staffing() is not none,
        })
      }

      state.visits.put((person.id, date), planned)
    }

    for person in day.people { state.note_first_visits(person.id, date) }
  }

  changes
}

// Returns all of one person's visits, whether they're under way, booked or uncovered.
fn planned_day(
  day: DayInput,
  calendar: Calendar,
  date: Date,
  home: Size,
  stored: PersonDay,
) -> PersonDay {
  person = day.people[home]
  var visits = copy person.under_way
  for visit, need in person.needs {
    id = VisitId { home, visit }
    window = calendar.window(date, need.earliest, need.latest)
    pinned_start = stored.pinned_start(need.name, window)
    cover: Cover = match day.rota.booking(id) {
      some(booking) => {
        var helpers: List<Text> = [day.helper_ids[booking.team.lead]]
        if booking.team.partner is some(partner) { helpers.push(day.helper_ids[partner]) }
        :booked(Staffing { start: booking.start, helpers: helpers.sorted() })
      }
      none if (pinned_start else window.latest) < person.earliest_arrival => :uncovered(:too_late)
      none => :uncovered(why_uncovered(day.rota, id))
    }

    visits.push(DayVisit {
      name: need.name,
      care: need.care,
      minutes: need.minutes,
      team_size: need.helpers,
      window,
      pinned_start,
      cover,
    })
  }

  visits.sort_by(visit => (visit.window.earliest, copy visit.name))
  PersonDay { visits }
}
