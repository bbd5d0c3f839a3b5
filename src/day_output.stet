// Turns the planner's answer for one date into stored visits.
import ./care { Need }
import ./day_input { DayInput }
import ./home { Booking }
import ./planner { why_uncovered }
import ./rota { VisitId }
import ./schedule { Cover, DayVisit, PersonDay, Staffing }
import ./spacing { Window }
import ./state { State }

// Stores one person's visits as the rota has them. Their later days have to be stored again after
// this one, in order.
pub fn store_visits(edit state: State, day: DayInput, home: Size) {
  id = day.people[home].id
  state.put_day(id, day.date(), planned_day(state, day, home))
}

// Stores a booking that the rota doesn't have, and that may not fit it. Each of the person's visits
// that day may then keep its start, even if another would leave the next day more room.
pub fn store_booking(edit state: State, day: DayInput, id: VisitId, booking: Booking) {
  (needs, home) = (day.people[id.home].needs, day.read_home(state, id.home))
  _ = state.visits.update((day.people[id.home].id, day.date()), stored => {
    for edit visit in stored.visits {
      at = needs.find_where(need => need.name == visit.name) else continue  // It isn't planned.
      if at == id.visit { visit.cover = :booked(staffing(day, booking)) }
      start = visit.staffing()?.start else continue
      if not home.visits[at].window.has(start) { visit.extra_start = start }
    }
  })
}

// Stores a booking that may leave tomorrow's visits no room. Once the day has been read again and
// stored, the visit stays marked only if that's so.
pub fn store_without_room(edit state: State, day: DayInput, id: VisitId, booking: Booking) {
  state.edit_visit(day.people[id.home].id, day.date(), day.need(id).name, visit => {
    // allow(slow-guard): a team has at most two helpers.
    visit.cover = :booked(staffing(day, booking))
    visit.leaves_no_room = true
  })
}

fn staffing(day: DayInput, booking: Booking) -> Staffing {
  helpers = booking.team.members().map(helper => copy day.helper_ids[helper])
  Staffing { start: booking.start, helpers: helpers.sorted() }
}

// Returns all of one person's visits, whether they're under way, booked, uncovered or cancelled.
fn planned_day(state: State, day: DayInput, home: Size) -> PersonDay {
  person = day.people[home]
  (stored, rooms) = (state.day_of(person.id, day.date()), day.starts_with_room(state, home))
  var visits = copy person.under_way
  for visit, need in person.needs {
    id = VisitId { home, visit }
    window = day.calendar().window(day.date(), need.earliest, need.latest)
    clear = person.time_off.around_stays(window, need.minutes)
    pinned_start = stored.pinned_start(need.name, clear)
    cover: Cover = match day.rota.booking(id) {
      some(booking) => :booked(staffing(day, booking))
      none if (pinned_start else clear.latest) < person.earliest_arrival => :uncovered(:too_late)
      none => :uncovered(why_uncovered(day.rota, id))
    }

    visits.push(DayVisit {
      ..day_visit(day, home, need, window, cover),
      pinned_start,
      extra_start: stored.visit(need.name)?.extra_start,
      leaves_no_room: cover is :booked(it) and not rooms[visit].has(it.start),
    })
  }

  for (need, reason) in person.cancelled {
    window = day.calendar().window(day.date(), need.earliest, need.latest)
    visits.push(day_visit(day, home, need, window, :cancelled(reason)))
  }

  visits.sort_by(visit => (visit.window.earliest, copy visit.name))
  PersonDay { visits }
}

fn day_visit(day: DayInput, home: Size, need: Need, window: Window, take cover: Cover) -> DayVisit {
  DayVisit {
    name: need.name,
    care: need.care,
    minutes: need.minutes,
    team_size: need.helpers,
    window,
    travel_minutes: day.rota.homes[home].travel,
    cover,
  }
}
