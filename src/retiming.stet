// Brings the visits that a repair has just booked nearer to their usual times, once all that can be
// covered is. The steps that move other visits to cover one pay no heed to usual times, so that
// nothing moves for them. And a start that was taken at a visit's turn may have become free since.
import time { Date }
import ./calendar { Calendar }
import ./day_input { DayInput }
import ./going_ahead { try_bookings }
import ./home { Booking }
import ./making_room { put_back, set_windows }
import ./rota { VisitId }
import ./spacing { Window }
import ./state { State, max_people }
import ./usual_times { bring_nearer }

// What's left of one repair's work on this. In a large and crowded agency each change makes way for
// another, and following them all could outlast the request.
pub data Retimings {
  looks: Int = 2 * max_people,  // at one person's day
  changes: Int = 300,
}

fn Retimings.is_spent(self) -> Bool { @looks <= 0 or @changes <= 0 }

// Those who have a visit on this date that had no booking `before`, and isn't at its usual time.
pub fn people_to_retime(state: State, before: State, calendar: Calendar, date: Date) -> Set<Text> {
  var found = Set<Text>()
  for row in state.people.all() {
    if row.value().visits.all(need => need.usual is none) { continue }
    (was, now) = (before.day_of(row.key(), date), state.day_of(row.key(), date))
    for need in row.value().visits {
      usual = need.usual else continue
      booked = now.visit(need.name)?.staffing() else continue
      if was.visit(need.name)?.staffing() is none and booked.start != calendar.at(date, usual) {
        _ = found.add(row.key())
      }
    }
  }

  found
}

// Works on the first of `days`. Returns whether anything changed.
pub fn retime(
  edit state: State,
  edit days: [DayInput],
  before: State,
  edit left: Retimings,
) -> Bool {
  if left.is_spent() { return false }

  people = people_to_retime(state, before, days[0].calendar(), days[0].date())
  if people.is_empty() { return false }

  days[0].read_hints(state)
  var has_changed = false
  for home in 0..days[0].people.size {
    if left.is_spent() { break }
    if not people.has(days[0].people[home].id) { continue }
    left.looks -= 1
    bookings = nearer_bookings(state, before, edit days[0], home)
    if bookings.is_empty() { continue }
    left.changes -= 1
    if try_bookings(edit state, edit days, bookings, []) { has_changed = true }
  }

  has_changed
}

// Returns the changes that would bring the home's new visits nearer. The day is left as it was.
fn nearer_bookings(
  state: State,
  before: State,
  edit day: DayInput,
  home: Size,
) -> List<(VisitId, Booking)> {
  promised = before.day_of(day.people[home].id, day.date())
  were = day.rota.visits_of(home).filter_map(id => (id, try day.rota.booking(id)))
  new = were
    .map(((id, _)) => id)
    .filter(id => promised.visit(day.need(id).name)?.staffing() is none)
  windows = day.rota.homes[home].visits.map(it => it.window)
  set_windows(edit day.rota, home, windows_to_retime_in(state, day, home))

  if new.size > 1 { bring_nearer(edit day.rota, day.hints, new) }
  for id in new {
    if day.hints.usual(id) is some(usual) and day.rota.booking(id)?.start != usual {
      bring_nearer(edit day.rota, day.hints, [id])
    }
  }

  found = were.filter_map(((id, was)) => {
    if day.rota.booking(id) is some(now) and now != was { (id, now) } else { none }
  })

  put_back(edit day.rota, were)
  set_windows(edit day.rota, home, windows)
  found
}

// A visit that's still uncovered needs no room, and one that has gone ahead has none to lose.
fn windows_to_retime_in(state: State, day: DayInput, home: Size) -> List<Window> {
  var windows = day.rota.homes[home].visits.map(it => it.window)
  for visit in day.hints.homes[home].without_room {
    windows[visit] = day.allowed_starts(state, home)[visit]
  }

  for visit, booking in day.rota.homes[home].bookings {
    if booking is none { windows[visit] = Window.empty() }
  }

  windows
}
