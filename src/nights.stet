// Covers a visit by moving the one at the other end of its overnight gap, such as last night's
// bedtime. This is the only step of a repair that goes back a day.
import time { Date }
import ./calendar { Calendar, day_before }
import ./care { Person }
import ./day_input { DayInput, read_day }
import ./day_output { store_booking }
import ./home { Booking, Team }
import ./knock_on { follow_through }
import ./openings { Wish, best_opening_within, first_start }
import ./planner { keep_bookings }
import ./rota { Rota, VisitId }
import ./spacing { Minutes, Pause, Window }
import ./state { State }

// Call this once the days from `first` on are planned. Returns the first day that it changed.
pub fn cover_mornings(edit state: State, calendar: Calendar, first: Date) -> Date? {
  dates = state.booked_days.all().from(calendar.today).keys()
  if not dates.any(date => date >= first and has_missed_morning(state, date)) { return none }

  var days = dates.map(date => {
    var day = read_day(state, calendar, date)
    keep_bookings(edit day.rota, day.hints, day.hints.in_order(day.rota))
    day
  })

  // One move can make room for another. That ends, since each covers a visit and uncovers none.
  var changed: Date? = none
  loop {
    var has_moved = false
    for at in 1..days.size {
      is_affected = dates[at] >= min(first, changed else first)
      if is_affected and dates[at - 1] == day_before(dates[at]) {
        if cover_night(edit state, edit days[at - 1..]) {
          has_moved = true
          changed = min(dates[at - 1], changed else dates[at - 1])
        }
      }
    }

    if not has_moved { return changed }
  }
}

fn has_missed_morning(state: State, date: Date) -> Bool {
  for row in state.people.all() {
    for gap in row.value().gaps {
      if gap.overnight
          and state.day_of(row.key(), date).visit(gap.to)?.cover is some(:uncovered(_)) {
        return true
      }
    }
  }

  false
}

// Two of a person's visits, on one day and the next, and the gaps between them.
data Night { evening: VisitId, morning: VisitId, length: Minutes, pauses: List<Pause> }

// The night is that between the first two of `days`. Returns whether anything moved.
fn cover_night(edit state: State, edit days: [DayInput]) -> Bool {
  var has_moved = false
  for home in 0..days[0].people.size {
    if days[1].rota.homes[home].bookings.all(booking => booking is not none) { continue }
    for night in nights_of(state.person(days[0].people[home].id), days, home) {
      if days[1].rota.booking(night.morning) is none
          and cover_morning(edit state, edit days, night) {
        has_moved = true
      }
    }
  }

  has_moved
}

// A visit that's under way isn't among its day's needs, and so has no night here.
fn nights_of(person: Person, days: [DayInput], home: Size) -> List<Night> {
  overnight = person.gaps.filter(gap => gap.overnight)
  overnight.filter_map(gap => {
    from = try days[0].people[home].needs.find_where(need => need.name == gap.from)
    to = try days[1].people[home].needs.find_where(need => need.name == gap.to)
    Night {
      evening: VisitId { home, visit: from },
      morning: VisitId { home, visit: to },
      length: days[0].people[home].needs[from].minutes,
      pauses: overnight.filter(it => it.from == gap.from and it.to == gap.to).map(it => it.pause()),
    }
  })
}

fn Night.mornings_after(self, evenings: Window, take mornings: Window) -> Window {
  for pause in @pauses { mornings = mornings.following(evenings, @length, pause) }
  mornings
}

fn Night.evenings_before(self, mornings: Window, take evenings: Window) -> Window {
  for pause in @pauses { evenings = evenings.preceding(mornings, @length, pause) }
  evenings
}

// Tries the moves that give the morning the fewest strangers first, and of those the shortest.
fn cover_morning(edit state: State, edit days: [DayInput], night: Night) -> Bool {
  was = days[0].rota.booking(night.evening) else return false
  evenings = days[0].free_window(state, night.evening, before: days[1].need(night.morning).name)
  var stretches = free_stretches(days[0].rota, night.evening, was.team, evenings)
    .flat_map(stretch => stretch.without(Window.at(was.start)))
  if stretches.is_empty() { return false }

  mornings = days[1].free_window(state, night.morning, after: days[0].need(night.evening).name)
  loop {
    moves = stretches.filter_map(stretch => best_move(days[1], night, was.start, stretch, mornings))
    home = days[1].rota.homes[night.morning.home]
    move = moves.min_by(it => (home.strangers_in(it.morning.team), (it.start - was.start).abs()))
      else return false

    var draft = copy state
    store_booking(edit draft, days[0], night.evening, Booking { ..was, start: move.start })
    store_booking(edit draft, days[1], night.morning, move.morning)
    if follow_through(edit days, state, edit draft, night.morning.home) {
      state = draft
      return true
    }

    // These helpers would cost as much at the times around this one, but others may cost nothing.
    tried = free_stretches(days[1].rota, night.morning, move.morning.team, mornings)
        .first_where(it => it.has(move.morning.start))
      else panic("they're free then")
    ruled_out = night.evenings_before(tried, move.stretch)
    stretches = stretches.flat_map(stretch => stretch.without(ruled_out))
  }
}

// A new start for the evening's visit, from within `stretch`, and the opening that it makes.
data Move { stretch: Window, start: Minutes, morning: Booking }

fn best_move(
  day: DayInput,
  night: Night,
  was: Minutes,
  stretch: Window,
  mornings: Window,
) -> Move? {
  window = night.mornings_after(stretch, mornings)
  wish = Wish {
    start: night.mornings_after(Window.at(was), mornings).earliest,
    room: window,
    regulars: day.hints.homes[night.morning.home].regulars,
  }

  morning = try best_opening_within(day.rota, night.morning, window, wish)
  starts = night.evenings_before(Window.at(morning.start), stretch)
  Move { stretch, start: was.clamp(starts.earliest, starts.latest), morning }
}

// Returns the parts of `window` in which the team could start the visit at any minute.
fn free_stretches(rota: Rota, id: VisitId, team: Team, window: Window) -> List<Window> {
  var found = List<Window>(), rest = window
  while first_start(rota, id, team, rest) is some(earliest) {
    var latest = earliest
    while latest < window.latest
        and first_start(rota, id, team, Window.at(latest + 1)) is not none {
      latest += 1
    }

    found.push(Window { earliest, latest })
    rest.earliest = latest + 1
  }

  found
}
