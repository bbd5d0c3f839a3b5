// Covers a visit by moving the one at the other end of its overnight gap, such as last night's
// bedtime. This is the only step of a repair that goes back a day.
import time { Date }
import ./calendar { Calendar, day_before }
import ./care { Person }
import ./day_input { DayInput, read_day }
import ./day_output { store_booking }
import ./home { Booking, Team }
import ./knock_on { try_change }
import ./openings { Wish, best_opening_within, first_start }
import ./planner { keep_bookings }
import ./rota { Rota, VisitId }
import ./spacing { Minutes, Pause, Window }
import ./state { State }

// Call this once the days are planned. Returns the first day that it changed.
pub fn cover_mornings(edit state: State, calendar: Calendar) -> Date? {
  dates = state.booked_days.all().from(calendar.today).keys()
  if not dates.any(date => has_missed_morning(state, date)) { return none }

  var days = dates.map(date => {
    var day = read_day(state, calendar, date)
    keep_bookings(edit day.rota, day.hints, day.hints.in_order(day.rota))
    day
  })

  // One move can make room for another. That ends, since each covers a visit and uncovers none.
  var changed = List<Date>()
  loop {
    changes_before = changed.size
    for at in 1..days.size {
      if dates[at - 1] == day_before(dates[at]) and cover_night(edit state, edit days[at - 1..]) {
        changed.push(dates[at - 1])
      }
    }

    if changed.size == changes_before { return changed.min() }
  }
}

fn has_missed_morning(state: State, date: Date) -> Bool {
  for row in state.people.all() {
    mornings = row.value().gaps.filter(gap => gap.overnight).map(gap => copy gap.to)
    if mornings.is_empty() { continue }
    visits = state.day_of(row.key(), date).visits
    if visits.any(it => it.cover is :uncovered(_) and mornings.has(it.name)) { return true }
  }

  false
}

// Two of a person's visits, on one day and the next, and the gaps between them.
data Night { evening: VisitId, morning: VisitId, length: Minutes, pauses: List<Pause> }

// The night is that between the first two of `days`. Returns whether anything moved.
fn cover_night(edit state: State, edit days: [DayInput]) -> Bool {
  var has_moved = false
  for home in 0..days[0].people.size {
    if days[1].rota.homes[home].bookings.all(booking => booking is not none) { continue }
    for night in nights_of(state.person(days[0].people[home].id), days, home) {
      if days[1].rota.booking(night.morning) is none
          and cover_morning(edit state, edit days, night) {
        has_moved = true
      }
    }
  }

  has_moved
}

// A visit that's under way isn't among its day's needs, and so has no night here.
fn nights_of(person: Person, days: [DayInput], home: Size) -> List<Night> {
  overnight = person.gaps.filter(gap => gap.overnight)
  overnight.filter_map(gap => {
    from = try days[0].people[home].needs.find_where(need => need.name == gap.from)
    to = try days[1].people[home].needs.find_where(need => need.name == gap.to)
    Night {
      evening: VisitId { home, visit: from },
      morning: VisitId { home, visit: to },
      length: days[0].people[home].needs[from].minutes,
      pauses: overnight.filter(it => it.from == gap.from and it.to == gap.to).map(it => it.pause()),
    }
  })
}

fn Night.mornings_after(self, evenings: Window, take mornings: Window) -> Window {
  for pause in @pauses { mornings = mornings.following(evenings, @length, pause) }
  mornings
}

fn Night.evenings_before(self, mornings: Window, take evenings: Window) -> Window {
  for pause in @pauses { evenings = evenings.preceding(mornings, @length, pause) }
  evenings
}

// The evening's visit keeps its helpers. If it's pinned, it has no other start.
fn cover_morning(edit state: State, edit days: [DayInput], night: Night) -> Bool {
  was = days[0].rota.booking(night.evening) else return false
  evenings = days[0].free_window(state, night.evening, before: days[1].need(night.morning).name)
  var stretches = free_stretches(days[0].rota, night.evening, was.team, evenings)
    .flat_map(stretch => stretch.without(Window.at(was.start)))
  if stretches.is_empty() { return false }

  mornings = days[1].free_window(state, night.morning, after: days[0].need(night.evening).name)
  var is_cautious = false
  loop {
    move = best_move(days[1], night, was.start, stretches, mornings, is_cautious) else return false
    is_covered = try_change(edit state, edit days, night.morning.home, (draft, planned) => {
      store_booking(edit draft, planned[0], night.evening, Booking { ..was, start: move.evening })
      store_booking(edit draft, planned[1], night.morning, move.morning)
    })

    if is_covered { return true }

    if not is_cautious {
      is_cautious = true
      continue
    }

    // That would have cost a visit its cover, and so would these helpers at the times around it.
    tried = free_stretches(days[1].rota, night.morning, move.morning.team, mornings)
        .first_where(it => it.has(move.morning.start))
      else panic("they're free then")
    ruled_out = night.evenings_before(tried, move.stretch)
    stretches = stretches.flat_map(stretch => stretch.without(ruled_out))
  }
}

// A new start for the evening's visit, from within `stretch`, and the opening that it makes.
data Move { stretch: Window, evening: Minutes, morning: Booking }

// Returns the move that gives the morning the fewest strangers, and of those the shortest. One that
// `is_cautious` asks the least of later days instead: it takes no place in the person's limit that
// they need, and has the morning's helpers done as early as they can be.
fn best_move(
  day: DayInput,
  night: Night,
  was: Minutes,
  stretches: [Window],
  mornings: Window,
  is_cautious: Bool,
) -> Move? {
  regulars = day.hints.homes[night.morning.home].regulars
  reserved = if is_cautious { copy regulars } else { [] }
  nearest = night.mornings_after(Window.at(was), mornings).earliest
  wish = Wish {
    start: if is_cautious { mornings.earliest } else { nearest },
    room: mornings,
    regulars,
  }

  moves = stretches.filter_map(stretch => {
    window = night.mornings_after(stretch, mornings)
    morning = try best_opening_within(day.rota, night.morning, window, reserved, wish)
    starts = night.evenings_before(Window.at(morning.start), stretch)
    Move { stretch, evening: was.clamp(starts.earliest, starts.latest), morning }
  })

  home = day.rota.homes[night.morning.home]
  moves.min_by(move => (home.strangers_in(move.morning.team), (move.evening - was).abs()))
}

// Returns the parts of `window` in which the team could start the visit at any minute.
fn free_stretches(rota: Rota, id: VisitId, team: Team, window: Window) -> List<Window> {
  var found = List<Window>(), rest = window
  while first_start(rota, id, team, rest) is some(earliest) {
    var latest = earliest
    while latest < window.latest
        and first_start(rota, id, team, Window.at(latest + 1)) is not none {
      latest += 1
    }

    found.push(Window { earliest, latest })
    rest.earliest = latest + 1
  }

  found
}
