// Covers a visit by moving the one at the other end of its overnight gap, such as last night's
// bedtime, or else by having it go ahead without room for the next day. This is the only step of a
// repair that goes back a day. It also retimes new visits, since each may make room for the other.
import time { Date }
import ./calendar { Calendar, day_before }
import ./care { Person }
import ./day_input { DayInput, read_day }
import ./day_output { store_booking, store_without_room }
import ./going_ahead { Repair, go_ahead }
import ./home { Booking, Team }
import ./knock_on { Setback, try_change }
import ./openings { Wish, best_opening_within, first_start, teams_within }
import ./planner { keep_bookings }
import ./retiming { Retimings, people_to_retime, retime }
import ./rota { Rota, VisitId }
import ./spacing { Minutes, Pause, Window }
import ./state { State }

// How much of `try_every_move` one repair may do, counting each start that it lists and each move
// that it tries. Without a limit, a large agency's hopeless nights could hold it up for hours.
const max_extra_tries = 5_000

// Call this once the days are planned, with the state from before that. Returns the first day that
// it changed.
pub fn mend_nights(edit state: State, calendar: Calendar, before: State, is_move: Bool) -> Date? {
  dates = state.booked_days.all().from(calendar.today).keys()
  has_work = dates.any(date => {
    has_night_to_mend(state, date) or not people_to_retime(state, before, calendar, date).is_empty()
  })

  if not has_work { return none }

  var days = dates.map(date => {
    var day = read_day(state, calendar, date)
    keep_bookings(edit day.rota, day.hints, day.hints.in_order(day.rota))
    day
  })

  repair = Repair { before, planned: copy state, is_move }

  // One change can make room for another. That ends, since each covers a visit and uncovers none
  // but on a later day, or leaves a visit with fewer strangers, with room again or nearer to its
  // usual time.
  var changed = List<Date>(), tries_left = max_extra_tries, tries_ahead = going_ahead.Tries {}
  var retimings_left = Retimings {}
  loop {
    changes_before = changed.size
    changed.append(
      cover_mornings(edit state, edit days, repair, edit tries_left, leaves_room: true)
    )

    // Room is given up only once nothing more can be covered with it.
    if changed.size > changes_before { continue }
    for at, date in dates {
      if go_ahead(edit state, edit days[at..], repair, edit tries_ahead) { changed.push(date) }
    }

    changed.append(
      cover_mornings(edit state, edit days, repair, edit tries_left, leaves_room: false)
    )

    // A usual time counts only once nothing more can be covered at all.
    if changed.size > changes_before { continue }
    loop {
      retimed_before = changed.size
      for at, date in dates {
        if retime(edit state, edit days[at..], before, edit retimings_left) { changed.push(date) }
      }

      if changed.size == retimed_before { break }
    }

    if changed.size == changes_before { return changed.min() }
  }
}

fn has_night_to_mend(state: State, date: Date) -> Bool {
  for row in state.people.all() {
    if not row.value().gaps.any(gap => gap.overnight) { continue }
    visits = state.day_of(row.key(), date).visits
    if visits.any(it => it.cover is :uncovered(_) or it.leaves_no_room) { return true }
  }

  false
}

// Two of a person's visits, on one day and the next, and the gaps between them. With
// `leaves_room`, both have to leave room for any others that follow them overnight.
data Night {
  evening: VisitId,
  morning: VisitId,
  length: Minutes,
  pauses: List<Pause>,
  leaves_room: Bool,
}

// Returns the days on which an evening moved.
fn cover_mornings(
  edit state: State,
  edit days: [DayInput],
  repair: Repair,
  edit tries_left: Int,
  leaves_room: Bool,
) -> List<Date> {
  var changed = List<Date>()
  for at in 1..days.size {
    eve = days[at - 1].date()
    if eve == day_before(days[at].date())
        and cover_night(edit state, edit days[at - 1..], repair, edit tries_left, leaves_room) {
      changed.push(eve)
    }
  }

  changed
}

// The night is that between the first two of `days`. Returns whether anything moved.
fn cover_night(
  edit state: State,
  edit days: [DayInput],
  repair: Repair,
  edit tries_left: Int,
  leaves_room: Bool,
) -> Bool {
  var has_moved = false
  for home in 0..days[0].people.size {
    if days[1].rota.homes[home].bookings.all(booking => booking is not none) { continue }
    for night in nights_of(state.person(days[0].people[home].id), days, home, leaves_room) {
      if days[1].rota.booking(night.morning) is none
          and (leaves_room or repair.may_give_up_room(days[1], night.morning))
          and cover_morning(edit state, edit days, night, edit tries_left) {
        has_moved = true
      }
    }
  }

  has_moved
}

// A visit that's under way isn't among its day's needs, and so has no night here.
fn nights_of(person: Person, days: [DayInput], home: Size, leaves_room: Bool) -> List<Night> {
  overnight = person.gaps.filter(gap => gap.overnight)
  overnight.filter_map(gap => {
    from = try days[0].people[home].needs.find_where(need => need.name == gap.from)
    to = try days[1].people[home].needs.find_where(need => need.name == gap.to)
    Night {
      evening: VisitId { home, visit: from },
      morning: VisitId { home, visit: to },
      length: days[0].people[home].needs[from].minutes,
      pauses: overnight.filter(it => it.from == gap.from and it.to == gap.to).map(it => it.pause()),
      leaves_room,
    }
  })
}

fn Night.mornings_after(self, evenings: Window, mornings: Window) -> Window {
  var narrow = copy mornings
  for pause in @pauses { narrow = narrow.following(evenings, @length, pause) }
  narrow
}

fn Night.evenings_before(self, mornings: Window, take evenings: Window) -> Window {
  for pause in @pauses { evenings = evenings.preceding(mornings, @length, pause) }
  evenings
}

// Where a night's visits could be. `stretches` are the other starts that the evening could have
// with the helpers of `was`, and `mornings` are the starts that the morning could then choose from.
data Leeway { was: Booking, stretches: List<Window>, mornings: Window }

// The evening's visit keeps its helpers. If it's pinned, it has no other start.
fn Night.leeway(self, state: State, days: [DayInput]) -> Leeway? {
  was = try days[0].rota.booking(@evening)
  evenings = days[0].free_window(state, @evening, @leaves_room, before: days[1].need(@morning).name)
  stretches = free_stretches(days[0].rota, @evening, was.team, evenings)
    .flat_map(stretch => stretch.without(Window.at(was.start)))
  if stretches.is_empty() { return none }

  mornings = days[1].free_window(state, @morning, @leaves_room, after: days[0].need(@evening).name)
  Leeway { was, stretches, mornings }
}

fn cover_morning(
  edit state: State,
  edit days: [DayInput],
  night: Night,
  edit tries_left: Int,
) -> Bool {
  leeway = night.leeway(state, days) else return false
  best = best_move(days[1], night, leeway, is_cautious: false) else return false
  has_been_tried =
    not night.leaves_room and Night { ..night, leaves_room: true }.leeway(state, days) == leeway
  if has_been_tried { return false }

  try_move(edit state, edit days, night, leeway.was, best) is none
    or try_cautious_moves(edit state, edit days, night, leeway)
    or try_every_move(edit state, edit days, night, leeway, edit tries_left)
}

// Makes the move, unless that would cost a visit its cover.
fn try_move(
  edit state: State,
  edit days: [DayInput],
  night: Night,
  was: Booking,
  move: Move,
) -> Setback? {
  try_change(edit state, edit days, [night.morning.home], (draft, planned) => {
    store_booking(edit draft, planned[0], night.evening, Booking { ..was, start: move.evening })
    if not night.leaves_room {
      store_without_room(edit draft, planned[1], night.morning, move.morning)
    }

    store_booking(edit draft, planned[1], night.morning, move.morning)
  })
}

// Makes a few tries, which nearly always find a move if there is one.
fn try_cautious_moves(
  edit state: State,
  edit days: [DayInput],
  night: Night,
  take leeway: Leeway,
) -> Bool {
  while best_move(days[1], night, leeway, is_cautious: true) is some(move) {
    if try_move(edit state, edit days, night, leeway.was, move) is none { return true }

    // These helpers probably wouldn't do at the times around it either.
    tried = free_stretches(days[1].rota, night.morning, move.morning.team, leeway.mornings)
        .first_where(it => it.has(move.morning.start))
      else panic("they're free then")
    skipped = night.evenings_before(tried, move.stretch)
    leeway.stretches = leeway.stretches.flat_map(stretch => stretch.without(skipped))
  }

  false
}

// Tries each start of the evening with each team that the morning could then have, leaving out only
// a start or a team that has been to blame for a setback.
fn try_every_move(
  edit state: State,
  edit days: [DayInput],
  night: Night,
  leeway: Leeway,
  edit tries_left: Int,
) -> Bool {
  var moves = List<Move>()
  for stretch in leeway.stretches {
    for evening in stretch.earliest..=stretch.latest {
      if tries_left <= 0 { return false }
      tries_left -= 1
      window = night.mornings_after(Window.at(evening), leeway.mornings)
      for morning in teams_within(days[1].rota, night.morning, window, limit: tries_left) {
        moves.push(Move { stretch, evening, morning })
      }
    }
  }

  moves.sort_by(move => move.rank(days[1], night, leeway))
  var bad_evenings = Set<Minutes>(), bad_teams = Set<Team>()
  for move in moves {
    if bad_evenings.has(move.evening) or bad_teams.has(move.morning.team) { continue }
    if tries_left <= 0 { return false }
    tries_left -= 1
    setback = try_move(edit state, edit days, night, leeway.was, move) else return true
    match blame(setback, night.morning.home) {
      :evening => _ = bad_evenings.add(move.evening)
      :team => _ = bad_teams.add(move.morning.team)
      :both => {}
    }
  }

  false
}

// Whether a setback comes from the evening's start, whoever makes the morning, or from the
// morning's team, whenever the evening starts, or only from the two together.
type Blame = evening | team | both

fn blame(setback: Setback, home: Size) -> Blame {
  Setback { day, loser, rebooked } = setback
  if day == 0 { return :evening }

  // It's the evening's helpers who are late on the first day after, and the morning's on the next.
  lost = loser else return if day == 1 { :evening } else { :both }
  if lost != home and rebooked[0].has(lost) { return :evening }

  // The evening's start reaches the days after the morning only through what it rebooks.
  is_unaffected =
    rebooked[..2].all(homes => if lost == home { not homes.has(home) } else { homes.is_empty() })
  if day >= 2 and is_unaffected { :team } else { :both }
}

// A start for the evening's visit, from within `stretch` unless it stays where it is, and the
// opening that it makes.
data Move { stretch: Window, evening: Minutes, morning: Booking }

// The best move gives the morning the fewest strangers, and of those it's the shortest.
fn Move.rank(self, day: DayInput, night: Night, leeway: Leeway) -> (Int, Minutes) {
  strangers = day.rota.homes[night.morning.home].strangers_in(@morning.team)
  (strangers, (@evening - leeway.was.start).abs())
}

// A move that `is_cautious` asks the least of later days: it takes no place in the person's limit
// that they need, and has the morning's helpers done as early as they can be.
fn best_move(day: DayInput, night: Night, leeway: Leeway, is_cautious: Bool) -> Move? {
  (was, mornings) = (leeway.was.start, leeway.mornings)
  regulars = day.hints.homes[night.morning.home].regulars
  reserved = if is_cautious { copy regulars } else { [] }
  nearest = night.mornings_after(Window.at(was), mornings).earliest
  wish = Wish {
    start: if is_cautious { mornings.earliest } else { nearest },
    room: mornings,
    regulars,
  }

  moves = leeway.stretches.filter_map(stretch => {
    window = night.mornings_after(stretch, mornings)
    morning = try best_opening_within(day.rota, night.morning, window, reserved, wish)

    // The morning may have been kept from this start only to leave the next day more room.
    can_stay = night.mornings_after(Window.at(was), mornings).has(morning.start)
    if can_stay { return Move { stretch, evening: was, morning } }

    starts = night.evenings_before(Window.at(morning.start), stretch)
    Move { stretch, evening: was.clamp(starts.earliest, starts.latest), morning }
  })

  moves.min_by(move => move.rank(day, night, leeway))
}

// Returns the parts of `window` in which the team could start the visit at any minute.
fn free_stretches(rota: Rota, id: VisitId, team: Team, window: Window) -> List<Window> {
  var found = List<Window>(), rest = window
  while first_start(rota, id, team, rest) is some(earliest) {
    var latest = earliest
    while window.has(latest + 1)
        and first_start(rota, id, team, Window.at(latest + 1)) is not none {
      latest += 1
    }

    found.push(Window { earliest, latest })
    rest = rest.within(latest + 1, rest.latest)
  }

  found
}
