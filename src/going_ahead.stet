// Books a visit at a start that leaves no room for tomorrow's, if it would otherwise be missed. The
// planner is never offered such starts, since it can't see what they would cost on later days.
import time { Date }
import ./calendar { day_after }
import ./day_input { DayInput }
import ./day_output { store_without_room }
import ./home { Booking }
import ./knock_on { try_change }
import ./openings { Wish, best_opening_within, teams_within }
import ./planner { keep_bookings }
import ./rota { VisitId }
import ./spacing { Window }
import ./state { State }

// The stored days as they were before a repair, and once it had planned them.
pub data Repair { before: read State, planned: State }

// Such a visit hasn't been promised to anyone, so the day before still goes first.
fn Repair.has_just_booked(self, person_id: Str, date: Date, name: Str) -> Bool {
  @before.day_of(person_id, date).visit(name)?.staffing() is none
    and @planned.day_of(person_id, date).visit(name)?.staffing() is not none
}

// Works on the first of `days`. Returns whether anything changed.
pub fn go_ahead(
  edit state: State,
  edit days: [DayInput],
  repair: Repair,
  edit tries_left: Int,
) -> Bool {
  var has_changed = false
  for home in 0..days[0].people.size {
    has_gone_ahead = not days[0].hints.homes[home].without_room.is_empty()
    if not has_gone_ahead and not days[0].rota.homes[home].bookings.has(none) { continue }
    rooms = if has_gone_ahead {
      days[0].starts_with_room(state, home)
    } else {
      days[0].rota.homes[home].visits.map(visit => visit.window)
    }

    for visit, leeway in leeways(state, days[0], repair, home) {
      if improve(
        edit state,
        edit days,
        VisitId { home, visit },
        leeway,
        rooms[visit],
        edit tries_left,
      ) {
        has_changed = true
      }
    }
  }

  has_changed
}

// Covers the visit if it's uncovered. If it has gone ahead already, this finds it a start in `room`
// that takes no more strangers, or else any start that takes fewer.
fn improve(
  edit state: State,
  edit days: [DayInput],
  id: VisitId,
  leeway: Leeway,
  room: Window,
  edit tries_left: Int,
) -> Bool {
  booking = days[0].rota.booking(id) else return not room.contains(leeway.widest)
    and rebook(edit state, edit days, id, leeway, edit tries_left)

  if room.has(booking.start) { return false }

  strangers = days[0].rota.homes[id.home].strangers_in(booking.team)
  in_room = Leeway {
    ..leeway,
    steady: leeway.steady.overlap(room),
    widest: leeway.widest.overlap(room),
    max_strangers: strangers,
  }

  rebook(edit state, edit days, id, in_room, edit tries_left)
    or (strangers > 0
      and rebook(
        edit state,
        edit days,
        id,
        Leeway { ..leeway, max_strangers: strangers - 1 },
        edit tries_left,
      ))
}

// The starts that a visit could have if tomorrow's visits needed no room. Those that are booked
// could stay as they are after a start in `steady`, and at least in their windows after one in
// `widest`.
data Leeway {
  steady: Window,
  widest: Window,
  max_strangers: Int = 2,
  was: Booking? = none,  // what it had until this repair, if it's now uncovered
  // Tomorrow's visits that may lose their cover to it, each with the starts that let it stay.
  giving_way: List<(Text, Window)> = [],
}

// Returns one for each of the home's visits.
fn leeways(state: State, day: DayInput, repair: Repair, home: Size) -> List<Leeway> {
  (input, bookings) = (day.people[home], day.rota.homes[home].bookings)
  var found = day.allowed_starts(state, home).map(it => Leeway { steady: it, widest: it })
  promised = repair.before.day_of(input.id, day.date())
  for visit, need in input.needs {
    if bookings[visit] is none {
      found[visit].was = promised.visit(need.name)?.staffing().map(it => day.booking(it))
    }
  }

  tomorrow = day_after(day.date())
  next_day = state.day_of(input.id, tomorrow)
  for gap in state.person(input.id).gaps {
    if not gap.overnight { continue }
    visit = input.needs.find_where(need => need.name == gap.from) else continue
    next = next_day.visit(gap.to) else continue
    start = Window.at(next.staffing()?.start else continue)
    length = input.needs[visit].minutes
    edit leeway = found[visit]
    leeway.steady = leeway.steady.preceding(start, length, gap.pause())
    if bookings[visit] is none and repair.has_just_booked(input.id, tomorrow, gap.to) {
      leeway.giving_way.push((copy gap.to, leeway.widest.preceding(start, length, gap.pause())))
    } else {
      starts = if next.pinned_start is none { next.window } else { start }
      leeway.widest = leeway.widest.preceding(starts, length, gap.pause())
    }
  }

  found
}

// Gives the visit the opening with the fewest strangers, of those that cost no visit its cover.
fn rebook(
  edit state: State,
  edit days: [DayInput],
  id: VisitId,
  leeway: Leeway,
  edit tries_left: Int,
) -> Bool {
  likely = likely_openings(days[0], id, leeway)
  if likely.is_empty() { return false }
  for booking in likely {
    if try_booking(edit state, edit days, id, booking, leeway) { return true }
  }

  for booking in every_opening(days[0], id, leeway, edit tries_left) {
    if try_booking(edit state, edit days, id, booking, leeway) { return true }
  }

  false
}

// Returns the best opening, and the best of those that ask less of later days: that let tomorrow's
// visits stay, or that take no place in the person's limit which those days need.
fn likely_openings(day: DayInput, id: VisitId, leeway: Leeway) -> List<Booking> {
  var wish = day.hints.wish(day.rota, id)
  if leeway.was is some(it) { wish = Wish { ..wish, start: it.start, team: it.team } }
  home = day.rota.homes[id.home]
  var found = List<Booking>()
  for window in [leeway.steady, leeway.widest] {
    for reserved in [wish.regulars[..0], wish.regulars[..]] {
      starts = home.within_gaps(id.visit, window)
      found.push_unique(
        best_opening_within(day.rota, id, starts, reserved, wish, leeway.max_strangers) else break
      )
    }
  }

  found.sorted_by(booking => home.strangers_in(booking.team))
}

// Returns each start with each team that has the fewest strangers then. Every start and every
// opening uses up a try.
fn every_opening(
  day: DayInput,
  id: VisitId,
  leeway: Leeway,
  edit tries_left: Int,
) -> List<Booking> {
  home = day.rota.homes[id.home]
  starts = home.within_gaps(id.visit, leeway.widest)
  var found = List<Booking>()
  for start in starts.earliest..=starts.latest {
    if tries_left <= 0 { break }
    teams = teams_within(day.rota, id, Window.at(start), limit: tries_left)
    tries_left -= 1 + teams.size
    found.append(teams.filter(it => home.strangers_in(it.team) <= leeway.max_strangers))
  }

  found.sorted_by(booking => home.strangers_in(booking.team))
}

// Returns false, with nothing changed, if it would cost a visit its cover.
fn try_booking(
  edit state: State,
  edit days: [DayInput],
  id: VisitId,
  booking: Booking,
  leeway: Leeway,
) -> Bool {
  setback = try_change(edit state, edit days, id.home, (draft, planned) => {
    store_without_room(edit draft, planned[0], id, booking)
    (person_id, tomorrow) = (planned[0].people[id.home].id, day_after(planned[0].date()))
    for (name, starts) in leeway.giving_way {
      if starts.has(booking.start) { continue }
      draft.edit_visit(
        person_id,
        tomorrow,
        name,
        it => it.cover = :uncovered(:no_time_between_visits),
      )
    }
  })

  setback is none
}

// A visit keeps a start that leaves no room only while its booking fits, since a stand-in might
// cost a later visit its cover. Returns whether any lost such a start, and then the day has to be
// read again.
pub fn end_lapsed_bookings(edit state: State, day: DayInput) -> Bool {
  if day.hints.homes.all(hints => hints.without_room.is_empty()) { return false }

  var kept = copy day.rota, has_lapsed = false
  keep_bookings(edit kept, day.hints, day.hints.in_order(kept))
  for home, hints in day.hints.homes {
    for visit in hints.without_room {
      id = VisitId { home, visit }
      if kept.booking(id) is not none { continue }
      state.edit_visit(
        day.people[home].id,
        day.date(),
        day.need(id).name,
        it => it.leaves_no_room = false,
      )
      has_lapsed = true
    }
  }

  has_lapsed
}
