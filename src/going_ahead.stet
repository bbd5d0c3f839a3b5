// Books a visit at a start that leaves no room for tomorrow's, if it would otherwise be missed. The
// planner is never offered such starts, since it can't see what they would cost on later days.
import time { Date }
import ./calendar { day_after }
import ./day_input { DayInput }
import ./day_output { store_without_room }
import ./home { Booking }
import ./knock_on { try_change }
import ./openings { Wish, best_opening_within, teams_within }
import ./planner { keep_bookings }
import ./rearranging { rearrange }
import ./rota { VisitId }
import ./spacing { Window }
import ./state { State }

// The stored days as they were before a repair, and once it had planned them. It `is_move` if a
// coordinator is moving a visit.
pub data Repair { before: read State, planned: State, is_move: Bool }

// A coordinator's move can be refused instead, and so takes no room from a visit that had it.
pub fn Repair.may_give_up_room(self, day: DayInput, id: VisitId) -> Bool {
  if not @is_move { return true }
  was = @before.day_of(day.people[id.home].id, day.date()).visit(day.need(id).name) else return true
  was.staffing() is none or was.leaves_no_room
}

// Such a visit hasn't been promised to anyone, so the day before still goes first.
fn Repair.has_just_booked(self, person_id: Str, date: Date, name: Str) -> Bool {
  @before.day_of(person_id, date).visit(name)?.staffing() is none
    and @planned.day_of(person_id, date).visit(name)?.staffing() is not none
}

// Every visit gets one cautious try. This is what's left for one repair's others, since a large
// agency's hopeless visits could otherwise hold it up for hours.
pub data Tries {
  setbacks: Int = 500,    // failed tries, after which a visit gets only that one
  openings: Int = 1_000,  // at any start, and with any team
  moves: Int = 3_000,     // of other visits
}

// Works on the first of `days`. Returns whether anything changed.
pub fn go_ahead(
  edit state: State,
  edit days: [DayInput],
  repair: Repair,
  edit tries: Tries,
) -> Bool {
  var has_changed = false, homes = List<(Size, List<Leeway>)>()
  for home in 0..days[0].people.size {
    has_gone_ahead = not days[0].hints.homes[home].without_room.is_empty()
    if not has_gone_ahead and not days[0].rota.homes[home].bookings.has(none) { continue }
    found = leeways(state, days[0], repair, home)
    if cover_together(edit state, edit days, home, found) {
      has_changed = true
      continue
    }

    for visit, leeway in found {
      if improve(edit state, edit days, VisitId { home, visit }, leeway, edit tries) {
        has_changed = true
      }
    }

    if found.any(it => it.is_held()) { homes.push((home, found)) }
  }

  has_changed or rearrange(edit state, edit days, homes, edit tries.moves)
}

// Covers several of a home's visits at once, which saves following each through the later days.
fn cover_together(edit state: State, edit days: [DayInput], home: Size, leeways: [Leeway]) -> Bool {
  day = days[0]
  missed = day.rota.visits_of(home)
    .filter(id => day.rota.booking(id) is none and leeways[id.visit].is_held())
  if missed.size < 2 { return false }

  var bookings = List<(VisitId, Booking)>(), reserved = copy day.hints.homes[home].regulars
  for id in missed {
    leeway = leeways[id.visit]
    cautious = leeway.opening(day, id, leeway.steady, reserved) else continue
    strangers = day.rota.homes[home].strangers_in(cautious.team)
    has_better = strangers > 0
      and leeway.opening(day, id, leeway.widest) is some(best)
      and day.rota.homes[home].strangers_in(best.team) < strangers
    if has_better { continue }
    reserved.append(cautious.team.members())
    bookings.push((id, cautious))
  }

  bookings.size > 1 and try_bookings(edit state, edit days, bookings, [])
}

// Covers the visit if it's uncovered. If it has gone ahead already, this finds it a start with room
// that takes no more strangers, or else any start that takes fewer.
fn improve(
  edit state: State,
  edit days: [DayInput],
  id: VisitId,
  leeway: Leeway,
  edit tries: Tries,
) -> Bool {
  booking = days[0].rota.booking(id)
    else return leeway.is_held() and rebook(edit state, edit days, id, leeway, edit tries)

  if leeway.room.has(booking.start) { return false }

  strangers = days[0].rota.homes[id.home].strangers_in(booking.team)
  in_room = Leeway {
    ..leeway,
    steady: leeway.steady.overlap(leeway.room),
    widest: leeway.widest.overlap(leeway.room),
    max_strangers: strangers,
  }

  if rebook(edit state, edit days, id, in_room, edit tries) { return true }
  if strangers == 0 { return false }

  fewer = Leeway { ..leeway, max_strangers: strangers - 1 }
  rebook(edit state, edit days, id, fewer, edit tries)
}

// The starts that a visit is `allowed`. Those in `room` leave room for all of tomorrow's visits.
// The ones that are booked could stay as they are after a start in `steady`, and at least in their
// windows after one in `widest`.
pub data Leeway {
  allowed: Window,
  room: Window,
  steady: Window,
  widest: Window,
  max_strangers: Int = 2,
  was: Booking? = none,  // what it had until this repair, if it's now uncovered
  giving_way: List<GivingWay> = [],
}

// Whether leaving room keeps the visit from any start.
pub fn Leeway.is_held(self) -> Bool { not @room.contains(@widest) }

// One of tomorrow's visits, which loses its cover `to` the visit before it `unless` that has one of
// these starts.
pub data GivingWay { name: Text, to: VisitId, unless: Window }

// Returns one for each of the home's visits.
fn leeways(state: State, day: DayInput, repair: Repair, home: Size) -> List<Leeway> {
  (input, bookings) = (day.people[home], day.rota.homes[home].bookings)
  rooms = day.starts_with_room(state, home)
  var allowed = day.allowed_starts(state, home)
  for id in day.rota.visits_of(home) {
    if not repair.may_give_up_room(day, id) { allowed[id.visit] = rooms[id.visit] }
  }

  var found = List.filled_by(rooms.size, it => Leeway {
    allowed: allowed[it],
    room: rooms[it],
    steady: allowed[it],
    widest: allowed[it],
  })

  promised = repair.before.day_of(input.id, day.date())
  for visit, need in input.needs {
    if bookings[visit] is none {
      found[visit].was = promised.visit(need.name)?.staffing().map(it => day.booking(it))
    }
  }

  tomorrow = day_after(day.date())
  next_day = state.day_of(input.id, tomorrow)
  for gap in state.person(input.id).gaps {
    if not gap.overnight { continue }
    visit = input.needs.find_where(need => need.name == gap.from) else continue
    next = next_day.visit(gap.to) else continue
    start = Window.at(next.staffing()?.start else continue)
    length = input.needs[visit].minutes
    edit leeway = found[visit]
    leeway.steady = leeway.steady.preceding(start, length, gap.pause())
    if bookings[visit] is none and repair.has_just_booked(input.id, tomorrow, gap.to) {
      unless = allowed[visit].preceding(start, length, gap.pause())
      leeway.giving_way.push(GivingWay { name: gap.to, to: VisitId { home, visit }, unless })
    } else {
      starts = if next.pinned_start is none {
        input.time_off.around_stays(next.window, next.minutes)
      } else {
        start
      }

      leeway.widest = leeway.widest.preceding(starts, length, gap.pause())
    }
  }

  found
}

// The visit's best opening in `window`, if the helpers in `reserved` keep their places in the
// limit.
fn Leeway.opening(
  self,
  day: DayInput,
  id: VisitId,
  window: Window,
  reserved: [Size] = [],
) -> Booking? {
  starts = day.rota.homes[id.home].within_gaps(id.visit, window)
  if starts.is_empty() { return none }

  var wish = day.hints.wish(day.rota, id)
  if @was is some(it) { wish = Wish { ..wish, start: it.start, team: it.team } }
  best_opening_within(day.rota, id, starts, reserved, wish, @max_strangers)
}

// Gives the visit the opening with the fewest strangers, of those that cost no visit its cover.
fn rebook(
  edit state: State,
  edit days: [DayInput],
  id: VisitId,
  leeway: Leeway,
  edit tries: Tries,
) -> Bool {
  likely = likely_openings(days[0], id, leeway, is_cautious: tries.setbacks <= 0)
  if likely.is_empty() { return false }
  for booking in likely {
    if try_bookings(edit state, edit days, [(id, booking)], leeway.giving_way) { return true }
    tries.setbacks -= 1
  }

  for booking in every_opening(days[0], id, leeway, edit tries.openings) {
    if try_bookings(edit state, edit days, [(id, booking)], leeway.giving_way) { return true }
  }

  false
}

// Returns the best opening, and the best of those that ask less of later days. The cautious one
// lets tomorrow's visits stay, and takes no place in the person's limit that later days need.
fn likely_openings(day: DayInput, id: VisitId, leeway: Leeway, is_cautious: Bool) -> List<Booking> {
  regulars = day.hints.homes[id.home].regulars
  if is_cautious {
    return [leeway.opening(day, id, leeway.steady, regulars) else return []]
  }

  best = leeway.opening(day, id, leeway.widest) else return []
  var found = List<Booking>()
  for it in [
    leeway.opening(day, id, leeway.steady),
    leeway.opening(day, id, leeway.steady, regulars),
    best,
  ] {
    found.push_unique(it else continue)
  }

  found.sorted_by(booking => day.rota.homes[id.home].strangers_in(booking.team))
}

// Returns each start with each team that has the fewest strangers then. Every start and every
// opening uses up a try.
fn every_opening(
  day: DayInput,
  id: VisitId,
  leeway: Leeway,
  edit tries_left: Int,
) -> List<Booking> {
  home = day.rota.homes[id.home]
  starts = home.within_gaps(id.visit, leeway.widest)
  var found = List<Booking>()
  for start in starts.earliest..=starts.latest {
    if tries_left <= 0 { break }
    if not starts.has(start) { continue }
    teams = teams_within(day.rota, id, Window.at(start), limit: tries_left)
    tries_left -= 1 + teams.size
    found.append(teams.filter(it => home.strangers_in(it.team) <= leeway.max_strangers))
  }

  found.sorted_by(booking => home.strangers_in(booking.team))
}

// Returns false, with nothing changed, if these bookings would cost a visit its cover.
pub fn try_bookings(
  edit state: State,
  edit days: [DayInput],
  bookings: [(VisitId, Booking)],
  giving_way: [GivingWay],
) -> Bool {
  homes = bookings.flat_map(((id, booking)) => [id.home] + homes_out_of_reach(days, id, booking))
  setback = try_change(edit state, edit days, homes, (draft, planned) => {
    tomorrow = day_after(planned[0].date())
    for (id, booking) in bookings {
      store_without_room(edit draft, planned[0], id, booking)
      person_id = planned[0].people[id.home].id

      // Tomorrow's visits may keep their starts, even if they now have others that leave more room.
      _ = draft.visits.update(
        (person_id, tomorrow),
        day => for edit visit in day.visits { visit.leaves_no_room = true },
      )

      for it in giving_way {
        if it.to != id or it.unless.has(booking.start) { continue }
        draft.edit_visit(person_id, tomorrow, it.name, visit => {
          visit.cover = :uncovered(:no_time_between_visits)
        })
      }
    }
  })

  setback is none
}

// The homes that the team couldn't get to in time on the next day, whose visits would have to
// change.
fn homes_out_of_reach(days: [DayInput], id: VisitId, booking: Booking) -> List<Size> {
  next_day = days.get(1) else return []
  end = booking.start + days[0].rota.visit(id).length
  booking.team.members()
    .flat_map(helper => copy next_day.rota.rounds[helper].stops)
    .filter(it => it.stop.visit is not none and it.start < end + it.stop.travel)
    .map(it => it.stop.home)
}

// A visit keeps a start that leaves no room only while its booking fits, since a stand-in might
// cost a later visit its cover. Returns whether any lost such a start, and then the day has to be
// read again.
pub fn end_lapsed_bookings(edit state: State, day: DayInput) -> Bool {
  if day.hints.homes.all(hints => hints.without_room.is_empty()) { return false }

  var kept = copy day.rota, has_lapsed = false
  keep_bookings(edit kept, day.hints, day.hints.in_order(kept))
  for home, hints in day.hints.homes {
    for visit in hints.without_room {
      id = VisitId { home, visit }
      if kept.booking(id) is not none { continue }
      state.edit_visit(
        day.people[home].id,
        day.date(),
        day.need(id).name,
        it => it.leaves_no_room = false,
      )
      has_lapsed = true
    }
  }

  has_lapsed
}
