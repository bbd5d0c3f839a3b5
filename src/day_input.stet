// Turns the stored records into the planner's picture of one date.
//
// The planner can't change the days before it, or the visits that are under way. So those reach
// it as narrower windows, as faces met, and as helpers' last stops. A person's stays are cut out of
// their windows, and their cancelled visits don't reach it at all.
import time { Date }
import ./calendar { Calendar, day_after, day_before, weekday_of }
import ./care { Gap, Helper, Need, Person }
import ./hints { Hints, HomeHints }
import ./home { Booking, Home, Team, Visit }
import ./rota { Rota, VisitId }
import ./round { Round, Stop, TimedStop }
import ./schedule { Absence, Cancellation, DayVisit, PersonDay, Staffing }
import ./spacing { Link, Minutes, Span, Window }
import ./state { State }
import ./time_off { TimeOff }

// `needs` are the visits that the planner decides, in the order of their home's.
// `tomorrow` has the starts that each of the person's visits needs room for on the next day.
pub data PersonInput {
  id: Text,
  needs: List<Need>,
  under_way: List<DayVisit>,
  cancelled: List<(Need, Cancellation)>,
  earliest_arrival: Minutes,
  time_off: TimeOff,
  tomorrow: List<Window>,
}

// `people` are in the order of the rota's homes, and `helper_ids` in that of its rounds.
pub type DayInput {
  pub rota: Rota,
  pub hints: Hints,
  pub readonly people: List<PersonInput>,
  pub readonly helper_ids: List<Text>,
  day: Day,
}

pub fn DayInput.date(self) -> Date { @day.date }

pub fn DayInput.calendar(self) -> read Calendar { @day.calendar }

pub fn read_day(state: State, calendar: Calendar, date: Date) -> DayInput {
  helper_ids = state.helpers.all().keys()
  var numbers = Map<Text, Size>()
  for number, id in helper_ids { numbers[id] = number }
  absences = state.absences_after(calendar.midnight(date)).map(((_, absence)) => absence)
  day = Day { calendar, date, numbers, absences: absences.group_by(it => copy it.helper) }

  var people = List<PersonInput>(), homes = List<Home>(), hints = List<HomeHints>()
  var last_stops: List<TimedStop?> = List.filled(helper_ids.size, none)
  for row in state.people.all() {
    (id, person) = (row.key(), row.value())
    (yesterday, stored) = (state.day_of(id, day_before(date)), state.day_of(id, date))

    // A helper may already have set out for a visit after midnight.
    after_midnight = day.under_way(person, state.day_of(id, day_after(date)))
    input = day.person_input(id, person, TimeOff(state, calendar, id, date), stored, after_midnight)
    fixed = yesterday.visits + input.under_way + after_midnight
    day.note_last_stops(edit last_stops, homes.size, person, fixed)
    homes.push(day.home(state, person, input, yesterday))
    hints.push(day.hints(state, input, stored))
    people.push(input)
  }

  rounds = state.helpers.all().map(row => {
    helper = row.value()
    absent = day.absences_of(row.key()).map(it => Span { start: it.from, end: it.until })
    Round(helper.skills, day.off_shift(helper) + absent, last_stops[day.number(row.key())])
  })

  early_stops = day.early_stops(state, people)
  DayInput {
    rota: Rota(homes, rounds),
    hints: Hints { homes: hints, early_stops },
    people,
    helper_ids,
    day,
  }
}

// Reads one person's day again, after a change to their bookings on it or on other days. That
// leaves all their visits unbooked in the rota.
pub fn DayInput.read_again(edit self, state: State, home: Size) {
  input = @people[home]
  @rota.replace_home(home, @read_home(state, home))
  @hints.homes[home] = @day.hints(state, input, state.day_of(input.id, @date()))
}

// A change to a later day doesn't reach this one's hints until this is called.
pub fn DayInput.read_hints(edit self, state: State) {
  @hints = Hints {
    homes: @people.map(input => @day.hints(state, input, state.day_of(input.id, @date()))),
    early_stops: @day.early_stops(state, @people),
  }
}

// The home as it would be, with nothing booked, if the day were read again.
pub fn DayInput.read_home(self, state: State, home: Size) -> Home {
  input = @people[home]
  @day.home(state, state.person(input.id), input, state.day_of(input.id, day_before(@date())))
}

pub fn DayInput.need(self, id: VisitId) -> read Need { @people[id.home].needs[id.visit] }

pub fn DayInput.booking(self, staffing: Staffing) -> Booking { @day.booking(staffing) }

// The starts that each of the home's visits could have, if tomorrow's needed no room.
pub fn DayInput.allowed_starts(self, state: State, home: Size) -> List<Window> {
  input = @people[home]
  (person, stored) = (state.person(input.id), state.day_of(input.id, @date()))
  yesterday = state.day_of(input.id, day_before(@date()))
  input.needs.map(
    need => @day.pinned(need, input, @day.window(person, need, input, yesterday), stored)
  )
}

// The starts that the planner would be offered for each of them, if none had gone ahead without
// room.
pub fn DayInput.starts_with_room(self, state: State, home: Size) -> List<Window> {
  if @hints.homes[home].without_room.is_empty() {
    return @rota.homes[home].visits.map(it => it.window)
  }

  input = @people[home]
  var stored = state.day_of(input.id, @date())
  for edit visit in stored.visits { visit.leaves_no_room = false }
  (person, yesterday) = (state.person(input.id), state.day_of(input.id, day_before(@date())))
  next_day = state.day_of(input.id, day_after(@date()))
  input.needs.map(need => @day.visit(person, need, input, yesterday, stored, next_day).window)
}

// Returns the starts that the visit could have with the person's other bookings as they are, on
// this day and those on either side. It leaves out the gaps from yesterday's visit `after`, and to
// tomorrow's visit `before`. Those of tomorrow's that aren't booked count only if `leaves_room`.
pub fn DayInput.free_window(
  self,
  state: State,
  id: VisitId,
  leaves_room: Bool,
  after: Str? = none,
  before: Str? = none,
) -> Window {
  (input, need) = (@people[id.home], @need(id))
  var person = state.person(input.id), yesterday = state.day_of(input.id, day_before(@date()))
  next_day = state.day_of(input.id, day_after(@date()))
  yesterday.visits.retain(visit => visit.name != after)
  ahead = @day.window(person, need, input, yesterday)

  // A visit that's booked tomorrow needs its gap kept, and any other needs room.
  var window = @day.pinned(need, input, ahead, state.day_of(input.id, @date())), open = List<Gap>()
  for gap in person.gaps {
    leads_on = gap.overnight and gap.from == need.name
    if leads_on and next_day.visit(gap.to)?.staffing() is some(it) {
      window = window.preceding(Window.at(it.start), need.minutes, gap.pause())
    } else if leaves_room and (not leads_on or gap.to != before) {
      open.push(gap)
    }
  }

  person.gaps = open
  rooms = @day.rooms_tomorrow(person, input.time_off)
  window =
    window.overlap(@day.before_tomorrow(person, need, ahead, input.time_off, rooms, next_day))
  @rota.homes[id.home].within_gaps(id.visit, window)
}

data Day {
  calendar: Calendar,
  date: Date,
  numbers: Map<Text, Size>,
  absences: Map<Text, List<Absence>>,
}

fn Day.number(self, helper_id: Str) -> Size {
  @numbers.get(helper_id) else panic("helpers are never removed")
}

fn Day.numbers_of(self, helper_ids: [Text]) -> List<Size> {
  Set.of(helper_ids.map(id => @number(id))).keys()
}

fn Day.absences_of(self, helper_id: Str) -> List<Absence> { @absences.get(helper_id) else [] }

// The visits that have begun, apart from any for which a helper turns out to have been absent. Such
// a visit wasn't made, and is planned again.
fn Day.under_way(self, person: Person, stored: PersonDay) -> List<DayVisit> {
  stored.visits.filter(visit => {
    visit.staffing() is some(it)
      and visit.has_begun(@calendar, person)
      and not it.helpers.any(helper => @absences_of(helper).any(absence => absence.prevents(visit)))
  })
}

fn Day.person_input(
  self,
  id: Str,
  person: Person,
  time_off: TimeOff,
  stored: PersonDay,
  after_midnight: [DayVisit],
) -> PersonInput {
  // The planner gets no visit that's called off, and none is cancelled without cause.
  claim every need in result.needs { not time_off.is_called_off(@date, need) }
  claim every it in result.cancelled {
    time_off.is_called_off(@date, it.0)
      or every start: Minutes { not time_off.is_clear(@calendar, @date, it.0, start) }
  }

  // Each visit that's due is planned, under way or cancelled.
  claim every need in person.visits {
    if need.is_due(@date) {
      result.needs.has(need)
        or result.under_way.any(it => it.name == need.name)
        or result.cancelled.any(it => it.0 == need)
    }
  }

  var earliest_arrival = @calendar.earliest_arrival(person.travel_minutes)

  // Nothing goes ahead of a visit that's under way, even if the journey has since been shortened.
  if not after_midnight.is_empty() {
    earliest_arrival = max(earliest_arrival, @calendar.midnight(day_after(@date)))
  }

  under_way = @under_way(person, stored)
  var needs = List<Need>(), cancelled = List<(Need, Cancellation)>()
  for need in person.visits {
    if not need.is_due(@date) or under_way.any(it => it.name == need.name) { continue }
    match time_off.cancellation(@calendar, @date, need) {
      some(reason) => cancelled.push((need, reason))
      none => needs.push(need)
    }
  }

  tomorrow = @rooms_tomorrow(person, time_off)
  PersonInput { id, needs, under_way, cancelled, earliest_arrival, time_off, tomorrow }
}

// Only someone who has an overnight gap needs any.
fn Day.rooms_tomorrow(self, person: Person, time_off: TimeOff) -> List<Window> {
  if not person.gaps.any(gap => gap.overnight) { return [] }
  time_off.rooms_on(@calendar, person, day_after(@date))
}

fn Day.note_last_stops(
  self,
  edit last_stops: List<TimedStop?>,
  home: Size,
  person: Person,
  visits: [DayVisit],
) {
  for visit in visits {
    staffing = visit.staffing() else continue
    stop = Stop { home, visit: none, length: visit.minutes, travel: visit.travel(person) }
    for helper in @numbers_of(staffing.helpers) {
      if last_stops[helper] is some(last) and last.start > staffing.start { continue }
      last_stops[helper] = TimedStop { stop, start: staffing.start }
    }
  }
}

fn Day.home(self, state: State, person: Person, input: PersonInput, yesterday: PersonDay) -> Home {
  claim result.travel == person.travel_minutes and has_links(result.links, person, input.needs)
  claim result.visits.size == input.needs.size and every at, need in input.needs {
    @is_visit_for(result.visits[at], person, need, input, yesterday)
  }

  (stored, next_day) = (state.day_of(input.id, @date), state.day_of(input.id, day_after(@date)))
  visits = input.needs.map(need => @visit(person, need, input, yesterday, stored, next_day))
  links = links_between(input.needs, person)
  came_today = PersonDay { visits: input.under_way }.helpers()
  familiar = person.familiar + state.helpers_before(input.id, @date) + came_today
  met = state.helpers_between(input.id, @date.monday(), day_before(@date)) + came_today
  Home(
    visits,
    links,
    person.travel_minutes,
    @numbers_of(familiar),
    @numbers_of(met),
    person.max_helpers,
  )
}

// Whether the planner's visit is the one that's needed, and has only starts that are allowed.
spec fn Day.is_visit_for(
  self,
  visit: Visit,
  person: Person,
  need: Need,
  input: PersonInput,
  yesterday: PersonDay,
) -> Bool {
  visit.care == need.care
    and visit.length == need.minutes
    and visit.team_size == need.helpers
    and every start: Minutes {
      if visit.window.has(start) { @allows(person, need, input, yesterday, start) }
    }
}

fn Day.visit(
  self,
  person: Person,
  need: Need,
  input: PersonInput,
  yesterday: PersonDay,
  stored: PersonDay,
  next_day: PersonDay,
) -> Visit {
  claim @is_visit_for(result, person, need, input, yesterday)

  ahead = @window(person, need, input, yesterday)
  var window = @before_tomorrow(person, need, ahead, input.time_off, input.tomorrow, next_day)
  if stored.visit(need.name) is some(it) {
    window = stretched(window, it.extra_start, ahead)
    if it.leaves_no_room { window = stretched(window, it.staffing()?.start, ahead) }
  }

  window = @pinned(need, input, window, stored)
  Visit { care: need.care, length: need.minutes, window, team_size: need.helpers }
}

// Widens `window` to take in `start`, if that's `allowed`.
fn stretched(window: Window, start: Minutes?, allowed: Window) -> Window {
  claim every other: Minutes {
    if result.has(other) { window.has(other) or allowed.has(other) }
  }

  it = start else return window
  if not allowed.has(it) { return window }

  var wide = allowed.within(min(window.earliest, it), max(window.latest, it))
  for hole in window.holes {
    wide.bar(Span { ..hole, end: min(hole.end, it) })
    wide.bar(Span { ..hole, start: max(hole.start, it + 1) })
  }

  wide
}

// Whether each gap between two of these visits has a link that says the same.
spec fn has_links(links: [Link], person: Person, needs: [Need]) -> Bool {
  every gap in person.gaps {
    if not gap.overnight
        and needs.any(it => it.name == gap.from)
        and needs.any(it => it.name == gap.to) {
      any link in links {
        needs.get(link.from)?.name == gap.from
          and needs.get(link.to)?.name == gap.to
          and link.pause.min == gap.min_minutes
          and link.pause.max == gap.max_minutes
      }
    }
  }
}

fn links_between(needs: [Need], person: Person) -> List<Link> {
  claim has_links(result, person, needs)

  person.gaps.filter_map(gap => {
    if gap.overnight { return none }
    from = try needs.find_where(need => need.name == gap.from)
    to = try needs.find_where(need => need.name == gap.to)
    Link { from, to, length: needs[from].minutes, pause: gap.pause() }
  })
}

// A visit that's pinned has just that start, or none if it isn't in `window`.
fn Day.pinned(self, need: Need, input: PersonInput, window: Window, stored: PersonDay) -> Window {
  if stored.visit(need.name)?.pinned_start is none { return window }

  start = stored.pinned_start(need.name, input.time_off.clear_starts(@calendar, @date, need))
  window.overlap(Window.at(start else return window))
}

spec fn is_kept(gap: Gap, end: Int, next_start: Int) -> Bool {
  next_start - end >= gap.min_minutes
    and (gap.max_minutes is not some(most) or next_start - end <= most)
}

// Whether a visit from `start` comes after one that's under way, and keeps its gaps to it.
spec fn can_follow(person: Person, need: Need, start: Minutes, other: DayVisit) -> Bool {
  other.cover is :booked(it) and start >= it.start + other.minutes and every gap in person.gaps {
    if gap.overnight {
      true
    } else if gap.from == other.name and gap.to == need.name {
      is_kept(gap, it.start + other.minutes, start)
    } else if gap.from == need.name and gap.to == other.name {
      is_kept(gap, start + need.minutes, it.start)
    } else {
      true
    }
  }
}

spec fn keeps_overnight_gaps(
  person: Person,
  need: Need,
  start: Minutes,
  yesterday: PersonDay,
) -> Bool {
  every gap in person.gaps {
    if gap.overnight
        and gap.to == need.name
        and yesterday.visit(gap.from) is some(last)
        and last.cover is :booked(it) {
      is_kept(gap, it.start + last.minutes, start)
    }
  }
}

// Whether the start is in the visit's window, clear of the stays and still ahead, and keeps the
// gaps to the visits that can't change.
spec fn Day.allows(
  self,
  person: Person,
  need: Need,
  input: PersonInput,
  yesterday: PersonDay,
  start: Minutes,
) -> Bool {
  input.time_off.is_clear(@calendar, @date, need, start)
    and start >= input.earliest_arrival
    and (every other in input.under_way { can_follow(person, need, start, other) })
    and keeps_overnight_gaps(person, need, start, yesterday)
}

fn Day.window(
  self,
  person: Person,
  need: Need,
  input: PersonInput,
  yesterday: PersonDay,
) -> Window {
  claim every start: Minutes {
    result.has(start) == @allows(person, need, input, yesterday, start)
  }

  var window = input.time_off.clear_starts(@calendar, @date, need)
  window = window.within(input.earliest_arrival, window.latest)
  spec ahead = window
  for at, other in input.under_way {
    invariant every start: Minutes {
      window.has(start)
        == (ahead.has(start)
          and every it in input.under_way[..at] { can_follow(person, need, start, it) })
    }

    window = after_under_way(window, person, need, other)
  }

  after_yesterday(window, person, need, yesterday)
}

fn after_under_way(window: Window, person: Person, need: Need, other: DayVisit) -> Window {
  claim every start: Minutes {
    result.has(start) == (window.has(start) and can_follow(person, need, start, other))
  }

  start = other.staffing()?.start else panic("a visit that's under way is booked")
  var narrow = window.within(start + other.minutes, window.latest)
  for gap in person.gaps {
    if gap.overnight { continue }
    if gap.from == other.name and gap.to == need.name {
      narrow = narrow.following(Window.at(start), other.minutes, gap.pause())
    } else if gap.from == need.name and gap.to == other.name {
      narrow = narrow.preceding(Window.at(start), need.minutes, gap.pause())
    }
  }

  narrow
}

fn after_yesterday(window: Window, person: Person, need: Need, yesterday: PersonDay) -> Window {
  claim every start: Minutes {
    result.has(start)
      == (window.has(start) and keeps_overnight_gaps(person, need, start, yesterday))
  }

  var narrow = window
  for gap in person.gaps {
    if gap.overnight
        and gap.to == need.name
        and yesterday.visit(gap.from) is some(last)
        and last.staffing() is some(it) {
      narrow = narrow.following(Window.at(it.start), last.minutes, gap.pause())
    }
  }

  narrow
}

// Returns the part of `window` that lets tomorrow's visits keep their overnight gaps. If no part
// does, today's visit goes ahead, and there's a night in which to help with tomorrow's.
fn Day.before_tomorrow(
  self,
  person: Person,
  need: Need,
  window: Window,
  time_off: TimeOff,
  rooms: [Window],
  next_day: PersonDay,
) -> Window {
  claim result == window or not result.is_empty()
  claim every start: Minutes {
    if result.has(start) { window.has(start) }
  }

  tomorrow = day_after(@date)
  var narrow = window
  for gap in person.gaps {
    if not gap.overnight or gap.from != need.name { continue }
    next = person.visits.find_where(it => it.name == gap.to and it.is_due(tomorrow)) else continue
    if rooms[next].is_empty() { continue }  // It's cancelled.

    var room = copy rooms[next]
    if next_day.visit(gap.to)?.pinned_start is some(start)
        and (room.has(start) or time_off.upholds_pin(@calendar, person, tomorrow, next, start)) {
      room = Window.at(start)
    }

    narrow = narrow.preceding(room, need.minutes, gap.pause())
  }

  if narrow.is_empty() { window } else { narrow }
}

fn Day.hints(self, state: State, input: PersonInput, stored: PersonDay) -> HomeHints {
  was = input.needs.map(
    need => stored.visit(need.name)?.staffing().map(staffing => @booking(staffing))
  )
  sunday = @date.monday().plus_days(6) else panic("a booked day is near today")
  var usual = Map<Size, Minutes>()
  for at, need in input.needs { usual[at] = @calendar.at(@date, need.usual else continue) }

  HomeHints {
    was,
    usual,
    steady: if usual.is_empty() { [] } else { @steady_starts(state, input) },
    regulars: @numbers_of(state.helpers_between(input.id, day_after(@date), sunday)),
    without_room: stored.visits.filter_map(visit => {
      if visit.leaves_no_room {
        input.needs.find_where(need => need.name == visit.name)
      } else {
        none
      }
    }),
  }
}

fn Day.steady_starts(self, state: State, input: PersonInput) -> List<Window> {
  (person, next_day) = (state.person(input.id), state.day_of(input.id, day_after(@date)))
  input.needs.map(need => {
    // They needn't be in the visit's window, since one that can't reach them still gets near.
    var window = Window {
      earliest: @calendar.midnight(day_before(@date)),
      latest: @calendar.midnight(day_after(day_after(@date))),
    }

    for gap in person.gaps {
      if gap.overnight
          and gap.from == need.name
          and next_day.visit(gap.to)?.staffing() is some(it) {
        window = window.preceding(Window.at(it.start), need.minutes, gap.pause())
      }
    }

    window
  })
}

fn Day.early_stops(self, state: State, people: [PersonInput]) -> Map<Size, List<TimedStop>> {
  var found = Map<Size, List<TimedStop>>()
  if people.all(it => it.needs.all(need => need.usual is none)) { return found }

  midnight = @calendar.midnight(day_after(@date))
  for home, input in people {
    travel = state.person(input.id).travel_minutes
    for visit in state.day_of(input.id, day_after(@date)).visits {
      staffing = visit.staffing() else continue
      if staffing.start - travel >= midnight { continue }
      stop = Stop { home, visit: none, length: visit.minutes, travel }
      for helper in @numbers_of(staffing.helpers) {
        found.get_or_insert(helper, []).push(TimedStop { stop, start: staffing.start })
      }
    }
  }

  found
}

fn Day.booking(self, staffing: Staffing) -> Booking {
  helpers = @numbers_of(staffing.helpers)
  Booking { start: staffing.start, team: Team { lead: helpers[0], partner: helpers.get(1) } }
}

spec fn Day.is_on_shift(self, helper: Helper, minute: Minutes) -> Bool {
  any shift in helper.shifts {
    shift.days.has(weekday_of(@date))
      and @calendar.at(@date, shift.from) <= minute < @calendar.at(@date, shift.until)
  }
}

// Returns the time around the helper's shifts, which reaches well into the days on either side.
fn Day.off_shift(self, helper: Helper) -> List<Span> {
  claim every minute in @calendar.midnight(day_before(@date))..@calendar.midnight(
    day_after(day_after(@date))
  ) {
    @is_on_shift(helper, minute) or any span in result { span.start <= minute < span.end }
  }

  shifts = helper.shifts.filter(shift => shift.days.has(weekday_of(@date)))
  var spans = List<Span>(), off_since = @calendar.midnight(day_before(@date))
  for shift in shifts.sorted_by(it => it.from.minutes) {
    from = @calendar.at(@date, shift.from)
    if off_since < from { spans.push(Span { start: off_since, end: from }) }
    off_since = max(off_since, @calendar.at(@date, shift.until))
  }

  spans.push(Span { start: off_since, end: @calendar.midnight(day_after(day_after(@date))) })
  spans
}
