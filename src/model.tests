// Makes random changes to a small agency over a weekend and the days after it, and after each one
// checks the stored visits against the rules in NOTES.md, by trying every team at every time. The
// checks call none of the planner's code. All times are whole quarters of an hour, in UTC.
import codec
import random { Rng }
import settings
import sha256 { Sha256 }
import time { Date }
import tzdata
import zone { Zone }
import server/saved_state
import ./calendar { Calendar, ClockTime, Weekday }
import ./call_offs
import ./care { Care, Gap, Helper, Need, Person, Shift }
import ./moves { move_visit, release_visit }
import ./replanning { plan_days, replan }
import ./schedule { Absence, Cancellation, DayVisit, Staffing, Stay }
import ./state { State, coordinator_role }

with settings.Given = settings.give(Zone.new_utc())

const saturday = Date { year: 2027, month: 3, day: 6 }
const helper_ids: List<Text> = ["ann", "bo", "cy", "di"]
const person_ids: List<Text> = ["edith", "frank", "gus"]
const visit_names: List<Text> = ["a", "b", "c"]

fn quarters(edit rng: Rng, low: Int, high: Int) -> Int { 15 * rng.between(low, high) }

fn one_of<T: Copy>(edit rng: Rng, items: [T]) -> T {
  rng.choice(items) else panic("there are some")
}

fn any_helper(edit rng: Rng) -> Helper {
  from = quarters(edit rng, 0, 12)
  until = if rng.chance(0.5) { 1440 } else { from + quarters(edit rng, 4, 20) }
  shift = Shift {
    days: rng.sample(Weekday.all, 6),
    from: ClockTime { minutes: from },
    until: ClockTime { minutes: until },
  }

  Helper { name: "helper", skills: rng.sample(Care.all, rng.between(2, 3)), shifts: [shift] }
}

// With `nights`, visits have wider windows, and each person has an overnight gap. So they
// have with `time_off`, which adds stays and call-offs, and with `usual_times`, which has those
// too.
type Mix = ordinary | nights | time_off | usual_times

fn Mix.has_time_off(self) -> Bool { self is :time_off | :usual_times }

fn with_any_usual_times(edit rng: Rng, take person: Person) -> Person {
  for edit need in person.visits {
    minutes = quarters(edit rng, need.earliest.minutes / 15, need.latest.minutes / 15)
    need.usual = if rng.chance(0.6) { ClockTime { minutes } } else { none }
  }

  person
}

// Visits crowd into the first hours of the day, apart from some that end at midnight.
fn any_plan(edit rng: Rng, person: Person, mix: Mix) -> Person {
  (least_slack, fewest_gaps) = if mix is not :ordinary { (3, 1) } else { (0, 0) }
  loop {
    var planned = Person { ..person, visits: [], gaps: [] }
    for i, name in visit_names {
      earliest = if i == 2 and rng.chance(0.3) { 1305 } else { 90 * i + quarters(edit rng, 0, 6) }
      planned.visits.push(Need {
        name,
        care: one_of(edit rng, Care.all),
        minutes: quarters(edit rng, 1, 3),
        earliest: ClockTime { minutes: earliest },
        latest: ClockTime { minutes: earliest + quarters(edit rng, least_slack, 6) },
        helpers: if rng.chance(0.3) { 2 } else { 1 },
        days: rng.sample(Weekday.all, rng.between(6, 7)),
      })
    }

    for _ in 0..fewest_gaps + rng.below(4) {
      (from, to) = (one_of(edit rng, planned.visits), one_of(edit rng, planned.visits))
      overnight = to.name <= from.name
      usual = to.earliest.minutes - from.earliest.minutes + if overnight { 1440 } else { 0 }
      min_minutes = max(0, usual + quarters(edit rng, -4, 1))
      max_minutes: Int? = if rng.chance(0.8) {
        min_minutes + quarters(edit rng, 0, 3)
      } else {
        none
      }

      planned.gaps.push(Gap { from: from.name, to: to.name, min_minutes, max_minutes, overnight })
    }

    if mix is not :ordinary and not planned.gaps.any(gap => gap.overnight) { continue }

    // This includes plans that work for only a few days, which older releases accepted and stored.
    if Weekday.all.any(day => planned.room_on(day) is none) { continue }
    return if mix is :usual_times { with_any_usual_times(edit rng, planned) } else { planned }
  }
}

// Some homes are so far that a helper sets out on the day before.
fn any_travel(edit rng: Rng) -> Int {
  quarters(edit rng, 0, if rng.chance(0.2) { 10 } else { 2 })
}

fn any_person(edit rng: Rng, id: Str, mix: Mix) -> Person {
  person = Person {
    name: id,
    travel_minutes: any_travel(edit rng),
    max_helpers: rng.between(1, 4),
    familiar: rng.sample(helper_ids, rng.below(3)),
    visits: [],
  }

  any_plan(edit rng, person, mix)
}

fn calendar_at(now: Int) -> Calendar { Calendar(Zone.new_utc(), Moment.from_ms(now * 60_000)) }

fn midnight(date: Date) -> Int { date.day_number() * 1440 }

// One visit with the time and the helpers that it has, or might have.
data Slot { person: Text, date: Date, visit: DayVisit, start: Int, helpers: List<Text> }

fn Slot.end(self) -> Int { @start + @visit.minutes }

fn Slot.key(self) -> (Text, Date, Text) { (copy @person, @date, copy @visit.name) }

fn Slot.is_same_visit(self, other: Slot) -> Bool {
  @person == other.person and @date == other.date and @visit.name == other.visit.name
}

// `begun` are the slots whose helpers have set out. Only the passing of time adds to them.
data Model { state: State, now: Int, slots: List<Slot>, begun: List<Slot> }

fn Model.new(state: State, now: Int, begun: [Slot] = []) -> Model {
  var slots = List<Slot>()
  for ((person, date), day) in state.visits.all().to_list() {
    for visit in day.visits {
      if visit.cover is :booked(it) {
        slots.push(Slot { person, date, visit, start: it.start, helpers: it.helpers })
      }
    }
  }

  Model { state: copy state, now, begun: begun.filter(it => slots.has(it)), slots }
}

fn Model.wait_until(edit self, now: Int) {
  @now = now
  @begun = @slots.filter(slot => @is_under_way(slot) or @is_too_soon(slot))
}

fn Model.person(self, id: Str) -> Person { @state.people.get(id) else panic("they're all entered") }

fn Model.is_under_way(self, slot: Slot) -> Bool { @begun.has(slot) }

fn Model.is_too_soon(self, slot: Slot) -> Bool {
  slot.start < @now + @person(slot.person).travel_minutes
}

fn Model.has_absentee(self, slot: Slot) -> Bool {
  @state.absences.all()
    .values()
    .any(it => slot.helpers.has(it.helper) and it.from < slot.end() and slot.start < it.until)
}

fn Model.is_at_home(self, person: Str, start: Int, minutes: Int) -> Bool {
  @state.stays.all().under(person).values().all(stay => {
    start + minutes <= stay.from or (stay.until is some(until) and until <= start)
  })
}

fn Model.starts_at_home(self, person: Str, date: Date, need: Need) -> List<Int> {
  starts_of(need, date).filter(start => @is_at_home(person, start, need.minutes))
}

fn Model.cancellation(self, person: Str, date: Date, need: Need) -> Cancellation? {
  if @state.call_offs.has((person, date, need.name)) { return :called_off }
  if @starts_at_home(person, date, need).is_empty() { :away } else { none }
}

fn Model.can_work(self, id: Str, slot: Slot) -> Bool {
  helper = @state.helpers.get(id) else panic("they're all entered")
  helper.skills.has(slot.visit.care) and helper.shifts.any(shift => {
    shift.days.has(Weekday.all[slot.date.weekday() - 1])
      and midnight(slot.date) + shift.from.minutes <= slot.start
      and slot.end() <= midnight(slot.date) + shift.until.minutes
  })
}

fn Model.may_follow(self, first: Slot, next: Slot) -> Bool {
  between = next.start - first.end()
  if first.person != next.person {
    shares_helper = first.helpers.any(id => next.helpers.has(id))
    return not shares_helper
      or first.start > next.start
      or between >= @person(next.person).travel_minutes
  }

  (first.start > next.start or between >= 0) and @person(first.person).gaps.all(gap => {
    applies = gap.from == first.visit.name
      and gap.to == next.visit.name
      and time.days_between(first.date, next.date) == if gap.overnight { 1 } else { 0 }
    not applies or is_kept(gap, first.end(), next.start)
  })
}

// Whether there's an overnight gap between the two.
fn Model.follows(self, morning: Slot, evening: Slot) -> Bool {
  morning.person == evening.person
    and morning.date == next_day(evening.date)
    and @person(morning.person).gaps
      .any(gap => gap.overnight and gap.from == evening.visit.name and gap.to == morning.visit.name)
}

// Whether the slot keeps rules 1, 2, 4, 5 and 16, given the other visits up to the end of its day.
fn Model.fits(self, slot: Slot, need: Need) -> Bool {
  if not (need.earliest.minutes <= slot.start - midnight(slot.date) <= need.latest.minutes
      and Set.of(slot.helpers).size == need.helpers
      and slot.helpers.all(id => @can_work(id, slot))
      and @is_at_home(slot.person, slot.start, need.minutes)
      and not @has_absentee(slot)) {
    return false
  }

  // Nothing can go ahead of a visit that's under way, for its person or for its helpers.
  if @begun.any(it => {
    it.start > slot.start
      and (it.person == slot.person or it.helpers.any(id => slot.helpers.has(id)))
  }) {
    return false
  }

  var faces = Set.of(slot.helpers), met = Set<Text>()
  for other in @slots {
    if other.date > slot.date or other.is_same_visit(slot) { continue }
    if not @may_follow(other, slot) or not @may_follow(slot, other) { return false }
    if other.person == slot.person and other.date.monday() == slot.date.monday() {
      faces.extend(other.helpers)
      if other.date < slot.date or @is_under_way(other) { met.extend(other.helpers) }
    }
  }

  faces.size <= @person(slot.person).max_helpers or met.has_all(faces)
}

fn Model.is_familiar(self, helper: Text, slot: Slot) -> Bool {
  @person(slot.person).familiar.has(helper) or @slots.any(other => {
    other.person == slot.person
      and other.helpers.has(helper)
      and (other.date < slot.date or @is_under_way(other))
  })
}

fn Model.strangers(self, slot: Slot) -> Int { slot.helpers.count(id => not @is_familiar(id, slot)) }

fn teams(size: Int) -> List<List<Text>> {
  var found = List<List<Text>>()
  for i, lead in helper_ids {
    if size == 1 {
      found.push([lead])
    } else {
      for partner in helper_ids[i + 1..] { found.push([lead, partner]) }
    }
  }

  found
}

fn starts_of(need: Need, date: Date) -> List<Int> {
  first = midnight(date) + need.earliest.minutes
  List.filled_by((need.latest.minutes - need.earliest.minutes) / 15 + 1, i => first + 15 * i)
}

fn next_day(date: Date) -> Date { date.plus_days(1) else panic("that's a date") }

fn is_due(need: Need, date: Date) -> Bool { need.days.has(Weekday.all[date.weekday() - 1]) }

fn is_kept(gap: Gap, end: Int, next_start: Int) -> Bool {
  gap.min_minutes <= next_start - end <= (gap.max_minutes else next_start - end)
}

// The starts that each visit has in some timetable for these days, whoever might come. It leaves
// out those that are cancelled.
fn Model.timetable_starts(self, person: Str, dates: [Date]) -> Map<(Date, Text), List<Int>> {
  Person { visits, gaps, .. } = @person(person)
  var starts = Map<(Date, Text), List<Int>>()
  for date in dates {
    for need in visits {
      if is_due(need, date) and @cancellation(person, date, need) is none {
        starts[(date, need.name)] = @starts_at_home(person, date, need)
      }
    }
  }

  loop {
    before = copy starts
    for gap in gaps {
      length = @need(person, gap.from).minutes
      for date in dates {
        from = (date, copy gap.from)
        to = (if gap.overnight { next_day(date) } else { date }, copy gap.to)
        if not starts.has(from) or not starts.has(to) { continue }
        starts[from] = starts[from].filter(a => starts[to].any(b => is_kept(gap, a + length, b)))
        starts[to] = starts[to].filter(b => starts[from].any(a => is_kept(gap, a + length, b)))
      }
    }

    if starts == before { return starts }
  }
}

// The starts that each visit of this day needs room for.
fn Model.rooms(self, person: Str, date: Date) -> Map<(Date, Text), List<Int>> {
  var starts = @timetable_starts(person, [date, next_day(date)])
  if starts.any((_, it) => it.is_empty()) { starts = @timetable_starts(person, [date]) }
  if starts.any((_, it) => it.is_empty()) {
    for key in starts.keys() {
      starts[key] = @starts_at_home(person, date, @need(person, key.1))
    }
  }

  starts
}

// Whether the plan's gaps would allow this start, if the person had no stays.
fn Model.could_pin(self, person: Str, date: Date, name: Str, start: Int) -> Bool {
  var at_home = Model { state: copy @state, now: @now, slots: [], begun: [] }
  _ = at_home.state.stays.remove_range(:under(person))
  at_home.rooms(person, date)[(date, name)].has(start)
}

// The starts that leave tomorrow's visits time within their overnight gaps, or all if none that's
// still possible does.
fn Model.starts_before_tomorrow(self, wanted: Slot, need: Need) -> List<Int> {
  starts = @starts_at_home(wanted.person, wanted.date, need)
  gaps = @person(wanted.person).gaps.filter(gap => gap.overnight and gap.from == need.name)
  if gaps.is_empty() { return starts }

  fixed =
    @slots.filter(it => it.person == wanted.person and (it.date < wanted.date or @is_under_way(it)))
  tomorrow = next_day(wanted.date)
  timetable = @rooms(wanted.person, tomorrow)
  with_room = starts.filter(start => {
    slot = Slot { ..wanted, start }
    is_possible = not @is_too_soon(slot)
      and fixed.all(it => it.end() <= start and @may_follow(it, slot) and @may_follow(slot, it))
    is_possible and gaps.all(gap => {
      mornings = timetable.get((tomorrow, copy gap.to)) else return true
      pin = @state.day_of(wanted.person, tomorrow).visit(gap.to)?.pinned_start
      if pin is some(it) and (mornings.has(it) or @could_pin(wanted.person, tomorrow, gap.to, it)) {
        return is_kept(gap, slot.end(), it)
      }

      mornings.any(it => is_kept(gap, slot.end(), it))
    })
  })

  if with_room.is_empty() { starts } else { with_room }
}

fn Model.leaves_room(self, slot: Slot) -> Bool {
  @starts_before_tomorrow(slot, @need(slot.person, slot.visit.name)).has(slot.start)
}

fn Model.check_visit(self, person: Str, date: Date, need: Need) {
  visits = @state.day_of(person, date).visits.filter(visit => visit.name == need.name)
  expect visits.size == 1  // rule 6

  wanted = Slot { person, date, visit: visits[0], start: 0, helpers: [] }
  booked = @slots.first_where(slot => slot.is_same_visit(wanted))
  if booked is some(slot) {
    if @is_under_way(slot) { return }
    expect slot.visit.minutes == need.minutes and slot.visit.care == need.care
    expect @fits(slot, need) and slot.start == (slot.visit.pinned_start else slot.start)
  }

  // Rules 16 and 17.
  if visits[0].pinned_start is some(pin) { expect @is_at_home(person, pin, need.minutes) }
  if @cancellation(person, date, need) is some(reason) {
    expect visits[0].cover == :cancelled(reason) and visits[0].pinned_start is none
    return
  }

  expect visits[0].cover is not :cancelled(_)

  // A visit that moved under rule 8, or went ahead under rule 13, may have left the next day less
  // room.
  starts = @starts_before_tomorrow(wanted, need)
  if booked is some(slot) and slot.visit.extra_start is none {
    expect starts.has(slot.start) != slot.visit.leaves_no_room
  }

  // Rule 3.
  for start in starts_of(need, date) {
    if start != (wanted.visit.pinned_start else start) { continue }
    if not starts.has(start) and start != booked?.start { continue }
    for helpers in teams(need.helpers) {
      opening = Slot { ..wanted, start, helpers }
      if @is_too_soon(opening) or not @fits(opening, need) { continue }
      expect booked is some(slot) and @strangers(slot) <= @strangers(opening)
    }
  }
}

// Every start and team that the visit could be given, whether or not they fit.
fn choices(wanted: Slot) -> List<Slot> {
  var found = List<Slot>()
  for start in wanted.visit.window.earliest..=wanted.visit.window.latest by 15 {
    if start != (wanted.visit.pinned_start else start) { continue }
    for helpers in teams(wanted.visit.team_size) { found.push(Slot { ..wanted, start, helpers }) }
  }

  found
}

// Every visit of the days that aren't over. One that's uncovered has no helpers.
fn Model.visits(self) -> List<Slot> {
  var found = @slots.filter(slot => not @is_under_way(slot))
  for ((person, date), day) in @state.visits.all().to_list() {
    for visit in day.visits {
      if visit.cover is :uncovered(_) and @now < midnight(date) + 1440 {
        found.push(Slot { person, date, visit, start: 0, helpers: [] })
      }
    }
  }

  found
}

fn Model.need(self, person: Str, name: Str) -> Need {
  @person(person).visits.first_where(it => it.name == name) else panic("every plan has them all")
}

fn Model.is_opening(self, slot: Slot) -> Bool {
  not @is_too_soon(slot) and @fits(slot, @need(slot.person, slot.visit.name))
}

fn Model.with_slot(self, slot: Slot) -> Model {
  Model {
    state: copy @state,
    now: @now,
    slots: @slots.filter(it => not it.is_same_visit(slot)) + [slot],
    begun: copy @begun,
  }
}

// Whether these visits could all have the helpers that they name, in this order and after `last`.
fn Model.can_book_in_order(self, wanted: [Slot], last: Int = 0) -> Bool {
  next = wanted.first() else return true
  with_room = @starts_before_tomorrow(next, @need(next.person, next.visit.name))
  choices(next).any(slot => {
    slot.helpers == next.helpers
      and slot.start > last
      and (with_room.has(slot.start) or slot.start == next.start)
      and @is_opening(slot)
      and @with_slot(slot).can_book_in_order(wanted[1..], slot.start)
  })
}

// Whether one familiar helper could take a stranger's place in all of their visits, on this visit's
// day and to its person.
fn Model.has_needless_stand_in(self, slot: Slot) -> Bool {
  slot.helpers.any(stranger => {
    if @is_familiar(stranger, slot) { return false }
    theirs = @slots
      .filter(it => it.person == slot.person and it.date == slot.date and it.helpers.has(stranger))
      .sorted_by(it => it.start)
    var without = copy self
    without.slots.retain(it => not theirs.has(it))
    helper_ids.any(
      known => @is_familiar(known, slot) and without.can_book_in_order(theirs.map(it => {
        Slot { ..it, helpers: (it.helpers.filter(id => id != stranger) + [known]).sorted() }
      }))
    )
  })
}

// Whether `opening` would cover the visit, or take a stranger off it.
fn Model.would_improve(self, opening: Slot) -> Bool {
  booked = @slots.first_where(slot => slot.is_same_visit(opening))
  (booked is not some(slot) or @strangers(opening) < @strangers(slot)) and @is_opening(opening)
}

// Whether every booking of this model fits, and none would have to change because of how it
// differs from `before`.
fn Model.disturbs_nothing(self, before: Model) -> Bool {
  visits = @visits()
  visits.all(slot => slot.helpers.is_empty() or @is_opening(slot)) and visits.all(slot => {
    is_new = not before.slots.any(it => it.is_same_visit(slot))
      and @slots.any(it => it.is_same_visit(slot))
    choices(slot).all(it => not @would_improve(it) or (not is_new and before.would_improve(it)))
  })
}

// Whether the visits of later days could all stay where they are, with their gaps and their travel.
fn Model.pushes_no_visit(self, slot: Slot) -> Bool {
  @slots.all(later => later.date <= slot.date or @may_follow(slot, later))
}

// Whether every visit keeps its cover if these are booked, and the planner then settles all of
// the days. This shares the planner with the program, but not the search for a move.
fn Model.costs_no_cover(self, slots: [Slot]) -> Bool {
  var state = copy @state
  for slot in slots {
    has_room = @leaves_room(slot)
    _ = state.visits.update(
      (slot.person, slot.date),
      day => for edit visit in day.visits {
        if visit.name != slot.visit.name { continue }
        visit.cover = :booked(Staffing { start: slot.start, helpers: slot.helpers })
        visit.leaves_no_room = not has_room
      },
    )
  }

  wanted = covered_visits(state)
  plan_days(edit state, calendar_at(@now), slots[0].date, :confirm)
  covered_visits(state).has_all(wanted)
}

// Rule 13: whatever room it leaves, an opening is passed over only for a booked visit's sake. So is
// one with fewer strangers for a visit that has gone ahead, or one with as many that leaves room.
fn Model.check_going_ahead(self, slot: Slot) {
  with_room = @starts_before_tomorrow(slot, @need(slot.person, slot.visit.name))
  for opening in choices(slot) {
    is_better = slot.helpers.is_empty()
      or @strangers(opening) < @strangers(slot)
      or (@strangers(opening) == @strangers(slot) and with_room.has(opening.start))
    if not is_better or not @is_opening(opening) { continue }
    expect not @with_slot(opening).disturbs_nothing(self) and not @costs_no_cover([opening])
  }
}

// Rule 8: tries every other start for each visit that an uncovered one has to follow overnight.
fn Model.check_night(self, missed: Slot) {
  for gap in @person(missed.person).gaps {
    if not gap.overnight or gap.to != missed.visit.name { continue }
    evening = @slots.first_where(it => {
      it.person == missed.person
        and it.visit.name == gap.from
        and time.days_between(it.date, missed.date) == 1
    }) else continue

    if @is_under_way(evening) { continue }

    for moved in choices(evening) {
      if moved.helpers != evening.helpers or not @is_opening(moved) { continue }
      after_move = @with_slot(moved)
      for morning in choices(missed) {
        if moved == evening or not after_move.is_opening(morning) { continue }
        covered = after_move.with_slot(morning)

        // A start without room may let a familiar helper take the evening, which can cost a visit.
        changes_helper =
          not @leaves_room(moved) and choices(moved).any(it => covered.would_improve(it))
        is_needlessly_missed = covered.pushes_no_visit(moved)
          and covered.pushes_no_visit(morning)
          and ((not changes_helper and covered.disturbs_nothing(self))
            or @costs_no_cover([moved, morning]))
        expect not is_needlessly_missed
      }
    }
  }
}

// How far the slot is from its usual time, and whether it's after it.
fn Model.distance_from_usual(self, slot: Slot) -> (Int, Bool) {
  usual = @need(slot.person, slot.visit.name).usual else return (0, false)
  offset = slot.start - midnight(slot.date) - usual.minutes
  (offset.abs(), offset > 0)
}

// A visit that has just got its booking passes over an opening that's nearer to its usual time only
// for a familiar helper, for room, or for the sake of a booked visit.
fn Model.check_usual_time(self, slot: Slot) {
  for opening in choices(slot) {
    if @distance_from_usual(opening) >= @distance_from_usual(slot) { continue }
    if @strangers(opening) > @strangers(slot) or not @is_opening(opening) { continue }
    if @leaves_room(slot) and not @leaves_room(opening) { continue }
    expect not @with_slot(opening).disturbs_nothing(self)
  }
}

fn Model.check(self, before: Model) {
  // The past is neither rewritten nor invented.
  for slot in before.begun {
    if @state.people.has(slot.person) {
      is_missed = @has_absentee(slot) and @now < midnight(slot.date) + 1440
      expect @slots.has(slot) != is_missed
    }
  }

  for slot in @slots { expect @is_under_way(slot) or not @is_too_soon(slot) }

  expect @state.visits.all().keys().all(((person, _)) => @state.people.has(person))
  expect @state.stays.all().keys().all(((person, _)) => @state.people.has(person))
  for (person, date, name) in @state.call_offs.all().keys() {
    expect @state.people.has(person) and is_due(@need(person, name), date)
  }

  for date in @state.booked_days.all().keys() {
    if midnight(date) + 1440 <= @now { continue }
    for person in @state.people.all().keys() {
      for need in @person(person).visits {
        if is_due(need, date) { @check_visit(person, date, need) }
      }
    }
  }

  for slot in @visits() {
    if slot.helpers.is_empty() { @check_night(slot) }
    if slot.helpers.is_empty() or slot.visit.leaves_no_room { @check_going_ahead(slot) }
    expect not @has_needless_stand_in(slot)  // rule 12
  }
}

fn covered_visits(state: State) -> Set<(Text, Date, Text)> {
  Set.of(Model(state, 0).slots.map(it => it.key()))
}

// What each visit's helpers and relatives have to be told.
fn notices(state: State) -> Map<(Text, Date, Text), Text> {
  var found = Map<(Text, Date, Text), Text>()
  for ((person, date), day) in state.visits.all().to_list() {
    for visit in day.visits {
      found[(copy person, date, copy visit.name)] = if visit.cover is :booked(it) {
        "{visit.care} from {it.start} to {it.start + visit.minutes} by {it.helpers}"
      } else if visit.cover is :cancelled(_) {
        "cancelled"
      } else {
        "uncovered"
      }
    }
  }

  found
}

// The visits that the same repair would leave if nobody had a usual time.
fn without_usual_times(take state: State, calendar: Calendar, first: Date) -> State {
  for id in state.people.all().keys() {
    _ = state.people.update(id, person => for edit need in person.visits { need.usual = none })
  }

  _ = replan(edit state, calendar, first)
  state
}

// Repairs the days, and checks rule 9 against a repair that never goes back a day.
fn repair(edit state: State, calendar: Calendar, first: Date) {
  var forward_only = copy state
  has_usual_times =
    state.people.all().values().any(it => it.visits.any(need => need.usual is not none))
  plain: State? = if has_usual_times {
    without_usual_times(copy state, calendar, first)
  } else {
    none
  }

  plan_days(edit forward_only, calendar, first, :plan)
  (told, promised) = (notices(state), covered_visits(state))
  listed: List<(Text, Date, Text)> =
    replan(edit state, calendar, first).map(it => (copy it.person_id, it.date, copy it.visit.name))
  expect Set.of(listed)
    == Set.of(notices(state).filter((key, notice) => told.get(key) != notice).keys())

  planned = Model(forward_only, 0).slots
  (had, has) = (covered_visits(forward_only), covered_visits(state))
  var repaired = Model(state, calendar.now)
  repaired.begun =
    repaired.slots.filter(it => it.visit.has_begun(calendar, state.person(it.person)))

  // A visit that this repair would have booked gives way to one that it follows overnight.
  just_booked = planned.filter(it => not promised.has(it.key()))
  for lost in had.difference(has) {
    expect just_booked.any(
      morning => morning.key() == lost and repaired.slots.any(evening => {
        not had.has(evening.key()) and repaired.follows(morning, evening)
      })
    )
  }

  for missed in repaired.visits().filter(it => it.helpers.is_empty()) {
    var without = copy repaired
    without.slots.retain(it => not (just_booked.has(it) and repaired.follows(it, missed)))
    if without.slots.size == repaired.slots.size { continue }
    expect not choices(missed)
      .any(it => without.is_opening(it) and without.with_slot(it).disturbs_nothing(repaired))
  }

  for slot in repaired.slots {
    if not promised.has(slot.key()) { repaired.check_usual_time(slot) }
  }

  // Usual times change nothing unless a visit gets a booking.
  if plain is some(it) and promised.has_all(covered_visits(it)) {
    expect notices(state) == notices(it)
  }

  // The last step may also bring a person's new visits nearer to their usual times.
  off_usual = just_booked.filter(it => repaired.distance_from_usual(it).0 > 0)
  has_gone_ahead = planned.any(it => it.visit.leaves_no_room)
  expect not had.has_all(has)
    or has_gone_ahead
    or not off_usual.is_empty()
    or Model(state, 0).slots == planned

  // No visit has moved that could as well have stayed.
  retimed =
    just_booked.filter(it => off_usual.any(off => off.person == it.person and off.date == it.date))
  for was in planned {
    has_moved = repaired.slots.any(
      it => it.is_same_visit(was) and it.helpers == was.helpers and it.start != was.start
    )
    if not has_moved or retimed.has(was) { continue }

    // One that had gone ahead may have moved to leave room again. So may those after it, or after
    // one that was retimed.
    has_regained_room = planned.any(it => {
      may_free_it = it.person == was.person and it.date < was.date and not repaired.leaves_room(was)
      (it.visit.leaves_no_room and (it == was or may_free_it)) or (retimed.has(it) and may_free_it)
    })

    expect has_regained_room or not repaired.with_slot(was).disturbs_nothing(repaired)
  }

  // The saved days are the planner's own, so it has nothing to add, not even another reason.
  var confirmed = copy state
  plan_days(edit confirmed, calendar, calendar.today, :confirm)
  expect confirmed.visits.all().to_list() == state.visits.all().to_list()

  // Only a visit that gains its cover could be a reason to move anything again.
  var again = copy state
  changes = replan(edit again, calendar, first)
  expect changes.is_empty() or changes.any(change => change.was is none)
}

// A rule of the store that's too strict would refuse a coordinator's change.
fn expect_saved(before: State, after: State, now: Int) {
  var tx = saved_state.fake_tx("kim", Moment.from_ms(now * 60_000), role: coordinator_role)
  saved_state.run_rules(before, after, edit tx)
  expect tx.broken_rule is none
}

fn release_any(edit rng: Rng, edit state: State, calendar: Calendar, before: Model) -> Bool {
  pinned = before.visits().filter(it => it.visit.pinned_start is not none)
  Slot { person, date, visit, .. } = rng.choice(pinned) else return false
  _ = release_visit(edit state, calendar, person, date, visit.name)
  expect state.day_of(person, date).visit(visit.name) is some(it) and it.pinned_start is none
  true
}

// Most stays are short, and fall among the day's first visits. Returns false if it's refused.
fn change_time_off(
  edit rng: Rng,
  edit state: State,
  calendar: Calendar,
  person: Str,
  date: Date,
) -> Bool {
  match rng.below(10) {
    0..=5 => {
      from = midnight(date) + quarters(edit rng, -2, 22)
      length = quarters(edit rng, 1, one_of(edit rng, [1, 2, 8, 150]))
      until: Int? = if rng.chance(0.05) { none } else { from + length }
      state.stays.put((person, "{rng.below(3)}"), Stay { from, until })
    }
    6 => state.stays.remove(rng.choice(state.stays.all().keys()) else return false)
    7 | 8 => {
      name = one_of(edit rng, visit_names)
      call_offs.check_visit(state, calendar, person, date, name) catch _ { return false }
      state.call_offs.put((person, date, name), Moment.epoch())
    }
    else => state.call_offs.remove(rng.choice(state.call_offs.all().keys()) else return false)
  }

  repair(edit state, calendar, calendar.today)
  true
}

// Makes one change as its route would. Returns false if it's refused.
fn change(edit rng: Rng, edit state: State, before: Model, mix: Mix) -> Bool {
  calendar = calendar_at(before.now)
  date = calendar.today.plus_days(rng.below(3)) else panic("that's a date")
  (helper, person) = (one_of(edit rng, helper_ids), one_of(edit rng, person_ids))
  if not state.people.has(person) {
    // They have their old id, so that anything which their removal left behind would show.
    state.people.put(person, any_person(edit rng, person, mix))
    repair(edit state, calendar, calendar.today)
    return true
  }

  if mix.has_time_off() and rng.chance(0.4) {
    return change_time_off(edit rng, edit state, calendar, person, date)
  }

  if mix is :usual_times and rng.chance(0.1) {
    state.replace_person(person, with_any_usual_times(edit rng, state.person(person)))
    repair(edit state, calendar, calendar.today)
    return true
  }

  match rng.below(22) {
    0..=3 => {
      var draft = copy state
      draft.booked_days.put(date, Moment.epoch())
      _ = replan(edit draft, calendar, date)
      expect_saved(state, draft, calendar.now)

      // Booking leaves the earlier days alone, so first bring those up to the present.
      repair(edit state, calendar, calendar.today)
      state.booked_days.put(date, Moment.epoch())
      repair(edit state, calendar, date)
      return true
    }
    4..=7 => {
      from = midnight(date) + quarters(edit rng, 0, 16)
      state.absences.put("{rng.below(3)}", Absence {
        helper,
        from,
        until: from + quarters(edit rng, 1, 30),
      })
    }
    8 | 9 => state.helpers.put(helper, any_helper(edit rng))
    10 | 11 => state.replace_person(person, any_plan(edit rng, state.person(person), mix))
    12 => state.remove_person(person)
    13 | 14 => return release_any(edit rng, edit state, calendar, before)
    15 | 16 => _ = state.people.update(person, it => it.travel_minutes = any_travel(edit rng))
    17 => _ = state.people.update(person, it => {
      it.max_helpers = rng.between(1, 4)
      it.familiar = rng.sample(helper_ids, rng.below(3))
    })
    else => {
      visit = rng.choice(state.day_of(person, date).visits) else return false
      start = visit.window.earliest + quarters(edit rng, 0, 4)
      var draft = copy state
      _ = move_visit(
        edit draft,
        calendar,
        person,
        date,
        visit.name,
        calendar.clock_time(start),
      ) catch _ {
        return false
      }

      expect draft.day_of(person, date).visit(visit.name)?.staffing()?.start == start
      state = draft
      return true
    }
  }

  repair(edit state, calendar, calendar.today)
  true
}

// Returns the notices as they stood after each change.
fn run_agency(seed: u64, mix: Mix) -> Text {
  var rng = random.new(seed), state = State {}, now = midnight(saturday) - 60, history = ""
  for id in helper_ids { state.helpers.put(id, any_helper(edit rng)) }
  for id in person_ids { state.people.put(id, any_person(edit rng, id, mix)) }

  var model = Model(state, now)
  for _ in 0..if mix.has_time_off() { 36 } else { 24 } {
    now = if rng.chance(0.15) {
      max(now, now.round_up(1440) - quarters(edit rng, 0, 4))
    } else {
      now + quarters(edit rng, 0, 4)
    }

    model.wait_until(now)
    if not change(edit rng, edit state, model, mix) { continue }
    after = Model(state, now, model.begun)
    after.check(model)
    expect_saved(model.state, state, now)
    history.add("{notices(state)}")
    model = after
  }

  history
}

test "every rule holds after every change" (seed: u64, mix: Mix) { _ = run_agency(seed, mix) }

// Runs the first agencies, and returns a hash of all that was ever booked in them. For rule 21, the
// tests have the hashes that the program gave before there were usual times.
fn run_agencies(count: Int, mix: Mix) -> Text {
  var hash = Sha256()
  for seed in 1..=count { hash.add(run_agency(u64(seed), mix)) }
  codec.hex(hash.digest()[..8])
}

test "and in the same 300 agencies on every run" {
  set_time_limit(120s)
  expect run_agencies(300, :ordinary) == "943895881c8cd6c1"
}

test "and in 600 more, where everyone has an overnight gap" {
  set_time_limit(480s)
  expect run_agencies(600, :nights) == "bc77a59e4e70dbcc"
}

test "and in 400 more, with stays and call-offs" {
  set_time_limit(480s)
  expect run_agencies(400, :time_off) == "e7a366ba249ba7a6"
}

test "and in 400 more, with usual times" {
  set_time_limit(480s)
  for seed in 1..=400 { _ = run_agency(u64(seed), :usual_times) }
}

// In these, a visit on the next day wrongly kept another from going ahead, or from regaining room.
test "and in three rare ones" { _ = run_agency(each(8176, 12700, 34662), :nights) }

// A visit that drifts by a quarter of an hour a week leaves the widest window within eight weeks.
test "a plan is accepted just if some timetable keeps its gaps week after week" {
  set_time_limit(120s)
  dates = List.filled_by(8 * 7, i => saturday.plus_days(i) else panic("that's a date"))
  for seed in 1..=200 {
    var rng = random.new(u64(seed)), state = State {}
    state.people.put("edith", any_person(edit rng, "edith", :nights))
    has_timetable =
      Model(state, 0).timetable_starts("edith", dates).all((_, it) => not it.is_empty())
    expect (state.person("edith").flaw() is none) == has_timetable
  }
}

fn shift(day: Weekday, from: Int, until: Int) -> Shift {
  Shift { days: [day], from: ClockTime { minutes: from }, until: ClockTime { minutes: until } }
}

// A visit from Saturday to Tuesday, with two hours in which to start.
fn long_weekend_meal(name: Str, earliest: Int) -> Need {
  Need {
    name,
    care: :meal,
    minutes: 30,
    earliest: ClockTime { minutes: earliest },
    latest: ClockTime { minutes: earliest + 120 },
    days: [:sat, :sun, :mon, :tue],
  }
}

fn book_and_check(edit state: State, days: Int) {
  before = Model(state, midnight(saturday))
  for i in 0..days {
    state.booked_days.put(saturday.plus_days(i) else panic("that's a date"), Moment.epoch())
  }

  repair(edit state, calendar_at(before.now), saturday)
  Model(state, before.now).check(before)
}

// Random agencies seldom have a visit that ends one overnight gap and begins another, and that has
// just one time at which anyone can come.
test "and wherever Sunday's helpers are free, when each evening is tied to the next" {
  (drift, night) = (each(-30, -15, 0, 15), each((0, 720), (660, 1440)))
  (morning, evening) = (420 + 15 * each(0..=8), 1140 + 15 * each(0..=8))
  var state = State {}
  for id in helper_ids {
    state.helpers.put(id, Helper { name: id, skills: [:meal], shifts: [] })
  }

  _ = state.helpers.update("ann", it => it.shifts = [
    shift(:sat, 0, 1440),
    shift(:sun, morning, morning + 30),
    shift(:sun, evening, evening + 30),
  ])

  next = Gap { from: "pm", to: "pm", overnight: true }
  state.people.put("edith", Person {
    name: "Edith",
    max_helpers: 1,
    visits: [long_weekend_meal("am", 420), long_weekend_meal("pm", 1140)],
    gaps: [
      Gap { ..next, min_minutes: 1410 + drift, max_minutes: 1425 + drift },
      Gap { ..next, to: "am", min_minutes: night.0, max_minutes: night.1 },
    ],
  })

  book_and_check(edit state, days: 2)
}

test "and whenever mornings can be made, when each is tied to the next and to a lunch" {
  (morning, lunch_gap) = (420 + 15 * each(0..=8), each(180, 240, 270))
  var state = State {}
  for id in helper_ids {
    state.helpers.put(id, Helper { name: id, skills: [:meal], shifts: [] })
  }

  _ = state.helpers.update("ann", it => it.shifts = [
    shift(:sat, 1140, 1440),
    shift(:sun, morning, morning + 30),
    shift(:mon, morning, morning + 30),
  ])

  state.people.put("edith", Person {
    name: "Edith",
    max_helpers: 1,
    visits: [
      long_weekend_meal("am", 420),
      Need { ..long_weekend_meal("lunch", 720), days: [:mon] },
      long_weekend_meal("pm", 1140),
    ],
    gaps: [
      Gap { from: "pm", to: "am", max_minutes: 780, overnight: true },
      Gap { from: "am", to: "am", max_minutes: 1410, overnight: true },
      Gap { from: "am", to: "lunch", max_minutes: lunch_gap },
    ],
  })

  book_and_check(edit state, days: 3)
}

// A helper with a few short shifts in the hours that visits crowd into.
fn part_timer(edit rng: Rng) -> Helper {
  var shifts = List<Shift>(), from = quarters(edit rng, 0, 4)
  while from < 420 {
    until = from + quarters(edit rng, 2, 7)
    shifts.push(Shift { from: ClockTime { minutes: from }, until: ClockTime { minutes: until } })
    from = until + quarters(edit rng, 1, 3)
  }

  Helper { name: "helper", skills: copy Care.all, shifts }
}

// Random agencies seldom have a helper who could make several visits, but only at other times.
test "and when part-timers whom everyone knows come back, one after the other" {
  set_time_limit(120s)
  for seed in 1..=1_000 {
    var rng = random.new(u64(seed)), state = State {}
    for id in helper_ids { state.helpers.put(id, any_helper(edit rng)) }
    known = helper_ids[..2]
    for id in known { _ = state.helpers.update(id, it => it.shifts = []) }
    for id in person_ids[..2] {
      state.people.put(id, Person { ..any_person(edit rng, id, :nights), familiar: copy known })
    }

    book_and_check(edit state, days: 2)
    for id in known {
      state.helpers.put(id, part_timer(edit rng))
      book_and_check(edit state, days: 2)
    }
  }
}

// The model knows only UTC, so here it's the store's rules that check the visits.
test "every repair can be saved on the nights that the clocks change" {
  set_time_limit(120s)
  (name, month, day) = each(
    ("Europe/Berlin", 3, 27),
    ("Europe/Berlin", 10, 30),
    ("America/Santiago", 4, 3),  // Its clocks change at midnight.
    ("America/Santiago", 9, 4),
  )
  agency_zone = tzdata.load(name) else panic("that's a zone")
  eve = Date.of(2027, month, day) else panic("that's a date")
  with settings.Given = settings.give(agency_zone) {
    for seed in 1..=50 {
      for mix in [Mix.nights, :time_off, :usual_times] {
        run_in_zone(u64(seed), agency_zone, eve, mix)
      }
    }
  }
}

fn run_in_zone(seed: u64, agency_zone: Zone, eve: Date, mix: Mix) {
  var rng = random.new(seed), state = State {}
  var now = Calendar(agency_zone, Moment.epoch()).midnight(eve)
  for id in helper_ids { state.helpers.put(id, any_helper(edit rng)) }
  for id in person_ids { state.people.put(id, any_person(edit rng, id, mix)) }
  for date in [eve, next_day(eve), next_day(next_day(eve))] {
    state.booked_days.put(date, Moment.epoch())
  }

  for step in 0..24 {
    (before, calendar) = (copy state, Calendar(agency_zone, Moment.from_ms(now * 60_000)))
    (helper, from) = (one_of(edit rng, helper_ids), now + rng.below(600))
    state.absences.put("{step % 3}", Absence { helper, from, until: from + rng.between(1, 300) })
    state.helpers.put(one_of(edit rng, helper_ids), any_helper(edit rng))
    if mix.has_time_off() {
      away = now + rng.below(1800)
      stay = Stay { from: away, until: away + rng.between(1, 120) }
      state.stays.put((one_of(edit rng, person_ids), "{step % 5}"), stay)
    }

    _ = replan(edit state, calendar, calendar.today)
    expect_saved(before, state, now)
    now += if step == 0 { 22 * 60 } else { rng.below(40) }
  }
}
