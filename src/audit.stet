// Checks the visits that are about to be saved against the stored records. The planner is proved to
// keep the rules for the day that it's given, so this is for a mistake in what feeds it, or a
// change that wasn't followed by a repair. That's why it uses none of their code, apart from
// `has_begun`, which the model in model.tests works out for itself.
import time { Date }
import ./calendar { Calendar, day_before, weekday_of }
import ./care { Care, Helper, Person }
import ./schedule { Absence, Cancellation, DayVisit, PersonDay, Stay }
import ./spacing { Minutes }
import ./state { State }

pub type Breach =
  | visit_missing
  | not_as_planned
  | not_wanted
  | wrongly_cancelled
  | over_limit
  | cannot_come
  | double_booked

// Returns the first rule that's broken on a booked day, from `first` on.
pub fn find_breach(state: State, calendar: Calendar, first: Date) -> Breach? {
  for date in state.booked_days.all().from(first).keys() {
    if breach_on(state, calendar, date) is some(breach) { return breach }
  }

  none
}

// One helper's part in a booked visit. It `is_fixed` if it's under way or over, and it then stays
// even if the records no longer allow it.
data Call { home: Size, care: Care, start: Minutes, end: Minutes, travel: Minutes, is_fixed: Bool }

fn breach_on(state: State, calendar: Calendar, date: Date) -> Breach? {
  var rounds = Map<Text, List<Call>>()
  for home, id in state.people.all().keys() {
    (person, visits) = (state.person(id), state.day_of(id, date).visits)
    if misses_visit(person, date, visits) { return :visit_missing }
    if not visits.all(
      it => it.has_begun(calendar, person) or is_as_planned(calendar, person, date, it)
    ) {
      return :not_as_planned
    }

    if time_off_breach(state, calendar, id, person, date, visits) is some(it) { return it }
    if is_over_limit(state, calendar, id, person, date) { return :over_limit }

    // A helper may be coming from a visit that ended at midnight.
    for visit in state.day_of(id, day_before(date)).visits + visits {
      :booked(it) = visit.cover else continue
      call = Call {
        home,
        care: visit.care,
        start: it.start,
        end: it.start + visit.minutes,
        travel: visit.travel(person),
        is_fixed: visit.has_begun(calendar, person),
      }

      for helper in it.helpers { rounds.get_or_insert(helper, []).push(call) }
    }
  }

  midnight = calendar.midnight(date)
  absences = state.absences_after(midnight).map(((_, it)) => it).group_by(it => copy it.helper)
  for id, calls in rounds {
    helper = state.helpers.get(id) else return :cannot_come
    for call in calls {
      if call.start < midnight { continue }
      if is_absent(absences.get(id) else [], call) { return :cannot_come }
      if not call.is_fixed and not can_work(calendar, date, helper, call) { return :cannot_come }
    }

    if is_double_booked(calls) { return :double_booked }
  }

  none
}

// Whether one person's day may change from `was` to `now`. A visit that has begun may be dropped
// only if one of its helpers was absent, and none may be booked too late for its helpers to get
// there.
pub fn keeps_past(
  state: State,
  calendar: Calendar,
  id: Str,
  date: Date,
  was: PersonDay,
  now: PersonDay,
) -> Bool {
  person = state.people.get(id) else return now.visits.is_empty()
  if date < calendar.today { return false }

  now.visits.all(visit => not visit.has_begun(calendar, person) or was.visits.has(visit))
    and was.visits.all(
      visit => not visit.has_begun(calendar, person)
        or now.visits.has(visit)
        or state.absences_after(calendar.midnight(date)).any(((_, it)) => it.prevents(visit))
    )
}

fn misses_visit(person: Person, date: Date, visits: [DayVisit]) -> Bool {
  weekday = weekday_of(date)
  person.visits.any(
    need => need.days.has(weekday) and visits.count(it => it.name == need.name) != 1
  )
}

fn is_as_planned(calendar: Calendar, person: Person, date: Date, visit: DayVisit) -> Bool {
  need = person.visits.first_where(it => it.name == visit.name) else return false
  need.days.has(weekday_of(date))
    and visit.care == need.care
    and visit.minutes == need.minutes
    and visit.team_size == need.helpers
    and visit.window == calendar.window(date, need.earliest, need.latest)
    and visit.travel(person) == person.travel_minutes
    and (visit.cover is not :booked(it)
      or (visit.window.has(it.start) and it.start == (visit.pinned_start else it.start)))
}

fn time_off_breach(
  state: State,
  calendar: Calendar,
  id: Str,
  person: Person,
  date: Date,
  visits: [DayVisit],
) -> Breach? {
  last_end = try visits.map(it => it.window.latest + it.minutes).max()
  stays = state.stays_after(id, calendar.midnight(date))
    .map(((_, it)) => it)
    .filter(it => it.from < last_end)
  called_off = state.call_offs.all().under((id, date)).keys().map(((_, _, name)) => name)
  for visit in visits {
    if visit.has_begun(calendar, person) { continue }

    // If any start is clear, the first such is the window's earliest, or the end of a stay.
    has_start = is_clear(stays, visit, visit.window.earliest)
      or stays.any(
        it => it.until is some(end) and visit.window.has(end) and is_clear(stays, visit, end)
      )
    due: Cancellation? = if called_off.has(visit.name) {
      :called_off
    } else if has_start {
      none
    } else {
      :away
    }

    match visit.cover {
      :booked(it) => if due is not none or not is_clear(stays, visit, it.start) {
        return :not_wanted
      }
      :uncovered(_) => if due is not none { return :wrongly_cancelled }
      :cancelled(reason) => if due != reason { return :wrongly_cancelled }
    }
  }

  none
}

fn is_clear(stays: [Stay], visit: DayVisit, start: Minutes) -> Bool {
  stays.all(it => start + visit.minutes <= it.from or (it.until is some(end) and end <= start))
}

// Those who have come this week may come again, even if the limit has since been lowered.
fn is_over_limit(state: State, calendar: Calendar, id: Str, person: Person, date: Date) -> Bool {
  var met = Set<Text>(), coming = Set<Text>()
  for day in date.monday().through(date) {
    for visit in state.day_of(id, day).visits {
      :booked(it) = visit.cover else continue
      if day < date or visit.has_begun(calendar, person) {
        met.extend(it.helpers)
      } else {
        coming.extend(it.helpers)
      }
    }
  }

  not met.has_all(coming) and met.union(coming).size > person.max_helpers
}

fn is_absent(absences: [Absence], call: Call) -> Bool {
  absences.any(it => it.from < call.end and call.start < it.until)
}

// One call may run on from one shift into another that touches it.
fn can_work(calendar: Calendar, date: Date, helper: Helper, call: Call) -> Bool {
  var covered_until = call.start
  for shift in helper.shifts.sorted_by(it => it.from.minutes) {
    if shift.days.has(weekday_of(date)) and calendar.at(date, shift.from) <= covered_until {
      covered_until = max(covered_until, calendar.at(date, shift.until))
    }
  }

  helper.skills.has(call.care) and covered_until >= call.end
}

fn is_double_booked(calls: [Call]) -> Bool {
  round = calls.sorted_by(call => call.start)
  any at in 1..round.size {
    (last, next) = (round[at - 1], round[at])
    travel = if next.home == last.home { 0 } else { next.travel }
    not (last.is_fixed and next.is_fixed) and next.start < last.end + travel
  }
}
