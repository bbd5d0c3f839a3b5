// Visits as the service shows them.
import json { Json }
import time { Date }
import ./calendar { Calendar, ClockTime }
import ./care { Care, Person }
import ./planner { Reason }
import ./replanning { Change, replan }
import ./schedule { DayVisit }
import ./state { State }

data PersonView { id: Text, name: Text, address: Text }
data HelperView { id: Text, name: Text, is_familiar: Bool }

pub data BookedView {
  date: Date,
  person: PersonView,
  visit: Text,
  care: Care,
  start: ClockTime,
  end: ClockTime,
  is_pinned: Bool,
  helpers: List<HelperView>,
}

pub data UncoveredView {
  date: Date,
  person: PersonView,
  visit: Text,
  care: Care,
  earliest: ClockTime,
  latest: ClockTime,
  pinned_start: ClockTime?,
  minutes: Int,
  helpers_needed: Int,
  reason: Reason,
}

// `id` is that of the record which the request saved, if it saved one.
pub data Report { id: Text? = none, booked: List<BookedView>, uncovered: List<UncoveredView> }
pub Report is Json

pub data Entry { person_id: Text, date: Date, visit: DayVisit }

// Lists each of the entries as booked or as uncovered, in order of time.
pub fn report(state: State, calendar: Calendar, take entries: List<Entry>) -> Report {
  claim result.booked.size + result.uncovered.size == (old entries).size

  entries.sort_by_int(entry => entry.visit.staffing()?.start else entry.visit.window.earliest)
  var booked = List<BookedView>(), uncovered = List<UncoveredView>()
  for Entry { person_id, date, visit } in entries {
    person = state.person(person_id)
    shown = PersonView { id: person_id, name: person.name, address: person.address }
    match visit.cover {
      :booked(staffing) => booked.push(BookedView {
        date,
        person: shown,
        visit: visit.name,
        care: visit.care,
        start: calendar.clock_time(staffing.start),
        end: calendar.clock_time(staffing.start + visit.minutes),
        is_pinned: visit.pinned_start is not none,
        helpers: staffing.helpers.map(id => HelperView {
          id,
          name: state.helpers.get(id)?.name else panic("helpers are never removed"),
          is_familiar: person.familiar.has(id) or state.has_come_before(person_id, id, date),
        }),
      })
      :uncovered(reason) => uncovered.push(UncoveredView {
        date,
        person: shown,
        visit: visit.name,
        care: visit.care,
        earliest: calendar.clock_time(visit.window.earliest),
        latest: calendar.clock_time(visit.window.latest),
        pinned_start: visit.pinned_start.map(start => calendar.clock_time(start)),
        minutes: visit.minutes,
        helpers_needed: visit.team_size,
        reason,
      })
    }
  }

  Report { booked, uncovered }
}

// Repairs the booked days after the record `id` has changed, and lists the visits that this
// affected.
pub fn replan_and_report(edit state: State, calendar: Calendar, id: Str) -> Report {
  changes = replan(edit state, calendar, calendar.today)
  Report { ..report_changes(state, calendar, changes), id: id }
}

pub fn report_changes(state: State, calendar: Calendar, changes: [Change]) -> Report {
  entries = changes.map(it => Entry { person_id: it.person_id, date: it.date, visit: it.visit })
  report(state, calendar, entries)
}

pub fn entries_for(state: State, person_id: Str, date: Date) -> List<Entry> {
  state.day_of(person_id, date).visits.map(visit => Entry { person_id, date, visit })
}

pub fn entries_on(state: State, date: Date) -> List<Entry> {
  state.people.all().keys().flat_map(person_id => entries_for(state, person_id, date))
}
