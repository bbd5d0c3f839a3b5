// Visits as the service shows them.
import json { Json }
import time { Date }
import ./calendar { Calendar, ClockTime }
import ./care { Care, Person }
import ./planner { Reason }
import ./replanning { Change, replan }
import ./schedule { Cancellation, DayVisit }
import ./state { State }

data PersonView { id: Text, name: Text, address: Text }
data HelperView { id: Text, name: Text, is_familiar: Bool }

pub data BookedView {
  date: Date,
  person: PersonView,
  visit: Text,
  care: Care,
  start: ClockTime,
  end: ClockTime,
  is_pinned: Bool,
  helpers: List<HelperView>,
}

pub data UncoveredView {
  date: Date,
  person: PersonView,
  visit: Text,
  care: Care,
  earliest: ClockTime,
  latest: ClockTime,
  pinned_start: ClockTime?,
  minutes: Int,
  helpers_needed: Int,
  reason: Reason,
}

data StoodDown { id: Text, name: Text }

// Only a change's reply says who had been booked for the visit.
pub data CancelledView {
  date: Date,
  person: PersonView,
  visit: Text,
  care: Care,
  reason: Cancellation,
  stood_down: List<StoodDown>? = none,
}

// `id` is that of the record which the request saved, if it saved one.
pub data Report {
  id: Text? = none,
  booked: List<BookedView>,
  uncovered: List<UncoveredView>,
  cancelled: List<CancelledView>,
}

pub Report is Json

pub data Entry { person_id: Text, date: Date, visit: DayVisit }

// An address that's hidden is shown as "".
pub type Addresses = shown | hidden

spec fn PersonView.shows(self, state: State, id: Text, addresses: Addresses) -> Bool {
  @id == id
    and state.people.row(id) is some(it)
    and @name == it.name
    and if addresses is :shown { @address == it.address } else { @address == "" }
}

spec fn HelperView.shows(self, state: State, id: Text, entry: Entry) -> Bool {
  is_listed = state.people.row(entry.person_id) is some(person) and person.familiar.has(id)
  has_come = state.first_visits.row((entry.person_id, id)) is some(first) and first < entry.date
  @id == id
    and state.helpers.row(id) is some(helper)
    and @name == helper.name
    and @is_familiar == (is_listed or has_come)
}

pub spec fn BookedView.shows(
  self,
  state: State,
  calendar: Calendar,
  entry: Entry,
  addresses: Addresses,
) -> Bool {
  visit = entry.visit
  visit.cover is :booked(it)
    and @date == entry.date
    and @person.shows(state, entry.person_id, addresses)
    and @visit == visit.name
    and @care == visit.care
    and calendar.is_shown_as(it.start, @start)
    and calendar.is_shown_as(it.start + visit.minutes, @end)
    and @is_pinned == (visit.pinned_start is not none)
    and @helpers.size == it.helpers.size
    and every i, helper in @helpers { helper.shows(state, it.helpers[i], entry) }
}

pub spec fn UncoveredView.shows(
  self,
  state: State,
  calendar: Calendar,
  entry: Entry,
  addresses: Addresses,
) -> Bool {
  visit = entry.visit
  visit.cover is :uncovered(reason)
    and @date == entry.date
    and @person.shows(state, entry.person_id, addresses)
    and @visit == visit.name
    and @care == visit.care
    and calendar.is_shown_as(visit.window.earliest, @earliest)
    and calendar.is_shown_as(visit.window.latest, @latest)
    and (if visit.pinned_start is some(start) {
      @pinned_start is some(shown) and calendar.is_shown_as(start, shown)
    } else {
      @pinned_start is none
    })
    and @minutes == visit.minutes
    and @helpers_needed == visit.team_size
    and @reason == reason
}

pub spec fn CancelledView.shows(self, state: State, entry: Entry, addresses: Addresses) -> Bool {
  entry.visit.cover is :cancelled(reason)
    and @date == entry.date
    and @person.shows(state, entry.person_id, addresses)
    and @visit == entry.visit.name
    and @care == entry.visit.care
    and @reason == reason
    and @stood_down is none
}

pub spec fn Report.lists(
  self,
  state: State,
  calendar: Calendar,
  entry: Entry,
  addresses: Addresses,
) -> Bool {
  (any view in @booked { view.shows(state, calendar, entry, addresses) })
    or (any view in @uncovered { view.shows(state, calendar, entry, addresses) })
    or any view in @cancelled { view.shows(state, entry, addresses) }
}

pub spec fn Report.has_no_address(self) -> Bool {
  (every view in @booked { view.person.address == "" })
    and (every view in @uncovered { view.person.address == "" })
    and every view in @cancelled { view.person.address == "" }
}

// Lists each of the entries as booked, uncovered or cancelled, in order of time.
pub fn report(
  state: State,
  calendar: Calendar,
  take entries: List<Entry>,
  addresses: Addresses,
) -> Report {
  claim result.booked.size + result.uncovered.size + result.cancelled.size == (old entries).size
  claim every entry in old entries { result.lists(state, calendar, entry, addresses) }
  claim every view in result.booked {
    any entry in old entries { view.shows(state, calendar, entry, addresses) }
  }

  claim every view in result.uncovered {
    any entry in old entries { view.shows(state, calendar, entry, addresses) }
  }

  claim every view in result.cancelled {
    any entry in old entries { view.shows(state, entry, addresses) }
  }

  entries.sort_by_int(entry => entry.visit.staffing()?.start else entry.visit.window.earliest)
  recipients = entries.map(entry => recipient(state, entry, addresses))
  render(state, calendar, entries, recipients, addresses)
}

// All that a report takes from a person's record for one visit. `familiar` has only those of the
// visit's own helpers whom the record lists.
data Recipient { shown: PersonView, familiar: List<Text> }

fn recipient(state: State, entry: Entry, addresses: Addresses) -> Recipient {
  person = state.person(entry.person_id)
  helpers = entry.visit.staffing()?.helpers else []
  address = if addresses is :shown { person.address[..] } else { "" }
  Recipient {
    shown: PersonView { id: entry.person_id, name: person.name, address },
    familiar: helpers.filter(id => person.familiar.has(id)),
  }
}

fn helper_name(state: State, id: Str) -> Text {
  state.helpers.get(id)?.name else panic("helpers are never removed")
}

// This reads nobody's record, which is what lets privacy.stet prove that it shows no other.
fn render(
  state: State,
  calendar: Calendar,
  entries: [Entry],
  recipients: [Recipient],
  addresses: Addresses,
) -> Report {
  proved require recipients.size == entries.size and every i, it in recipients {
    it.shown.shows(state, entries[i].person_id, addresses)
      and state.people.row(entries[i].person_id) is some(person)
      and (entries[i].visit.cover is not :booked(staffing)
        or every id in staffing.helpers { it.familiar.has(id) == person.familiar.has(id) })
  }

  claim result.booked.size + result.uncovered.size + result.cancelled.size == entries.size
  claim every entry in entries { result.lists(state, calendar, entry, addresses) }
  claim every view in result.booked {
    any entry in entries { view.shows(state, calendar, entry, addresses) }
  }

  claim every view in result.uncovered {
    any entry in entries { view.shows(state, calendar, entry, addresses) }
  }

  claim every view in result.cancelled {
    any entry in entries { view.shows(state, entry, addresses) }
  }

  var booked = List<BookedView>(), uncovered = List<UncoveredView>()
  var cancelled = List<CancelledView>()
  for at, Entry { person_id, date, visit } in entries {
    Recipient { shown, familiar } = recipients[at]
    match visit.cover {
      :booked(staffing) => booked.push(BookedView {
        date,
        person: shown,
        visit: visit.name,
        care: visit.care,
        start: calendar.clock_time(staffing.start),
        end: calendar.clock_time(staffing.start + visit.minutes),
        is_pinned: visit.pinned_start is not none,
        helpers: staffing.helpers.map(id => HelperView {
          id,
          name: helper_name(state, id),
          is_familiar: familiar.has(id) or state.has_come_before(person_id, id, date),
        }),
      })
      :uncovered(reason) => uncovered.push(UncoveredView {
        date,
        person: shown,
        visit: visit.name,
        care: visit.care,
        earliest: calendar.clock_time(visit.window.earliest),
        latest: calendar.clock_time(visit.window.latest),
        pinned_start: visit.pinned_start.map(start => calendar.clock_time(start)),
        minutes: visit.minutes,
        helpers_needed: visit.team_size,
        reason,
      })
      :cancelled(reason) => cancelled.push(CancelledView {
        date,
        person: shown,
        visit: visit.name,
        care: visit.care,
        reason,
      })
    }
  }

  Report { booked, uncovered, cancelled }
}

// Repairs the booked days after the record `id` has changed, and lists the visits that this
// affected.
pub fn replan_and_report(edit state: State, calendar: Calendar, id: Str) -> Report {
  changes = replan(edit state, calendar, calendar.today)
  Report { ..report_changes(state, calendar, changes), id: id }
}

pub fn report_changes(state: State, calendar: Calendar, changes: [Change]) -> Report {
  entries = changes.map(it => Entry { person_id: it.person_id, date: it.date, visit: it.visit })
  var reply = report(state, calendar, entries, :shown)
  for edit view in reply.cancelled {
    change = changes.first_where(it => {
      it.date == view.date and it.visit.name == view.visit and it.person_id == view.person.id
    }) else panic("the reply lists only these")

    helpers = change.was?.helpers else []
    view.stood_down = helpers.map(id => StoodDown { id, name: helper_name(state, id) })
  }

  reply
}
