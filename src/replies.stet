// The replies that list visits, and all that relatives and helpers can get, as functions of the
// stored data and the caller. The handlers only pass their inputs here, so that these claims and
// those in privacy.stet cover all that they send.
import json { Json }
import time { Date }
import server/http { SignedIn }
import ./access
import ./calendar { Calendar }
import ./reports { Addresses, Entry, Report, report }
import ./state { Links, State, coordinator_role }

// Whether this visit is stored, for a person who is.
spec fn is_stored(state: State, entry: Entry) -> Bool {
  state.people.has(entry.person_id)
    and state.visits.row((entry.person_id, entry.date)) is some(day)
    and day.visits.has(entry.visit)
}

spec fn is_made_by(entry: Entry, helper_id: Str) -> Bool {
  entry.visit.cover is :booked(it) and it.helpers.has(helper_id)
}

// Whether the report lists all of the stored visits that are `wanted`, and nothing else.
spec fn lists_just(
  report: Report,
  state: State,
  calendar: Calendar,
  addresses: Addresses,
  wanted: fn(Entry) -> Bool,
) -> Bool {
  (every entry: Entry {
    if is_stored(state, entry) and wanted(entry) { report.lists(state, calendar, entry, addresses) }
  })
    and (every view in report.booked {
      any entry: Entry {
        is_stored(state, entry) and wanted(entry) and view.shows(state, calendar, entry, addresses)
      }
    })
    and (every view in report.uncovered {
      any entry: Entry {
        is_stored(state, entry) and wanted(entry) and view.shows(state, calendar, entry, addresses)
      }
    })
    and every view in report.cancelled {
      any entry: Entry {
        is_stored(state, entry) and wanted(entry) and view.shows(state, entry, addresses)
      }
    }
}

pub fn whole_day(state: State, calendar: Calendar, date: Date) -> Report {
  claim succeeds == state.booked_days.has(date)
  claim if succeeds {
    lists_just(result, state, calendar, :shown, entry => entry.date == date)
  }

  state.check_booked(date)
  report(state, calendar, entries_on(state, date), :shown)
}

// Every uncovered visit, from the start of today on.
pub fn uncovered(state: State, calendar: Calendar) -> Report {
  claim lists_just(result, state, calendar, :shown, entry => {
    entry.visit.cover is :uncovered(_)
      and entry.date >= calendar.today
      and state.booked_days.row(entry.date) is not none
  })

  report(state, calendar, uncovered_on(state, booked_from(state, calendar.today)), :shown)
}

pub fn who_is_coming(
  state: State,
  calendar: Calendar,
  caller: SignedIn<Text>,
  id: Str,
  date: Date,
) -> Report {
  claim succeeds == (access.may_see_person(state, caller, id) and state.booked_days.has(date))
  claim if succeeds {
    lists_just(
      result,
      state,
      calendar,
      :shown,
      entry => entry.person_id == id and entry.date == date,
    )
  }

  access.check_may_see_person(state, caller, id)
  state.check_booked(date)
  report(state, calendar, entries_for(state, id, date), :shown)
}

pub fn round(
  state: State,
  calendar: Calendar,
  caller: SignedIn<Text>,
  id: Str,
  date: Date,
) -> Report {
  claim succeeds == (access.may_see_round(state, caller, id) and state.booked_days.has(date))
  claim if succeeds {
    lists_just(
      result,
      state,
      calendar,
      access.addresses_in_round(caller, calendar, date),
      entry => is_made_by(entry, id) and entry.date == date,
    )
  }

  // A helper isn't told that anyone is away.
  claim if succeeds { result.cancelled.is_empty() }

  // Nobody but a coordinator gets an address from a day that's over.
  claim if succeeds and caller.role < coordinator_role and date < calendar.today {
    result.has_no_address()
  }

  access.check_may_see_round(state, caller, id)
  state.check_booked(date)
  addresses = access.addresses_in_round(caller, calendar, date)
  report(state, calendar, stops_at(state, state.people.all().keys(), id, date), addresses)
}

// The helper's visits to any of these people.
pub fn stops_at(state: State, person_ids: [Text], helper_id: Str, date: Date) -> List<Entry> {
  claim every entry: Entry {
    result.has(entry)
      == (person_ids.has(entry.person_id)
        and entry.date == date
        and is_made_by(entry, helper_id)
        and state.visits.row((entry.person_id, date)) is some(day)
        and day.visits.has(entry.visit))
  }

  person_ids
    .flat_map(person_id => entries_for(state, person_id, date))
    .filter(entry => entry.visit.staffing() is some(it) and it.helpers.has(helper_id))
}

pub data Named { id: Text, name: Text }
pub data Me { id: Text, is_coordinator: Bool, people: List<Named>, helpers: List<Named> }
pub Me is Json

pub fn me(state: State, caller: SignedIn<Text>) -> Me {
  Me {
    id: caller.id,
    is_coordinator: caller.role >= coordinator_role,
    people: linked_to(state.relatives, caller.id).map(id => Named {
      id,
      name: state.people.get(id)?.name else panic("a person's links are removed with them"),
    }),
    helpers: linked_to(state.helper_accounts, caller.id).map(id => Named {
      id,
      name: state.helpers.get(id)?.name else panic("helpers are never removed"),
    }),
  }
}

fn linked_to(links: Links, account: Str) -> List<Text> {
  links.all_with_key(it => it.account, account).keys().map(((id, _)) => id)
}

pub fn entries_for(state: State, person_id: Str, date: Date) -> List<Entry> {
  claim every entry: Entry {
    result.has(entry)
      == (entry.person_id == person_id
        and entry.date == date
        and state.visits.row((entry.person_id, date)) is some(day)
        and day.visits.has(entry.visit))
  }

  state.day_of(person_id, date).visits.map(visit => Entry { person_id, date, visit })
}

fn entries_on(state: State, date: Date) -> List<Entry> {
  claim every entry: Entry {
    result.has(entry) == (is_stored(state, entry) and entry.date == date)
  }

  state.people.all().keys().flat_map(person_id => entries_for(state, person_id, date))
}

fn uncovered_on(state: State, dates: [Date]) -> List<Entry> {
  claim every entry: Entry {
    result.has(entry)
      == (is_stored(state, entry) and entry.visit.cover is :uncovered(_) and dates.has(entry.date))
  }

  var found = List<Entry>()
  for date in dates {
    found.append(entries_on(state, date).filter(entry => entry.visit.cover is :uncovered(_)))
  }

  found
}

fn booked_from(state: State, first: Date) -> List<Date> {
  claim every date: Date {
    result.has(date) == (date >= first and state.booked_days.row(date) is not none)
  }

  state.booked_days.all().keys().filter(date => date >= first)
}
