// Proves that relatives and helpers learn nothing from the records of other households. Each
// function makes a reply, changes what the caller may not see, and makes the reply again. Nothing
// calls them. They don't use access.stet, or a mistake there would change the rule too.
import error
import time { Date }
import server/http { SignedIn }
import ./calendar { Calendar }
import ./care { Person }
import ./replies
import ./reports { Addresses, Entry, report }
import ./schedule { PersonDay, Stay }
import ./state { State, coordinator_role }

// A refusal could give something away too.
type Outcome<T> = replied(T) | refused(error.Error)

fn outcome<T>(reply: fn() -> T fails error.Error) -> Outcome<T> {
  :replied(reply() catch refusal { return :refused(refusal) })
}

// A person's record, their visits on one date, one of their stays and one of their call-offs.
pub data Household {
  id: Text,
  person: Person,
  date: Date,
  day: PersonDay,
  stay_id: Text,
  stay: Stay,
  called_off: Text,
}

fn replace_household(edit state: State, other: Household) {
  state.people.put(other.id, other.person)
  state.visits.put((other.id, other.date), other.day)
  state.stays.put((other.id, other.stay_id), other.stay)
  state.call_offs.put((other.id, other.date, other.called_off), Moment.epoch())
}

fn is_outsider(state: State, caller: SignedIn<Text>, person_id: Str) -> Bool {
  caller.role < coordinator_role and not state.relatives.has((person_id, caller.id))
}

// Whether someone else is entered, and all of their record and their visits, makes no difference to
// a relative. That includes asking for that person's own day.
pub fn day_hides_other_households(
  edit state: State,
  calendar: Calendar,
  caller: SignedIn<Text>,
  id: Str,
  date: Date,
  other: Household,
) -> ProofOnly<Bool> fails nothing {
  claim result

  if not is_outsider(state, caller, other.id) { return proof_only(true) }
  before = outcome(() => replies.who_is_coming(state, calendar, caller, id, date))
  entries = replies.entries_for(state, id, date)
  spec was = state
  replace_household(edit state, other)
  proof report_reads_only_its_people(was, state, calendar, entries, :shown)
  after = outcome(() => replies.who_is_coming(state, calendar, caller, id, date))
  proof_only(identical(before, after))
}

pub fn me_hides_other_households(
  edit state: State,
  caller: SignedIn<Text>,
  other: Household,
) -> ProofOnly<Bool> fails nothing {
  claim result

  if not is_outsider(state, caller, other.id) { return proof_only(true) }
  before = replies.me(state, caller)
  replace_household(edit state, other)
  after = replies.me(state, caller)
  proof_only(identical(before, after))
}

// Nothing in the record of someone whom a helper doesn't visit that day makes a difference to them.
pub fn round_hides_other_households(
  edit state: State,
  calendar: Calendar,
  caller: SignedIn<Text>,
  id: Str,
  date: Date,
  other_id: Str,
  other: Person,
) -> ProofOnly<Bool> fails nothing {
  claim result

  if caller.role >= coordinator_role or not state.people.has(other_id) { return proof_only(true) }
  goes_there = state.helper_accounts.has((id, caller.id))
    and state.visits.get((other_id, date)) is some(day)
    and day.visits.any(visit => visit.cover is :booked(it) and it.helpers.has(id))
  if goes_there { return proof_only(true) }
  before = outcome(() => replies.round(state, calendar, caller, id, date))
  ids = state.people.all().keys()
  stops = replies.stops_at(state, ids, id, date)
  spec was = state
  state.people.put(other_id, other)

  // Replacing a row leaves the table's keys as they were, but the prover can't tell.
  if state.people.all().keys() != ids { return proof_only(true) }
  prove identical(replies.stops_at(state, ids, id, date), stops)
  prove if state.helper_accounts.has((id, caller.id)) {
    every stop in stops { stop.person_id != other_id }
  }

  proof report_reads_only_its_people(was, state, calendar, stops, :shown)
  proof report_reads_only_its_people(was, state, calendar, stops, :hidden)
  after = outcome(() => replies.round(state, calendar, caller, id, date))
  proof_only(identical(before, after))
}

proof fn report_reads_only_its_people(
  a: State,
  b: State,
  calendar: Calendar,
  entries: List<Entry>,
  addresses: Addresses,
) {
  require identical(a.helpers, b.helpers), identical(a.first_visits, b.first_visits)
  claim if (every it in entries {
    identical(a.people.row(it.person_id), b.people.row(it.person_id))
  })
      and report(a, calendar, entries, addresses) returns first
      and report(b, calendar, entries, addresses) returns second {
    identical(first, second)
  }
}
