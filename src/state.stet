// The stored data, and the rules that every change to it has to pass.
import error
import time { Date }
import server/saved_state { Tx }
import server/store
import ./audit
import ./calendar { Calendar, agency_calendar, day_after, day_before }
import ./care { Helper, Person }
import ./schedule { Absence, DayVisit, PersonDay, Stay }
import ./spacing { Minutes }

// An account with a lower role sees only what a coordinator has linked it to.
pub const coordinator_role = 1

// The admin is a coordinator who can also appoint and dismiss the others.
pub const admin_role = 2

pub const max_helpers = 1_000
pub const max_people = 1_000

pub data AbsenceIndexes { until: store.Index<Minutes> }

pub AbsenceIndexes is store.Indexes<Text, Absence> {
  fn add_keys(edit self, _id: Text, absence: Absence) { @until.add(absence.until) }
}

pub data StayIndexes { until: store.Index<(Text, Minutes)> }

pub StayIndexes is store.Indexes<(Text, Text), Stay> {
  fn add_keys(edit self, key: (Text, Text), stay: Stay) {
    @until.add((key.0, stay.until else Int.max_value()))
  }
}

pub data LinkIndexes { account: store.Index<Text> }

pub LinkIndexes is store.Indexes<(Text, Text), Moment> {
  fn add_keys(edit self, key: (Text, Text), _since: Moment) { @account.add(key.1) }
}

// The accounts that may see a record's visits, by record and account, and since when.
pub type Links = store.Table<(Text, Text), Moment, store.InMemory, LinkIndexes>

pub type State {
  pub helpers: store.Table<Text, Helper> = store.Table(),
  pub people: store.Table<Text, Person> = store.Table(),
  pub relatives: Links = store.Table(),
  pub helper_accounts: Links = store.Table(),
  pub absences: store.Table<Text, Absence, store.InMemory, AbsenceIndexes> = store.Table(),
  // by person
  pub stays: store.Table<(Text, Text), Stay, store.InMemory, StayIndexes> = store.Table(),
  pub call_offs: store.Table<(Text, Date, Text), Moment> = store.Table(),  // by person and visit
  pub booked_days: store.Table<Date, Moment> = store.Table(),  // and when each was first booked
  pub visits: store.Table<(Text, Date), PersonDay> = store.Table(),  // by person

  // By person and helper. It's worked out from `visits`, so that planning needn't read them all.
  pub first_visits: store.Table<(Text, Text), Date> = store.Table(),
}

pub State is store.Tables

pub const database = saved_state.Database<State>.new()

// The absences that aren't over by then, with their ids.
pub fn State.absences_after(self, at: Minutes) -> List<(Text, Absence)> {
  @absences.all_by(it => it.until).after(at).to_list()
}

// The person's stays that aren't over by then, with their ids.
pub fn State.stays_after(self, person_id: Str, at: Minutes) -> List<(Text, Stay)> {
  @stays
    .all_by(it => it.until)
    .under(person_id)
    .after((person_id, at))
    .to_list()
    .map((((_, id), stay)) => (id, stay))
}

pub fn State.person(self, id: Str) -> Person {
  @people.get(id) else panic("a person's visits are removed with them")
}

pub fn State.day_of(self, person_id: Str, date: Date) -> PersonDay {
  @visits.get((person_id, date)) else PersonDay {}
}

// The helpers who are booked for this person from `first` through `last`, with repeats.
pub fn State.helpers_between(self, person_id: Str, first: Date, last: Date) -> List<Text> {
  @visits.all()
    .from((person_id, first))
    .through((person_id, last))
    .values()
    .flat_map(day => day.helpers())
}

// The helpers who are booked for this person on any earlier day.
pub fn State.helpers_before(self, person_id: Str, date: Date) -> List<Text> {
  @first_visits.all()
    .under(person_id)
    .to_list()
    .filter_map((((_, helper), first)) => if first < date { helper } else { none })
}

pub fn State.has_come_before(self, person_id: Str, helper_id: Str, date: Date) -> Bool {
  @first_visits.get((person_id, helper_id)) is some(first) and first < date
}

// An empty list would look like a day on which nobody needs a visit.
pub fn State.check_booked(self, date: Date) {
  if not @booked_days.has(date) {
    fail error.new(404, "that day hasn't been booked", code: "not_booked")
  }
}

// Call this once a day is planned, and then for each later day in order, which keeps `first_visits`
// right.
pub fn State.put_day(edit self, person_id: Str, date: Date, day: PersonDay) {
  if day != @day_of(person_id, date) { @visits.put((person_id, date), day) }
  helpers = day.helpers()
  for (key, first) in @first_visits.all().under(person_id).to_list() {
    if first == date and not helpers.has(key.1) { @first_visits.remove(key) }
  }

  for helper in helpers {
    if @first_visits.get((person_id, helper)) is some(first) and first <= date { continue }
    @first_visits.put((person_id, helper), date)
  }
}

pub fn State.edit_visit(
  edit self,
  person_id: Str,
  date: Date,
  name: Str,
  change: fn(edit DayVisit),
) {
  _ = @visits.update(
    (person_id, date),
    day => for edit visit in day.visits {
      if visit.name == name { change(edit visit) }
    },
  )
}

// A call-off lasts only as long as the plan has that visit on that date.
pub fn State.replace_person(edit self, id: Str, person: Person) {
  @people.put(id, person)
  for key in @call_offs.all().under(id).keys() {
    if not person.has_visit(key.2, key.1) { @call_offs.remove(key) }
  }
}

pub fn State.remove_person(edit self, id: Str) {
  @people.remove(id)
  _ = @stays.remove_range(:under(id))
  _ = @call_offs.remove_range(:under(id))
  _ = @relatives.remove_range(:under(id))
  _ = @visits.remove_range(:under(id))
  _ = @first_visits.remove_range(:under(id))
}

pub State is saved_state.Stored {
  keeps_members = true

  fn rules(before: State, after: State, edit tx: Tx) {
    // A new table won't compile until it's listed here.
    State {
      helpers,
      people,
      relatives,
      helper_accounts,
      absences,
      stays,
      call_offs,
      booked_days,
      visits,
      first_visits: _,
    } = after

    is_unchanged = helpers.all_changes(before.helpers, (_, _, _) => false)
      and people.all_changes(before.people, (_, _, _) => false)
      and relatives.all_changes(before.relatives, (_, _, _) => false)
      and helper_accounts.all_changes(before.helper_accounts, (_, _, _) => false)
      and absences.all_changes(before.absences, (_, _, _) => false)
      and stays.all_changes(before.stays, (_, _, _) => false)
      and call_offs.all_changes(before.call_offs, (_, _, _) => false)
      and booked_days.all_changes(before.booked_days, (_, _, _) => false)
      and visits.all_changes(before.visits, (_, _, _) => false)
    tx.guard_rule(
      "only coordinators change the records",
      tx.role >= coordinator_role or is_unchanged,
    )

    tx.guard_rule(
      "a usual time is inside its visit's window",
      people.all_changes(
        before.people,
        (_, _, now) => now is not some(person) or person.has_usual_times_in_windows(),
      ),
    )

    // The planner is proved to keep the gaps that it's given. This also covers what feeds it.
    calendar = agency_calendar(tx.now)
    gaps_are_kept = visits.all_changes(
      before.visits,
      ((id, date), _, _) => keeps_gaps(after, calendar, id, date),
    )
      and people.all_changes(before.people, (id, _, _) => {
        booked_days.all()
          .from(calendar.today)
          .keys()
          .all(date => keeps_gaps(after, calendar, id, date))
      })

    tx.guard_rule("every gap is kept", gaps_are_kept)

    past_is_kept = visits.all_changes(before.visits, ((id, date), was, now) => {
      audit.keeps_past(after, calendar, id, date, was else PersonDay {}, now else PersonDay {})
    })

    tx.guard_rule("what's under way or over stays as it was", past_is_kept)

    breach = if first_affected(before, after, calendar.today) is some(first) {
      audit.find_breach(after, calendar, first)
    } else {
      none
    }

    tx.guard_rule("each visit of a booked day is listed", breach != :visit_missing)
    tx.guard_rule("each visit is as its person's plan says", breach != :not_as_planned)
    tx.guard_rule("nobody is booked for a stay or a call-off", breach != :not_wanted)
    tx.guard_rule("just the visits that can't be had are cancelled", breach != :wrongly_cancelled)
    tx.guard_rule("nobody meets more helpers than their limit", breach != :over_limit)
    tx.guard_rule("a booked helper is qualified, on shift and not absent", breach != :cannot_come)
    tx.guard_rule("no helper is in two places at once", breach != :double_booked)

    tx.guard_rule(
      "the number of helpers is limited",
      helpers.size() <= max_helpers,
      message: "There are too many helpers.",
    )

    tx.guard_rule(
      "the number of people is limited",
      people.size() <= max_people,
      message: "There are too many people.",
    )
  }
}

// The first day on which this change could have broken a rule, or none if it touched no booking and
// nothing that bookings depend on.
fn first_affected(before: State, after: State, today: Date) -> Date? {
  has_same_records = after.helpers.all_changes(before.helpers, (_, _, _) => false)
    and after.people.all_changes(before.people, (_, _, _) => false)
    and after.absences.all_changes(before.absences, (_, _, _) => false)
    and after.stays.all_changes(before.stays, (_, _, _) => false)
    and after.call_offs.all_changes(before.call_offs, (_, _, _) => false)
  if not has_same_records { return today }

  var dates = List<Date>()
  _ = after.booked_days.all_changes(before.booked_days, (date, _, _) => {
    dates.push(date)
    true
  })

  _ = after.visits.all_changes(before.visits, ((_, date), _, _) => {
    dates.push(date)
    true
  })

  max(try dates.min(), today)
}

// Checks each gap that has an end on this date. Two visits that have both begun may have done so
// before their gap was entered.
fn keeps_gaps(state: State, calendar: Calendar, id: Str, date: Date) -> Bool {
  person = state.people.get(id) else return true
  days = [day_before(date), date, day_after(date)].map(it => state.day_of(id, it))
  for gap in person.gaps {
    day_pairs: List<(Size, Size)> = if gap.overnight { [(0, 1), (1, 2)] } else { [(1, 1)] }
    for (from_day, to_day) in day_pairs {
      from = days[from_day].visit(gap.from) else continue
      to = days[to_day].visit(gap.to) else continue
      if from.has_begun(calendar, person) and to.has_begun(calendar, person) { continue }
      if from.cover is :booked(first)
          and to.cover is :booked(next)
          and not gap.pause().allows(first.start + from.minutes, next.start) {
        return false
      }
    }
  }

  true
}
