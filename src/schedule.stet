// What is stored about particular dates: the visits of a booked day, helpers' absences and
// people's stays.
import ./calendar { Calendar }
import ./care { Care, Person, TeamSize, TravelTime, VisitLength, VisitName }
import ./planner { Reason }
import ./spacing { Minutes, Window }

// `helpers` are their ids, in order.
pub data Staffing { start: Minutes, helpers: List<Text> }

// Why a visit isn't wanted.
pub type Cancellation = called_off | away

pub type Cover = booked(Staffing) | uncovered(Reason) | cancelled(Cancellation)

// One visit on one date. It repeats what the person's plan said, since that may change later.
pub data DayVisit {
  name: VisitName,
  care: Care,
  minutes: VisitLength,
  team_size: TeamSize,
  window: Window,
  travel_minutes: TravelTime? = none,  // none if it was last planned before this was stored
  pinned_start: Minutes? = none,       // where a coordinator has moved it to
  // A start that it was given or left at so as to cover a visit overnight, and may keep, though it
  // doesn't leave room for a whole timetable on the next day.
  extra_start: Minutes? = none,
  // Whether it's booked at a start that leaves tomorrow's visits no room, so that it, or another of
  // the day's visits, isn't missed.
  leaves_no_room: Bool = false,
  cover: Cover,
}
  where cover is not :booked(it)
    or (it.helpers.size == team_size and Set.of(it.helpers).size == team_size)

pub fn DayVisit.staffing(self) -> Staffing? {
  if @cover is :booked(it) { it } else { none }
}

// How long its helpers need to get there. An edit to the person doesn't change that once they've
// set out.
pub fn DayVisit.travel(self, person: Person) -> Minutes {
  @travel_minutes else person.travel_minutes
}

// Whether it's under way or over, which is from when its helpers have to set out.
pub fn DayVisit.has_begun(self, calendar: Calendar, person: Person) -> Bool {
  @cover is :booked(it) and it.start < calendar.earliest_arrival(@travel(person))
}

// All of one person's visits on one date.
pub data PersonDay { visits: List<DayVisit> = [] }

pub fn PersonDay.visit(self, name: Str) -> read DayVisit? {
  @visits.first_where(it => it.name == name)
}

// A pin lapses if the visit's window or the person's stays have since ruled out that start.
pub fn PersonDay.pinned_start(self, name: Str, window: Window) -> Minutes? {
  start = try @visit(name)?.pinned_start
  if window.has(start) { start } else { none }
}

// The ids of the helpers who are booked. One may come more than once.
pub fn PersonDay.helpers(self) -> List<Text> {
  @visits.flat_map(visit => visit.staffing()?.helpers else [])
}

pub data Absence { helper: Text, from: Minutes, until: Minutes } where from < until

// Whether this keeps one of the visit's helpers from any part of it.
pub fn Absence.prevents(self, visit: DayVisit) -> Bool {
  visit.staffing() is some(it)
    and it.helpers.has(@helper)
    and @from < it.start + visit.minutes
    and it.start < @until
}

// A time that a person spends away from home. It's open-ended if it has no `until`.
pub data Stay { from: Minutes, until: Minutes? } where until is not some(end) or from < end

// Whether any part of a visit from `start` would fall in this stay.
pub fn Stay.overlaps(self, start: Minutes, length: Minutes) -> Bool {
  @from < start + length and (@until is not some(end) or start < end)
}
