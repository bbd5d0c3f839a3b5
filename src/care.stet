// What coordinators enter about helpers, and about the people whom they help.
import json { Json }
import time
import ./calendar { ClockTime, Weekday, minutes_per_day, weekday_of }
import ./spacing { Link, Pause, Window }

pub type Name = Text where 1 <= it.size <= 200

// What a visit is for, and what a helper is qualified to do.
pub type Care = meal | bathing | bedtime
pub Care is Json

pub type Weekdays = List<Weekday> where 1 <= it.size <= 7

// Hours that a helper works every week. A night shift is entered as two, one on each day.
pub data Shift is Json { days: Weekdays = copy Weekday.all, from: ClockTime, until: ClockTime }
  where from.minutes < until.minutes, "must end after it begins"

pub type Skills = List<Care> where it.size <= 3
pub type Shifts = List<Shift> where it.size <= 28

pub data Helper is Json { name: Name, skills: Skills, shifts: Shifts }

const name_letters = ascii_set_where(c => c is 'a'..='z' | '0'..='9' | '-' | '_')

// Gaps and paths refer to a visit by this name, such as "lunch".
pub type VisitName = Text
  where 1 <= it.size <= 40 and it.skip(0, name_letters) == it.size,
    "must be 1 to 40 lower-case letters, digits, hyphens or underscores"

pub type VisitLength = Int where 1 <= it <= minutes_per_day
pub type TeamSize = Int where 1 <= it <= 2

// A visit that a person needs on each of `days`, starting between `earliest` and `latest`.
pub data Need is Json {
  name: VisitName,
  care: Care,
  minutes: VisitLength,
  earliest: ClockTime,
  latest: ClockTime,
  usual: ClockTime? = none,  // the start that they like best
  helpers: TeamSize = 1,
  days: Weekdays = copy Weekday.all,
}
  where earliest.minutes <= latest.minutes, "its latest start can't be before its earliest",
    latest.minutes + minutes <= minutes_per_day, "must end by midnight"

pub fn Need.is_due(self, date: time.Date) -> Bool { @days.has(weekday_of(date)) }

pub type GapLength = Int where 0 <= it <= 2 * minutes_per_day

// The time that has to pass from the end of one visit to the start of another. That's on the same
// day, or on the next if the gap is `overnight`.
pub data Gap is Json {
  from: VisitName,
  to: VisitName,
  min_minutes: GapLength = 0,
  max_minutes: GapLength? = none,
  overnight: Bool = false,
} where min_minutes <= (max_minutes else min_minutes), "its maximum can't be less than its minimum"

pub fn Gap.pause(self) -> Pause { Pause { min: @min_minutes, max: @max_minutes } }

pub const max_daily_visits = 12

pub type Address = Text where it.size <= 500
pub type TravelTime = Int where 0 <= it <= 240
pub type HelperLimit = Int where 1 <= it <= 100
pub type HelperIds = List<Text> where it.size <= 100
pub type Needs = List<Need> where it.size <= max_daily_visits
pub type Gaps = List<Gap> where it.size <= 3 * max_daily_visits

pub data Person is Json {
  name: Name,
  address: Address = "",
  travel_minutes: TravelTime = 15,  // how long a helper needs to get here from another home
  max_helpers: HelperLimit,  // how many different helpers they may meet from Monday to Sunday
  familiar: HelperIds = [],  // helpers whom they knew before any visit was booked here
  visits: Needs,
  gaps: Gaps = [],
}

pub fn Person.has_visit(self, name: Str, date: time.Date) -> Bool {
  @visits.any(need => need.name == name and need.is_due(date))
}

pub fn Person.has_usual_times_in_windows(self) -> Bool {
  @visits.all(need => {
    need.usual is not some(usual) or need.earliest.minutes <= usual.minutes <= need.latest.minutes
  })
}

// Why a person's visits couldn't be booked as they're written, however many helpers there were.
pub type Flaw =
  | usual_outside_window
  | repeated_visit_name
  | gap_names_unknown_visit
  | gaps_cannot_be_kept

pub fn Person.flaw(self) -> Flaw? {
  claim (result == :usual_outside_window) == any need in @visits {
    need.usual is some(usual)
      and (usual.minutes < need.earliest.minutes or usual.minutes > need.latest.minutes)
  }

  if not @has_usual_times_in_windows() { return :usual_outside_window }

  names = Set.of(@visits.map(need => copy need.name))
  if names.size < @visits.size { return :repeated_visit_name }
  if @gaps.any(gap => not names.has(gap.from) or not names.has(gap.to)) {
    return :gap_names_unknown_visit
  }

  // If any timetable could go on for good, so could one that's the same every week.
  if @room_through(Weekday.all, repeats: true) is none { :gaps_cannot_be_kept } else { none }
}

// Returns, for each of `visits`, the starts that leave room for all the others on this day and on
// the next, in minutes after midnight. Returns none if the gaps can't be kept.
pub fn Person.room_on(self, day: Weekday) -> List<Window>? {
  room = try @room_through([day, Weekday.all[(Int(day) + 1) % 7]], repeats: false)
  copy room[..@visits.size]
}

// The same for each visit on each of a run of days, from the first day's midnight. If the run
// `repeats`, its last night leads into its first day.
fn Person.room_through(self, days: [Weekday], repeats: Bool) -> List<Window>? {
  var windows = List<Window>()
  for offset in 0..days.size {
    midnight = offset * minutes_per_day
    for need in @visits {
      windows.push(Window {
        earliest: midnight + need.earliest.minutes,
        latest: midnight + need.latest.minutes,
      })
    }
  }

  spacing.narrowed(windows, @links_through(days, repeats))
}

// The gaps of a run of days. They refer to a list that has all of `visits` for each day in turn.
pub fn Person.links_through(self, days: [Weekday], repeats: Bool) -> List<Link> {
  var links = List<Link>()
  for offset in 0..days.size {
    for gap in @gaps {
      wraps = repeats and gap.overnight and offset == days.size - 1
      next_offset = if wraps { 0 } else if gap.overnight { offset + 1 } else { offset }
      next_day = days.get(next_offset) else continue
      from =
        @visits.find_where(it => it.name == gap.from and it.days.has(days[offset])) else continue
      to = @visits.find_where(it => it.name == gap.to and it.days.has(next_day)) else continue
      links.push(Link {
        from: offset * @visits.size + from,
        to: next_offset * @visits.size + to,
        length: @visits[from].minutes - if wraps { days.size * minutes_per_day } else { 0 },
        pause: gap.pause(),
      })
    }
  }

  links
}
