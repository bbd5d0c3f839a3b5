// Works out all that follows from a change to a few people's bookings. Time that it frees may go to
// someone else that day, and each visit that changes can affect its person's later days, through
// their overnight gaps, who is familiar and their limit. Only those people are planned again, since
// a large agency may have thousands of changes to try.
import ./day_input { DayInput }
import ./day_output { store_visits }
import ./planner { keep_bookings, settle_around }
import ./schedule { PersonDay }
import ./state { State }

// The homes that a change has reached, each with its stored days as they were before. A copy of the
// whole State would take longer with each edit that the transaction has made.
type Reached = Map<Size, List<PersonDay>>

// Why a change was undone: `loser` would have lost a visit on the day at position `day`. It's none
// if a helper couldn't have got there from their last visit of the day before. `rebooked` has, for
// each day so far, the homes in which the change made a better opening.
pub data Setback { day: Size, loser: Size?, rebooked: List<Set<Size>> }

// Has `change` edit these homes' stored bookings on the first two days, and brings `state` and
// `days` into line with them. If a visit would lose its cover, this changes nothing, and says why.
pub fn try_change(
  edit state: State,
  edit days: [DayInput],
  homes: [Size],
  change: fn(edit State, [DayInput]),
) -> Setback? {
  var reached = Map.of(homes, home => (home, stored_days(state, days, home)))
  var rebooked = List<Set<Size>>()
  change(edit state, days)
  for at in 0..days.size {
    match settle_day(edit state, edit days, at, edit reached, edit rebooked) {
      :settled => {}

      // All that a day passes on to the next is in its rota.
      :unchanged => if at > 0 { break }
      :lost(loser) => {
        undo(edit state, edit days, at, reached)
        return Setback { day: at, loser, rebooked }
      }
    }
  }

  none
}

fn stored_days(state: State, days: [DayInput], home: Size) -> List<PersonDay> {
  days.map(day => state.day_of(day.people[home].id, day.date()))
}

type Outcome = settled | unchanged | lost(Size?)

// Settles and stores one day, unless a visit loses its cover.
fn settle_day(
  edit state: State,
  edit days: [DayInput],
  at: Size,
  edit reached: Reached,
  edit rebooked: List<Set<Size>>,
) -> Outcome {
  homes = reached.keys()
  changed = read_again(state, edit days, at, homes) else return :lost(none)
  rebooked.push(settle_around(edit days[at].rota, days[at].hints, changed.homes, changed.freed))
  for home in rebooked[at] {
    if not reached.has(home) { reached[home] = stored_days(state, days, home) }
  }

  day = days[at]
  for id in homes.flat_map(home => day.rota.visits_of(home)) {
    if day.hints.was(id) is not none and day.rota.booking(id) is none { return :lost(id.home) }
  }

  for home, _ in reached { store_visits(edit state, day, home) }
  if changed.homes.is_empty() and changed.freed.is_empty() { :unchanged } else { :settled }
}

// `last` is the last of the days whose rota has changed.
fn undo(edit state: State, edit days: [DayInput], last: Size, reached: Reached) {
  for home, were in reached {
    for at, day in days { state.put_day(day.people[home].id, day.date(), were[at]) }
  }

  for at in 0..=last {
    _ = read_again(state, edit days, at, reached.keys())
      else panic("the helpers could make these rounds before")
  }
}

// The homes that aren't as they were, and the helpers who may have more time than they had.
data Difference { homes: List<Size>, freed: List<Size> }

// Gives these homes the bookings that `state` has for them on one day, where they fit. Returns none
// if a helper can no longer get from their last visit of the day before to someone else's.
fn read_again(state: State, edit days: [DayInput], at: Size, homes: [Size]) -> Difference? {
  were = homes.map(home => copy days[at].rota.homes[home])
  for home in homes { days[at].read_again(state, home) }

  var difference = Difference { homes: [], freed: [] }
  if at > 0 {
    difference.freed = try days[at].rota.follow_on(days[at - 1].rota)
  }

  edit day = days[at]
  keep_bookings(edit day.rota, day.hints, homes.flat_map(home => day.rota.visits_of(home)))
  for i, home in homes {
    now = day.rota.homes[home]
    if now != were[i] { difference.homes.push(home) }
    difference.freed.append(now.freed_since(were[i].bookings))
  }

  difference
}
