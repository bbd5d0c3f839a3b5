// Works out all that follows from a change to one person's bookings. Time that it frees may go to
// someone else that day, and each visit that changes can affect its person's later days, through
// their overnight gaps, who is familiar and their limit. Only those people are planned again, since
// a large agency may have thousands of changes to try.
import ./day_input { DayInput }
import ./day_output { store_visits }
import ./planner { keep_bookings, settle_around }
import ./state { State }

// `days` are planned as `before` has them, and `draft` differs from it in the bookings of one home.
// Brings `days` and `draft` into line with those bookings. But if a visit would lose its cover, it
// returns false and leaves `days` as they were.
pub fn follow_through(edit days: [DayInput], before: State, edit draft: State, home: Size) -> Bool {
  var homes = Set.of([home])
  for at in 0..days.size {
    if not settle_day(edit days[..=at], edit draft, edit homes) {
      for undone in 0..=at {
        _ = read_again(edit days[..=undone], before, homes.keys())
          else panic("the helpers could make these rounds before")
      }

      return false
    }
  }

  true
}

// Settles and stores the last of `days`, and adds to `homes` any others that change. Returns false
// if a visit loses its cover.
fn settle_day(edit days: [DayInput], edit draft: State, edit homes: Set<Size>) -> Bool {
  affected = homes.keys()
  freed = read_again(edit days, draft, affected) else return false
  edit day = days[days.size - 1]
  homes.add_all(settle_around(edit day.rota, day.hints, affected, freed))
  for id in affected.flat_map(home => day.rota.visits_of(home)) {
    if day.hints.was(id) is not none and day.rota.booking(id) is none { return false }
  }

  for home in homes { store_visits(edit draft, day, home) }
  true
}

// Gives these homes, on the last of `days`, the bookings that `state` has for them, where they fit.
// Returns the helpers who may have more time than they had, or none if one can no longer get from
// their last visit of the day before to someone else's.
fn read_again(edit days: [DayInput], state: State, homes: [Size]) -> List<Size>? {
  at = days.size - 1
  ids = homes.flat_map(home => days[at].rota.visits_of(home))
  were = ids.map(id => days[at].rota.booking(id))
  for home in homes { days[at].read_again(state, home) }

  var freed = List<Size>()
  if at > 0 { freed = try days[at].rota.follow_on(days[at - 1].rota) }

  edit day = days[at]
  keep_bookings(edit day.rota, day.hints, ids)
  for i, id in ids {
    if were[i] is some(was) and day.rota.booking(id) != was { freed.append(was.team.members()) }
  }

  freed
}
