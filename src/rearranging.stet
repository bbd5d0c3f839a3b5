// Goes ahead without room where that takes a change to several visits at once: to move others out
// of an uncovered visit's way, or to hand back all of a stranger's. The planner works these out as
// usual, on a copy of the day in which one person's visits have more starts.
import ./day_input { DayInput }
import ./going_ahead { Leeway, try_bookings }
import ./home { Booking, Home }
import ./making_room { make_room_for, set_windows }
import ./rota { Rota, VisitId }
import ./spacing { Window }
import ./stand_ins { hand_back }
import ./state { State }

// Works on these homes in the first of `days`. Returns whether anything changed.
pub fn rearrange(
  edit state: State,
  edit days: [DayInput],
  homes: [(Size, List<Leeway>)],
  edit moves_left: Int,
) -> Bool {
  var trial = copy days[0].rota, has_changed = false
  for (home, leeways) in homes {
    for attempt in attempts(days[0].rota.homes[home], leeways) {
      if not reaches_goal(edit trial, days[0], home, attempt, edit moves_left) { continue }
      bookings = differences(days[0].rota, trial)
      giving_way = leeways.flat_map(it => copy it.giving_way)
      is_made = try_bookings(edit state, edit days, bookings, giving_way)
      trial = copy days[0].rota
      if is_made {
        has_changed = true
        break
      }
    }
  }

  has_changed
}

type Goal = cover(Size) | hand_back

// Something to try for a home, and the windows that its visits have for that.
data Attempt { goal: Goal, windows: List<Window> }

// An uncovered visit gives up its own room before any other does, and a stranger's visit gives it
// up only if it has gone ahead already.
fn attempts(home: Home, leeways: [Leeway]) -> List<Attempt> {
  held = List<Size>.filled_by(leeways.size, it => it).filter(it => leeways[it].is_held())
  booked = held.filter(it => home.bookings[it] is not none)
  gone_ahead = held.filter(
    it => home.bookings[it] is some(booking) and not leeways[it].room.has(booking.start)
  )

  var goals = List<(Goal, List<Size>)>()
  if not gone_ahead.is_empty() and not Set.of(home.familiar).has_all(Set.of(home.faces)) {
    goals.push((:hand_back, gone_ahead))
  }

  for visit, booking in home.bookings {
    if booking is not none { continue }
    if held.has(visit) { goals.push((:cover(visit), [visit])) }
    if not booked.is_empty() { goals.push((:cover(visit), booked + [visit])) }
  }

  goals.map(((goal, widened)) => Attempt {
    goal,
    windows: List.filled_by(leeways.size, it => {
      window = home.visits[it].window
      if not widened.has(it) { return window }
      window.joined(leeways[it].widest).overlap(leeways[it].allowed)
    }),
  })
}

// `trial` is a copy of the day's rota, and stays one if this returns false.
fn reaches_goal(
  edit trial: Rota,
  day: DayInput,
  home: Size,
  attempt: Attempt,
  edit moves_left: Int,
) -> Bool {
  if attempt.goal is :cover(_) and moves_left <= 0 { return false }

  set_windows(edit trial, home, attempt.windows)
  var moves = 0
  is_reached = match attempt.goal {
    :cover(visit) => make_room_for(edit trial, day.hints, VisitId { home, visit }, edit moves)
    :hand_back => hand_back(edit trial, day.hints, home)
  }

  moves_left -= moves
  if not is_reached {
    set_windows(edit trial, home, day.rota.homes[home].visits.map(it => it.window))
  }

  is_reached
}

fn differences(was: Rota, now: Rota) -> List<(VisitId, Booking)> {
  var found = List<(VisitId, Booking)>()
  for home in 0..now.homes.size {
    for visit, booking in now.homes[home].bookings {
      id = VisitId { home, visit }
      if booking is some(it) and was.booking(id) != it { found.push((id, it)) }
    }
  }

  found
}
