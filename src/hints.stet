// The planner's preferences: which visit goes first, and which time and helpers it would like. A
// mistake here makes a worse plan, but can't break a rule.
import ./home { Booking }
import ./openings { Wish }
import ./rota { Rota, VisitId }
import ./round { Stop, TimedStop }
import ./spacing { Minutes, Window }

// `was` has each visit's last booking, and `regulars` are the helpers who are booked for this
// person later in the week. `without_room` are the visits whose bookings left tomorrow's no room.
pub data HomeHints {
  was: List<Booking?>,
  regulars: List<Size> = [],
  without_room: List<Size> = [],
  usual: Map<Size, Minutes> = Map(),  // by visit, for those that have a usual time
  // For each visit, the starts that keep its gaps to tomorrow's bookings. Only a home that has a
  // usual time has these.
  steady: List<Window> = [],
}

// `early_stops` are tomorrow's stops that a helper may have to set out for today, by helper. They
// too are known only if someone has a usual time.
pub data Hints { homes: List<HomeHints>, early_stops: Map<Size, List<TimedStop>> = Map() }

pub fn Hints.was(self, id: VisitId) -> Booking? { @homes[id.home].was[id.visit] }

pub fn Hints.usual(self, id: VisitId) -> Minutes? { @homes[id.home].usual.get(id.visit) }

// The starts that keep the visit's gaps to tomorrow's bookings, or miss them by no more than
// `tolerated` does.
pub fn Hints.steady_starts(self, id: VisitId, tolerated: Booking?) -> Window {
  steady = @homes[id.home].steady[id.visit]
  steady.joined(Window.at(tolerated?.start else return steady))
}

// The starts in `window` that let the helper get to their visits after midnight, or make them no
// later than `tolerated` does.
pub fn Hints.in_time(
  self,
  stop: Stop,
  helper: Size,
  take window: Window,
  tolerated: Booking?,
) -> Window {
  for next in @early_stops.get(helper) else return window {
    if next.stop.home == stop.home { continue }
    var latest = next.start - next.stop.travel - stop.length
    if tolerated is some(it) and it.team.has(helper) { latest = max(latest, it.start) }
    window = window.within(window.earliest, latest)
  }

  window
}

// Whether all of tomorrow's bookings could stay after this one, or would move no further than after
// `tolerated`.
pub fn Hints.is_steady(
  self,
  rota: Rota,
  id: VisitId,
  booking: Booking,
  tolerated: Booking? = none,
) -> Bool {
  @steady_starts(id, tolerated).has(booking.start)
    and booking.team.members().all(
      helper => not @in_time(rota.stop(id), helper, Window.at(booking.start), tolerated).is_empty()
    )
}

// Returns every visit. Those that were promised come first, then those that need two helpers, and
// then those that can wait the least.
pub fn Hints.in_order(self, rota: Rota) -> List<VisitId> {
  claim every id: VisitId {
    if rota.has(id) { result.has(id) }
  }

  var ids = List<VisitId>()
  for home in 0..rota.homes.size {
    for visit in 0..rota.homes[home].visits.size {
      invariant every id: VisitId {
        if rota.has(id) and (id.home < home or (id.home == home and id.visit < visit)) {
          ids.has(id)
        }
      }

      ids.push(VisitId { home, visit })
    }
  }

  ids.sort_by(id => (@was(id) is none, -rota.visit(id).team_size, rota.visit(id).window.latest))
  ids
}

// A visit would like to stay as it was, or else to be as early as leaves room for the others.
pub fn Hints.wish(self, rota: Rota, id: VisitId) -> Wish {
  room = room_for(rota, id)
  was = rota.booking(id) else @was(id)
  Wish {
    start: was?.start else room.earliest,
    room,
    team: was?.team,
    regulars: @homes[id.home].regulars,
  }
}

// Returns the starts that leave room for the person's visits that are still to be booked.
fn room_for(rota: Rota, id: VisitId) -> Window {
  home = rota.homes[id.home]
  var windows = home.starts_left()
  windows[id.visit] = home.visits[id.visit].window
  if spacing.narrowed_among_possible(windows, home.links) is some(narrow) {
    narrow[id.visit]
  } else {
    windows[id.visit]
  }
}
