// The planner's preferences: which visit goes first, and which time and helpers it would like. A
// mistake here makes a worse plan, but can't break a rule.
import ./home { Booking, Team }
import ./openings { Wish }
import ./rota { Rota, VisitId }
import ./round { TimedStop }
import ./spacing { Minutes, Window }

// `was` has each visit's last booking, and `regulars` are the helpers who are booked for this
// person later in the week. `without_room` are the visits whose bookings left tomorrow's no room.
pub data HomeHints {
  was: List<Booking?>,
  regulars: List<Size> = [],
  without_room: List<Size> = [],
  usual: Map<Size, Minutes> = Map(),  // by visit, for those that have a usual time
  // For each visit, the starts that keep its gaps to tomorrow's bookings. Only a home that has a
  // usual time has these.
  steady: List<Window> = [],
}

// `early_stops` are tomorrow's stops that a helper may have to set out for today, by helper. They
// too are known only if someone has a usual time.
pub data Hints { homes: List<HomeHints>, early_stops: Map<Size, List<TimedStop>> = Map() }

pub fn Hints.was(self, id: VisitId) -> Booking? { @homes[id.home].was[id.visit] }

pub fn Hints.usual(self, id: VisitId) -> Minutes? { @homes[id.home].usual.get(id.visit) }

// The starts in `window` after which all of tomorrow's bookings could stay as they are, if this
// team makes the visit.
pub fn Hints.steady_starts(self, rota: Rota, id: VisitId, team: Team, window: Window) -> Window {
  var latest = window.latest
  for helper in team.members() {
    for next in @early_stops.get(helper) else continue {
      if next.stop.home == id.home { continue }
      latest = min(latest, next.start - next.stop.travel - rota.visit(id).length)
    }
  }

  window.within(window.earliest, latest).overlap(@homes[id.home].steady[id.visit])
}

// Returns every visit. Those that were promised come first, then those that need two helpers, and
// then those that can wait the least.
pub fn Hints.in_order(self, rota: Rota) -> List<VisitId> {
  claim every id: VisitId {
    if rota.has(id) { result.has(id) }
  }

  var ids = List<VisitId>()
  for home in 0..rota.homes.size {
    for visit in 0..rota.homes[home].visits.size {
      invariant every id: VisitId {
        if rota.has(id) and (id.home < home or (id.home == home and id.visit < visit)) {
          ids.has(id)
        }
      }

      ids.push(VisitId { home, visit })
    }
  }

  ids.sort_by(id => (@was(id) is none, -rota.visit(id).team_size, rota.visit(id).window.latest))
  ids
}

// A visit would like to stay as it was, or else to be as early as leaves room for the others.
pub fn Hints.wish(self, rota: Rota, id: VisitId) -> Wish {
  room = room_for(rota, id)
  was = rota.booking(id) else @was(id)
  Wish {
    start: was?.start else room.earliest,
    room,
    team: was?.team,
    regulars: @homes[id.home].regulars,
  }
}

// Returns the starts that leave room for the person's visits that are still to be booked.
fn room_for(rota: Rota, id: VisitId) -> Window {
  home = rota.homes[id.home]
  var windows = home.starts_left()
  windows[id.visit] = home.visits[id.visit].window
  if spacing.narrowed_among_possible(windows, home.links) is some(narrow) {
    narrow[id.visit]
  } else {
    windows[id.visit]
  }
}
