// Small days for the planner's tests. Times are minutes after midnight.
import ./hints { Hints, HomeHints }
import ./home { Booking, Home, Team, Visit }
import ./round { Round }
import ./spacing { Link, Minutes, Pause, Span, Window }

// A helper who does meals, and works from `from` until `until`.
pub fn working(from: Minutes, until: Minutes) -> Round {
  Round([:meal], [Span { start: -10_000, end: from }, Span { start: until, end: 10_000 }])
}

// A meal of 30 minutes.
pub fn meal(earliest: Minutes, latest: Minutes, team_size: Int = 1) -> Visit {
  Visit { care: :meal, length: 30, window: Window { earliest, latest }, team_size }
}

pub fn gap(from: Size, to: Size, min: Minutes, max: Minutes) -> Link {
  Link { from, to, length: 30, pause: Pause { min, max } }
}

// A home that takes ten minutes to get to.
pub fn home_with(
  visits: [Visit],
  familiar: [Size] = [],
  links: [Link] = [],
  max_helpers: Int = 9,
) -> Home {
  Home(
    copy visits,
    copy links,
    travel: 10,
    familiar: copy familiar,
    met: [],
    max_helpers: max_helpers,
  )
}

pub fn by(lead: Size, start: Minutes) -> Booking { Booking { start, team: Team { lead } } }

pub fn by_pair(lead: Size, partner: Size, start: Minutes) -> Booking {
  Booking { start, team: Team { lead, partner } }
}

// Hints for a day whose bookings were these, home by home.
pub fn hints_for(homes: [Home], was: [List<Booking?>] = []) -> Hints {
  Hints {
    homes: List.filled_by(homes.size, at => HomeHints {
      was: if was.is_empty() { homes[at].bookings } else { was[at] },
    }),
  }
}
