// Hands all of a stranger's visits to one familiar helper. They may not be able to go one at a
// time, since the gaps between them hold each in place, and the person may have no room in their
// limit for both helpers at once.
import ./hints { Hints }
import ./home { Booking, Team }
import ./making_room { lift, put_back }
import ./openings { familiar_candidates, first_start }
import ./rota { Rota, VisitId }
import ./spacing { Link, Minutes, Pause, Window }

// Replaces one of the home's strangers. Returns false, with nothing changed, if none can be.
pub fn hand_back(edit rota: Rota, hints: Hints, home: Size) -> Bool {
  claim rota.has_terms_of(old rota)

  for stranger in copy rota.homes[home].faces {
    if rota.homes[home].familiar.has(stranger) { continue }
    ids = rota.visits_of(home)
      .filter(id => rota.booking(id) is some(it) and it.team.has(stranger))
      .sorted_by(id => rota.booking(id)?.start else panic("it's booked"))

    // A single visit is the planner's own job.
    if ids.size > 1 and replace_stranger(edit rota, hints, ids, stranger) { return true }
  }

  false
}

// `ids` are all of the stranger's visits to one person, in order of time.
fn replace_stranger(edit rota: Rota, hints: Hints, ids: [VisitId], stranger: Size) -> Bool {
  claim rota.has_terms_of(old rota)

  able = rota.homes[ids[0].home].familiar.filter(helper => ids.all(id => rota.has_time(id, helper)))
  if able.is_empty() { return false }

  wish = hints.wish(rota, ids[0])
  lifted = lift(edit rota, ids)
  for helper in familiar_candidates(rota, ids[0], wish) {
    if not able.has(helper) or lifted.any(((_, was)) => was.team.has(helper)) { continue }
    wanted =
      lifted.map(((id, was)) => (id, Booking { ..was, team: was.team.replacing(stranger, helper) }))
    if closest_bookings(rota, wanted) is some(found) {
      put_back(edit rota, found)
      return true
    }
  }

  put_back(edit rota, lifted)
  false
}

// Returns starts for these unbooked visits that keep their teams and their order. Each is as close
// to the one that's wanted as the visits before it allow.
fn closest_bookings(rota: Rota, wanted: [(VisitId, Booking)]) -> List<(VisitId, Booking)>? {
  links = links_among(rota, wanted.map(((id, _)) => id))
  var windows = wanted.map(((id, _)) => rota.homes[id.home].window_for(id.visit))
  var starts = try earliest_starts(rota, wanted, links, windows)
  for at, (_, booking) in wanted {
    // No start that's less than `near` from the wanted one will do.
    var near = 0
    while near < (starts[at] - booking.start).abs() {
      reach = (near + (starts[at] - booking.start).abs()) / 2
      var closer = copy windows
      closer[at] = windows[at].within(booking.start - reach, booking.start + reach)
      if earliest_starts(rota, wanted, links, closer) is some(found) {
        starts = found
      } else {
        near = reach + 1
      }
    }

    windows[at] = Window.at(starts[at])
  }

  List.filled_by(wanted.size, at => (wanted[at].0, Booking { ..wanted[at].1, start: starts[at] }))
}

// The gaps among one person's visits, by their positions in `ids`, and links that keep that order.
fn links_among(rota: Rota, ids: [VisitId]) -> List<Link> {
  gaps = rota.homes[ids[0].home].links.filter_map(link => Link {
    ..link,
    from: try ids.find_where(id => id.visit == link.from),
    to: try ids.find_where(id => id.visit == link.to),
  })

  gaps + List.filled_by(ids.size - 1, at => Link {
    from: at,
    to: at + 1,
    length: rota.visit(ids[at]).length,
    pause: Pause { min: 0, max: none },
  })
}

// Returns the earliest timetable that keeps the links, and in which each team is free. It rules out
// only starts that are in no such timetable, and so finds one if there is any.
fn earliest_starts(
  rota: Rota,
  wanted: [(VisitId, Booking)],
  links: [Link],
  take windows: List<Window>,
) -> List<Minutes>? {
  loop {
    linked = try spacing.narrowed(windows, links)
    windows = copy linked
    for at, (id, booking) in wanted {
      first = try first_start(rota, id, booking.team, windows[at])
      windows[at] = windows[at].within(first, windows[at].latest)
    }

    if windows == linked { return windows.map(window => window.earliest) }
  }
}
