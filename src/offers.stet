// The search for all the starts that a visit could have, whoever comes.
import ./home { Booking, Team, new_faces }
import ./openings { first_start }
import ./rota { Rota, VisitId }
import ./spacing { Window }

// A team, and the starts at which it could make a visit.
pub data Offer { team: Team, starts: Window }

// Returns offers that between them have each start in `window` at which the visit has an opening
// with no more strangers than `plain`. The window has to keep the visit's gaps.
pub fn offers_for(rota: Rota, id: VisitId, window: Window, plain: Booking) -> List<Offer> {
  (home, size) = (rota.homes[id.home], rota.visit(id).team_size)
  faces = home.faces_without(id.visit)
  (strangers, places) = (home.strangers_in(plain.team), home.max_faces - faces.size)
  var offers = List<Offer>(), rest = home.free_starts(id.visit, window)
  for lead in pool(rota, id, faces, size, strangers, places) {
    if rest.is_empty() { break }
    alone = Team { lead }
    if first_start(rota, id, alone, rest) is none { continue }

    teams = if size == 1 {
      [alone]
    } else {
      pool(
        rota,
        id,
        faces,
        1,
        strangers - home.strangers_in(alone),
        places - new_faces(faces, alone),
      ).map(partner => Team { lead, partner })
    }

    for team in teams {
      is_allowed = team.size() == size
        and home.strangers_in(team) <= strangers
        and new_faces(faces, team) <= places
      if not is_allowed or first_start(rota, id, team, rest) is none { continue }

      var starts = copy rest
      for helper in team.members() {
        starts = rota.rounds[helper].free_starts(rota.stop(id), starts)
      }

      rest = rest.minus(starts)
      offers.push(Offer { team, starts })
    }
  }

  offers
}

// Any team of `size` has one of these helpers, if it has at most so many `strangers`, and takes at
// most so many `places` besides those of `faces`.
fn pool(
  rota: Rota,
  id: VisitId,
  faces: [Size],
  size: Int,
  strangers: Int,
  places: Int,
) -> List<Size> {
  if places < size { return copy faces }
  faces + if strangers < size { copy rota.homes[id.home].familiar } else { rota.helpers() }
}

// The part of `window` that's on offer.
pub fn offered_starts(offers: [Offer], window: Window) -> Window {
  var rest = copy window
  for offer in offers { rest = rest.minus(offer.starts) }
  window.minus(rest)
}
