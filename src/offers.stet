// The search for all the starts that a visit could have, whoever comes.
import ./hints { Hints }
import ./home { Booking, Home, Team, new_faces }
import ./openings { first_start }
import ./rota { Rota, VisitId }
import ./spacing { Window }

// A team, and the starts at which it could make a visit.
pub data Offer { team: Team, starts: Window }

// Returns offers that between them have each start in `window` at which the visit has an opening
// with no more strangers than `plain`, and that takes no more places from later days' helpers. Nor
// does it move tomorrow's bookings, any further than `tolerated` would. The window has to keep the
// visit's gaps.
pub fn offers_for(
  rota: Rota,
  hints: Hints,
  id: VisitId,
  window: Window,
  plain: Booking,
  tolerated: Booking?,
) -> List<Offer> {
  (home, stop, size) = (rota.homes[id.home], rota.stop(id), rota.visit(id).team_size)
  allowance = Allowance(home, id.visit, hints.homes[id.home].regulars, plain.team)
  var offers = List<Offer>()
  var rest = home.free_starts(id.visit, window.overlap(hints.steady_starts(id, tolerated)))

  // On a busy day these are few, which saves trying everyone for each lead.
  var partners = if size == 1 { List<Size>() } else { allowance.pool(rota, home, 1) }
  partners.retain(helper => can_come(rota, id, helper, rest))
  for lead in allowance.pool(rota, home, size) {
    if rest.is_empty() { break }
    if not can_come(rota, id, lead, rest) { continue }

    alone = Team { lead }
    var left = hints.in_time(stop, lead, rota.rounds[lead].free_starts(stop, rest), tolerated)
    if size == 1 {
      if allowance.covers(home, alone) and not left.is_empty() {
        rest = rest.minus(left)
        offers.push(Offer { team: alone, starts: left })
      }

      continue
    }

    allowed = allowance.after(home, alone).pool(rota, home, 1)
    for partner in if allowed.size < partners.size { allowed[..] } else { partners[..] } {
      if left.is_empty() { break }
      team = Team { lead, partner }
      if partner == lead or not can_come(rota, id, partner, left) { continue }
      if not allowance.covers(home, team) { continue }

      starts = hints.in_time(stop, partner, rota.rounds[partner].free_starts(stop, left), tolerated)
      if starts.is_empty() { continue }
      left = left.minus(starts)
      rest = rest.minus(starts)
      offers.push(Offer { team, starts })
    }
  }

  offers
}

fn can_come(rota: Rota, id: VisitId, helper: Size, window: Window) -> Bool {
  first_start(rota, id, Team { lead: helper }, window) is not none
}

// A team may have so many `strangers`, and take so many `places` besides those of `faces`.
data Allowance { strangers: Int, faces: List<Size>, places: Int }

// The `regulars` keep their places in the limit, apart from as many as `plain` would take.
fn Allowance.new(home: Home, visit: Size, regulars: [Size], plain: Team) -> Allowance {
  (strangers, faces) = (home.strangers_in(plain), home.faces_without(visit))
  expected = Set.of(faces + regulars).keys()
  places = home.max_faces - expected.size
  if new_faces(expected, plain) <= places {
    return Allowance { strangers, faces: expected, places }
  }

  kept = faces + regulars.filter(helper => plain.has(helper))
  Allowance { strangers, places: new_faces(kept, plain), faces: kept }
}

fn Allowance.after(self, home: Home, team: Team) -> Allowance {
  Allowance {
    ..self,
    strangers: @strangers - home.strangers_in(team),
    places: @places - new_faces(@faces, team),
  }
}

fn Allowance.covers(self, home: Home, team: Team) -> Bool {
  home.strangers_in(team) <= @strangers and new_faces(@faces, team) <= @places
}

// Each team of `size` that it covers has one of these helpers. Those who are coming anyway go
// first.
fn Allowance.pool(self, rota: Rota, home: Home, size: Int) -> List<Size> {
  if @places < size { return copy @faces }
  @faces + if @strangers < size { copy home.familiar } else { rota.helpers() }
}

// The part of `window` that's on offer.
pub fn offered_starts(offers: [Offer], window: Window) -> Window {
  var rest = copy window
  for offer in offers { rest = rest.minus(offer.starts) }
  window.minus(rest)
}
