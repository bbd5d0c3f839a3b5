// The search for an opening for one visit, with as few strangers as possible.
import ./home { Booking, Home, Team, new_faces }
import ./rota { Rota, VisitId }
import ./spacing { Minutes, Window }

// What decides between openings that have equally many strangers. None of it is a rule.
pub data Wish {
  start: Minutes,
  room: Window,               // the starts that leave room for the person's other visits
  team: Team? = none,         // who was to come
  regulars: List<Size> = [],  // who is booked for the person later in the week
}

// Returns an opening that has the fewest strangers, or none if all have more than `max_strangers`.
pub fn best_opening(rota: Rota, id: VisitId, wish: Wish, max_strangers: Int = 2) -> Booking? {
  require rota.has(id), max_strangers >= 0
  claim if result is some(best) {
    rota.is_opening(id, best) and rota.homes[id.home].strangers_in(best.team) <= max_strangers
  }

  claim every other: Booking {
    if rota.is_opening(id, other)
        and rota.homes[id.home].strangers_in(other.team) <= max_strangers {
      result is some(best)
        and rota.homes[id.home].strangers_in(best.team)
          <= rota.homes[id.home].strangers_in(other.team)
    }
  }

  fewest_strangers(rota, scope_for(rota, id), wish, max_strangers)
}

// The same, but only of the openings that leave room for the person's other visits.
pub fn best_opening_in_room(
  rota: Rota,
  id: VisitId,
  wish: Wish,
  max_strangers: Int = 2,
) -> Booking? {
  require rota.has(id), max_strangers >= 0
  claim if result is some(best) { rota.is_opening(id, best) }

  scope = scope_for(rota, id)
  fewest_strangers(
    rota,
    Scope { ..scope, window: scope.window.overlap(wish.room) },
    wish,
    max_strangers,
  )
}

// The best opening that the visit would have if its window and its gaps allowed just `window`, and
// the helpers in `reserved` each had one of the places in the person's limit.
pub fn best_opening_within(
  rota: Rota,
  id: VisitId,
  window: Window,
  reserved: [Size],
  wish: Wish,
  max_strangers: Int = 2,
) -> Booking? {
  require rota.has(id), max_strangers >= 0

  fewest_strangers(rota, scope_within(rota, id, window, reserved), wish, max_strangers)
}

// Returns the first opening in `window` of each team that has the fewest strangers, or of the first
// `limit` such teams. A team's lead is the helper with the lower number.
pub fn teams_within(rota: Rota, id: VisitId, window: Window, limit: Int) -> List<Booking> {
  require rota.has(id)

  home = rota.homes[id.home]
  scope = scope_within(rota, id, window, [])
  wish = Wish { start: window.earliest, room: window }
  best = fewest_strangers(rota, scope, wish, 2) else return []
  strangers = home.strangers_in(best.team)
  helpers = candidates(
    rota,
    scope,
    if strangers == 0 { copy home.familiar } else { rota.helpers() },
    wish,
  ).sorted()
  var found = List<Booking>()
  for at, lead in helpers {
    teams = if best.team.partner is none {
      [Team { lead }]
    } else {
      helpers[at + 1..].map(partner => Team { lead, partner })
    }

    for team in teams {
      if found.size >= limit { return found }
      if home.strangers_in(team) == strangers and opening_for(rota, scope, team, wish) is some(it) {
        found.push(it)
      }
    }
  }

  found
}

// The familiar helpers who could make the visit if they had it to themselves, the best first.
pub fn familiar_candidates(rota: Rota, id: VisitId, wish: Wish) -> List<Size> {
  require rota.has(id)

  candidates(rota, scope_for(rota, id), rota.homes[id.home].familiar, wish)
}

fn scope_within(rota: Rota, id: VisitId, window: Window, reserved: [Size]) -> Scope {
  home = rota.homes[id.home]
  faces = Set.of(home.faces_without(id.visit) + reserved).keys()
  Scope { id, window, spare_places: home.max_faces - faces.size, faces }
}

fn fewest_strangers(rota: Rota, scope: Scope, wish: Wish, max_strangers: Int) -> Booking? {
  require rota.has(scope.id), max_strangers >= 0
  claim if result is some(best) {
    is_in_scope(rota, scope, best.team, best.start)
      and rota.homes[scope.id.home].strangers_in(best.team) <= max_strangers
  }

  claim every team: Team, start: Minutes {
    if is_in_scope(rota, scope, team, start)
        and rota.homes[scope.id.home].strangers_in(team) <= max_strangers {
      result is some(best)
        and rota.homes[scope.id.home].strangers_in(best.team)
          <= rota.homes[scope.id.home].strangers_in(team)
    }
  }

  home = rota.homes[scope.id.home]
  if scope.window.is_empty() { return none }

  familiar = candidates(rota, scope, home.familiar, wish)
  if first_opening(rota, scope, familiar, familiar, wish) is some(found) { return found }
  if max_strangers == 0 { return none }

  is_pair = rota.visit(scope.id).team_size == 2
  if is_pair and max_strangers == 1 and familiar.is_empty() { return none }
  everyone = candidates(rota, scope, rota.helpers(), wish)
  if is_pair {
    if first_opening(rota, scope, familiar, everyone, wish) is some(found) { return found }

    // If the familiar helper is the partner, the same two were tried the other way around.
    prove every team: Team, start: Minutes {
      if team.partner is some(partner) and is_in_scope(rota, scope, team, start) {
        is_in_scope(rota, scope, Team { lead: partner, partner: team.lead }, start)
          and home.strangers_in(team) == 2
      }
    }

    if max_strangers == 1 { return none }
  }

  first_opening(rota, scope, everyone, everyone, wish)
}

// Whether the visit would have an opening if the person could meet any number of helpers.
pub fn has_opening_beyond_limit(rota: Rota, id: VisitId) -> Bool {
  window = rota.homes[id.home].window_for(id.visit)
  scope = Scope { id, window, faces: [], spare_places: 2 }
  wish = Wish { start: window.earliest, room: window }
  everyone = candidates(rota, scope, rota.helpers(), wish)
  first_opening(rota, scope, everyone, everyone, wish) is not none
}

// What one search may choose from: a start in `window`, and up to `spare_places` helpers who aren't
// among `faces`.
data Scope { id: VisitId, window: Window, faces: List<Size>, spare_places: Int }

// Whether the person and the whole team could all be there from `start`.
spec fn can_meet(rota: Rota, id: VisitId, team: Team, start: Minutes) -> Bool {
  rota.can_come(id, team.lead, start)
    and (team.partner is not some(partner) or rota.can_come(id, partner, start))
    and rota.homes[id.home].has_room(id.visit, start)
}

spec fn is_in_scope(rota: Rota, scope: Scope, team: Team, start: Minutes) -> Bool {
  can_meet(rota, scope.id, team, start)
    and scope.window.has(start)
    and team.size() == rota.visit(scope.id).team_size
    and team.partner != team.lead
    and new_faces(scope.faces, team) <= scope.spare_places
}

fn scope_for(rota: Rota, id: VisitId) -> Scope {
  require rota.has(id)
  claim result.id == id
  claim every booking: Booking {
    rota.is_opening(id, booking) == is_in_scope(rota, result, booking.team, booking.start)
  }

  home = rota.homes[id.home]
  faces = home.faces_without(id.visit)
  Scope { id, window: home.window_for(id.visit), spare_places: home.max_faces - faces.size, faces }
}

// Returns the first start in `window` at which the team could make the visit.
pub fn first_start(rota: Rota, id: VisitId, team: Team, window: Window) -> Minutes? {
  require rota.has(id)
  claim if result is some(start) { window.has(start) and can_meet(rota, id, team, start) }
  claim if result is none {
    every start: Minutes { not (window.has(start) and can_meet(rota, id, team, start)) }
  }

  if not rota.is_qualified(id, team.lead) { return none }
  if team.partner is some(partner) and not rota.is_qualified(id, partner) { return none }

  stop = rota.stop(id)
  var start = window.earliest
  while start <= window.latest {
    // Skipping never passes over a start that would do, which is why no opening is missed.
    invariant every earlier in window.earliest..start {
      not (window.has(earlier) and can_meet(rota, id, team, earlier))
    }

    var next = rota.rounds[team.lead].skip_obstacles(stop, start)
    if next == start and team.partner is some(partner) {
      next = rota.rounds[partner].skip_obstacles(stop, start)
    }

    if next == start { next = rota.homes[id.home].skip_obstacles(id.visit, start) }
    if next == start { next = window.skip_hole(start) }
    if next == start { return start }
    start = next
  }

  none
}

// Returns the start in `window` that's closest to `wanted`, of those that the team could make.
fn closest_start(rota: Rota, id: VisitId, team: Team, window: Window, wanted: Minutes) -> Minutes? {
  require rota.has(id)
  claim if result is some(start) { window.has(start) and can_meet(rota, id, team, start) }
  claim if result is none {
    every start: Minutes { not (window.has(start) and can_meet(rota, id, team, start)) }
  }

  var best = try first_start(rota, id, team, window)
  while best < wanted {
    next = first_start(rota, id, team, window.within(best + 1, window.latest)) else break
    if next - wanted >= wanted - best { break }
    best = next
  }

  best
}

// Returns those in `pool` who could make the visit if they had it to themselves, the best first.
fn candidates(rota: Rota, scope: Scope, pool: [Size], wish: Wish) -> List<Size> {
  require rota.has(scope.id)
  claim every helper in result { pool.has(helper) }
  claim every team: Team, start: Minutes {
    if is_in_scope(rota, scope, team, start) {
      (if pool.has(team.lead) { result.has(team.lead) })
        and (if team.partner is some(partner) and pool.has(partner) { result.has(partner) })
    }
  }

  var found = List<Size>()
  for helper in pool {
    if scope.spare_places <= 0 and not scope.faces.has(helper) { continue }
    if first_start(rota, scope.id, Team { lead: helper }, scope.window) is not none {
      found.push(helper)
    }
  }

  found.sort_by_int(helper => drawbacks(rota, scope, helper, wish))
  found
}

// Ranks a helper by what's against them. Each drawback outweighs all of those after it.
fn drawbacks(rota: Rota, scope: Scope, helper: Size, wish: Wish) -> Int {
  home = rota.homes[scope.id.home]
  alone = Team { lead: helper }
  is_new_this_week = not scope.faces.has(helper)
  comes_today = home.bookings.any(booking => booking is some(it) and it.team.has(helper))

  var rank = 0
  for is_so in [
    not (wish.team is some(team) and team.has(helper)),
    not comes_today and not home.familiar.has(helper),
    is_new_this_week and not wish.regulars.has(helper),
    is_new_this_week,
    first_start(rota, scope.id, alone, Window.at(wish.start)) is none,
  ] {
    rank = rank * 2 + if is_so { 1 } else { 0 }
  }

  rank
}

// Returns an opening for the first of `leads` who has one, with one of `partners` if it takes two.
fn first_opening(
  rota: Rota,
  scope: Scope,
  leads: [Size],
  partners: [Size],
  wish: Wish,
) -> Booking? {
  require rota.has(scope.id)
  claim if result is some(found) {
    is_in_scope(rota, scope, found.team, found.start)
      and leads.has(found.team.lead)
      and (found.team.partner is not some(partner) or partners.has(partner))
  }

  claim if result is none {
    every team: Team, start: Minutes {
      if leads.has(team.lead) and (team.partner is not some(partner) or partners.has(partner)) {
        not is_in_scope(rota, scope, team, start)
      }
    }
  }

  already_met = partners.filter(helper => scope.faces.has(helper))
  for lead in leads {
    if rota.visit(scope.id).team_size == 1 {
      if opening_for(rota, scope, Team { lead }, wish) is some(found) { return found }
      continue
    }

    has_place = new_faces(scope.faces, Team { lead }) < scope.spare_places
    for partner in if has_place { partners } else { already_met[..] } {
      if opening_for(rota, scope, Team { lead, partner }, wish) is some(found) { return found }
    }
  }

  none
}

fn opening_for(rota: Rota, scope: Scope, team: Team, wish: Wish) -> Booking? {
  require rota.has(scope.id)
  claim if result is some(found) {
    found.team == team and is_in_scope(rota, scope, team, found.start)
  }

  claim if result is none {
    every start: Minutes { not is_in_scope(rota, scope, team, start) }
  }

  if team.size() != rota.visit(scope.id).team_size or team.partner == team.lead { return none }
  if new_faces(scope.faces, team) > scope.spare_places { return none }

  start = try (closest_start(rota, scope.id, team, scope.window.overlap(wish.room), wish.start)
    else closest_start(rota, scope.id, team, scope.window, wish.start))
  Booking { start, team }
}
