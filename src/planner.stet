// Plans a day. Booking it for the first time and repairing it are the same job: keep each booking
// that still fits, and find the other visits the best openings that are left.
import ./hints { Hints }
import ./home { Booking, Home, Team }
import ./making_room { book_in_room, make_room }
import ./openings { best_opening, first_start, has_opening_beyond_limit }
import ./rota { Rota, VisitId }
import ./spacing { Window }
import ./stand_ins { hand_back }
import ./usual_times { Prospects, suit_usual_times }

// Books the visits of a rota that has none booked yet.
pub fn plan(edit rota: Rota, hints: Hints) {
  claim rota.has_terms_of(old rota)
  claim every id: VisitId {
    if rota.has(id) { is_settled(rota, id) }
  }

  order = hints.in_order(rota)
  keep_bookings(edit rota, hints, order)

  // A usual time mustn't take a start from a visit that was promised, and is looking for a new one.
  has_kept_all = order.all(id => hints.was(id) == rota.booking(id))
  var prospects = Prospects()

  // Helpers go to the people who know them before they're offered to anyone as strangers.
  for max_strangers in [0, 2] {
    for id in order {
      if rota.booking(id) is not none { continue }
      if book_in_room(edit rota, id, hints.wish(rota, id), max_strangers) and has_kept_all {
        suit_usual_times(edit rota, hints, id, edit prospects)
      }
    }
  }

  // A familiar helper who takes over from a stranger may be able to cover more, once room is made.
  loop {
    make_room(edit rota, hints)
    if not settle(edit rota, hints) { return }
  }
}

// The same, for a day that has just been planned. It moves no visit to make room for another.
pub fn confirm(edit rota: Rota, hints: Hints) {
  claim rota.has_terms_of(old rota)
  claim every id: VisitId {
    if rota.has(id) { is_settled(rota, id) }
  }

  keep_bookings(edit rota, hints, hints.in_order(rota))
  _ = settle(edit rota, hints)
}

// Gives each of these visits the booking that it had, if that still fits.
pub fn keep_bookings(edit rota: Rota, hints: Hints, ids: [VisitId]) {
  claim rota.has_terms_of(old rota)

  for id in ids {
    if hints.was(id) is some(booking) { _ = rota.try_book(id, booking) }
  }
}

// Whether the visit has no fitting opening that's better than what it has. So if it's uncovered it
// has no opening at all, and if it has a stranger, no opening has a familiar helper in their place.
pub spec fn is_settled(rota: Rota, id: VisitId) -> Bool {
  rota.has(id) and every opening: Booking {
    if rota.is_opening(id, opening) {
      rota.booking(id) is some(booked)
        and rota.homes[id.home].strangers_in(booked.team)
          <= rota.homes[id.home].strangers_in(opening.team)
    }
  }
}

// One change can make an opening for a visit that was looked at earlier, so this goes round until
// there's none. That ends, since each change covers a visit or takes a stranger off one.
// Returns whether any stranger handed back their visits.
fn settle(edit rota: Rota, hints: Hints) -> Bool {
  claim rota.has_terms_of(old rota)
  claim every id: VisitId {
    if rota.has(id) { is_settled(rota, id) }
  }

  var has_handed_back = false
  loop {
    // This goes first, or a helper who could take just one of a stranger's visits might leave the
    // stranger with the rest.
    var has_changed = false
    for home in 0..rota.homes.size {
      if hand_back(edit rota, hints, home) { has_changed = true }
    }

    if has_changed {
      has_handed_back = true
      continue
    }

    spec unchanged = rota
    order = hints.in_order(rota)
    for done, id in order {
      invariant has_changed or identical(rota, unchanged)
      invariant has_changed or every i in 0..done { is_settled(unchanged, order[i]) }

      if improvement(rota, id, hints) is some(better) {
        rota.book(id, better)
        has_changed = true
      }
    }

    if not has_changed { return has_handed_back }
  }
}

// Settles a rota that was settled until these homes changed and these helpers were freed, looking
// only at the visits that could gain by that. Returns the homes whose bookings it changed.
pub fn settle_around(edit rota: Rota, hints: Hints, homes: [Size], freed: [Size]) -> Set<Size> {
  var waiting = homes.flat_map(home => rota.visits_of(home))

  // A visit that has just lost its booking goes before one that had none.
  waiting.sort_by(id => hints.was(id) is none or rota.booking(id) is not none)
  for helper in freed { waiting.append(could_use(rota, helper)) }

  var changed = Set<Size>(), at = 0
  while waiting.get(at) is some(id) {
    at += 1
    were = copy rota.homes[id.home].bookings
    has_stranger = were[id.visit] is some(it) and rota.homes[id.home].strangers_in(it.team) > 0
    if not (has_stranger and hand_back(edit rota, hints, id.home)) {
      rota.book(id, improvement(rota, id, hints) else continue)
    }

    changed.add(id.home)
    waiting.append(rota.visits_of(id.home))
    for helper in rota.homes[id.home].freed_since(were) { waiting.append(could_use(rota, helper)) }
  }

  changed
}

// The visits that this helper has time for, and that are uncovered or have a stranger to replace.
fn could_use(rota: Rota, helper: Size) -> List<VisitId> {
  var found = List<VisitId>()
  alone = Team { lead: helper }
  for at, home in rota.homes {
    has_place = home.faces.size < home.max_faces or home.faces.has(helper)
    strangers = home.strangers_in(alone)
    for visit, booking in home.bookings {
      id = VisitId { home: at, visit }
      could_gain = if booking is some(it) {
        strangers < home.strangers_in(it.team) and rota.has_time(id, helper)
      } else {
        has_place and first_start(rota, id, alone, home.visits[visit].window) is not none
      }

      if could_gain { found.push(id) }
    }
  }

  found
}

fn improvement(rota: Rota, id: VisitId, hints: Hints) -> Booking? {
  require rota.has(id)
  claim if result is some(better) { rota.is_opening(id, better) } else { is_settled(rota, id) }

  booked = rota.booking(id) else return best_opening(rota, id, hints.wish(rota, id))
  strangers = rota.homes[id.home].strangers_in(booked.team)
  if strangers == 0 { return none }
  best_opening(rota, id, hints.wish(rota, id), max_strangers: strangers - 1)
}

// Why a visit is uncovered.
pub type Reason =
  | too_late  // nobody could get there before its window closes
  | no_time_between_visits  // the person's other visits and their gaps leave no time for it
  | helper_limit  // it could be covered if the person's limit on different helpers were higher
  | no_helper_free

pub fn why_uncovered(rota: Rota, id: VisitId) -> Reason {
  (home, visit) = (rota.homes[id.home], rota.visit(id))
  if not has_time(home, id.visit, visit.window) { return :no_time_between_visits }

  // The gaps aren't to blame if nobody could come at any other time either.
  if not has_time(home, id.visit, home.window_for(id.visit)) {
    free =
      rota.helpers().count(lead => first_start(rota, id, Team { lead }, visit.window) is not none)
    return if free >= visit.team_size { :no_time_between_visits } else { :no_helper_free }
  }

  is_near_limit = home.faces.size + visit.team_size > home.max_faces
  if is_near_limit and has_opening_beyond_limit(rota, id) { :helper_limit } else { :no_helper_free }
}

fn has_time(home: Home, visit: Size, window: Window) -> Bool {
  any start in window.earliest..=window.latest {
    window.has(start) and home.skip_obstacles(visit, start) == start
  }
}

// Whoever is settled with a stranger couldn't have had only familiar helpers, at any time.
pub proof fn no_needless_stranger(rota: Rota, id: VisitId, stranger: Size, opening: Booking) {
  require is_settled(rota, id), not rota.homes[id.home].familiar.has(stranger)
  require rota.booking(id) is some(booked) and booked.team.has(stranger)
  claim if rota.is_opening(id, opening) {
    not rota.homes[id.home].familiar.has(opening.team.lead)
      or (opening.team.partner is some(partner) and not rota.homes[id.home].familiar.has(partner))
  }
}
