// Covers visits that have no opening, by moving others out of their way. Nothing is moved unless
// every visit that had helpers still has them afterward.
import ./hints { Hints }
import ./home { Booking, Team }
import ./openings { Wish, best_opening_in_room, first_start }
import ./rota { Rota, VisitId }
import ./spacing { Window }

// When there's far more work than helpers, trying every move would hold up all other changes.
const max_tries_for_a_visit = 200
const max_tries_for_a_day = 3_000

pub fn make_room(edit rota: Rota, hints: Hints) {
  claim rota.has_terms_of(old rota)

  var tries = 0
  for id in hints.in_order(rota) {
    if tries >= max_tries_for_a_day { return }
    if rota.booking(id) is not none or rota.visit(id).window.is_empty() { continue }
    _ = make_room_for(edit rota, hints, id, edit tries)
  }
}

// Returns whether the visit is now covered, and adds to `tries` the moves that it tried.
pub fn make_room_for(edit rota: Rota, hints: Hints, id: VisitId, edit tries: Int) -> Bool {
  claim rota.has_terms_of(old rota)

  tries += 1
  if book_ahead_of(edit rota, hints, id, own_visits(rota, id)) { return true }
  for (helper, other) in stops_in_the_way(rota, id) {
    tries += 1
    if would_free(edit rota, id, helper, other) and book_ahead_of(edit rota, hints, id, [other]) {
      return true
    }
  }

  false
}

// The person's booked visits, whose gaps and helpers may be what leaves this one no opening.
fn own_visits(rota: Rota, id: VisitId) -> List<VisitId> {
  rota.visits_of(id.home).filter(other => rota.booking(other) is not none)
}

// Returns the stops around the time of this visit, each with the helper who could otherwise make
// it. Familiar helpers come first.
fn stops_in_the_way(rota: Rota, id: VisitId) -> List<(Size, VisitId)> {
  home = rota.homes[id.home]
  (window, length) = (home.window_for(id.visit), rota.visit(id).length)
  var found = List<(Size, VisitId)>()
  if window.is_empty() { return found }

  others = if home.faces.size < home.max_faces { rota.helpers() } else { copy home.faces }
  for helper in Set.of(home.familiar + others) {
    if not rota.is_qualified(id, helper) { continue }
    for timed in rota.rounds[helper].stops {
      visit = timed.stop.visit else continue
      is_before = timed.start + timed.stop.length + home.travel <= window.earliest
      is_after = window.latest + length + timed.stop.travel <= timed.start
      if is_before or is_after { continue }
      found.push((helper, VisitId { home: timed.stop.home, visit }))
      if found.size == max_tries_for_a_visit { return found }
    }
  }

  found
}

// Whether the helper would have time for this visit without the other. It saves a whole search.
fn would_free(edit rota: Rota, id: VisitId, helper: Size, other: VisitId) -> Bool {
  claim rota.has_terms_of(old rota)

  lifted = lift(edit rota, [other])
  start = first_start(rota, id, Team { lead: helper }, rota.homes[id.home].window_for(id.visit))
  put_back(edit rota, lifted)
  start is not none
}

// Gives this visit its pick of the openings, and then books the others again, as close as they can
// be to how they were. Returns false, with nothing changed, if one of them is left over.
fn book_ahead_of(edit rota: Rota, hints: Hints, id: VisitId, others: [VisitId]) -> Bool {
  claim rota.has_terms_of(old rota)

  if others.is_empty() { return false }

  lifted = lift(edit rota, others)
  var is_booked = book_in_room(edit rota, id, hints.wish(rota, id))
  for (other, was) in lifted {
    if not is_booked { break }
    is_booked = book_in_room(edit rota, other, Wish {
      ..hints.wish(rota, other),
      start: was.start,
      team: was.team,
    })
  }

  if not is_booked {
    rota.unbook(id)
    put_back(edit rota, lifted)
  }

  is_booked
}

// Returns false if the visit has no opening that leaves room for the person's others.
pub fn book_in_room(edit rota: Rota, id: VisitId, wish: Wish, max_strangers: Int = 2) -> Bool {
  claim rota.has_terms_of(old rota)

  found = best_opening_in_room(rota, id, wish, max_strangers) else return false
  rota.book(id, found)
  true
}

pub fn lift(edit rota: Rota, ids: [VisitId]) -> List<(VisitId, Booking)> {
  claim rota.has_terms_of(old rota)

  lifted = ids.map(id => (id, rota.booking(id) else panic("only booked visits are lifted")))
  for id in ids { rota.unbook(id) }
  lifted
}

// The bookings have to fit together.
pub fn put_back(edit rota: Rota, lifted: [(VisitId, Booking)]) {
  claim rota.has_terms_of(old rota)

  for (id, _) in lifted { rota.unbook(id) }
  for (id, was) in lifted {
    if not rota.try_book(id, was) { panic("these bookings fit together") }
  }
}

// The home's bookings have to be within these windows.
pub fn set_windows(edit rota: Rota, home: Size, windows: [Window]) {
  lifted = lift(edit rota, rota.visits_of(home).filter(id => rota.booking(id) is not none))
  rota.replace_home(home, rota.homes[home].with_windows(windows))
  put_back(edit rota, lifted)
}
