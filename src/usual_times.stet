// Puts a new visit at its usual time, or as near to it as it can be, and has the person's other new
// visits leave room for that. The planner first finds the `plain` booking that a visit would have
// without any usual times. This takes no more strangers than that, and asks no more of later days.
import ./hints { Hints }
import ./home { Booking }
import ./making_room { lift, put_back }
import ./offers { Offer, offered_starts, offers_for }
import ./openings { Wish, best_opening_within }
import ./rota { Rota, VisitId }
import ./spacing { Minutes, Window }
import ./timetable { Timetable }

// What the waiting visits could have had when room was first left for them. Searching again at each
// of the person's turns would take too long.
pub type Prospects = Map<VisitId, Choice?>

// Call this when a new visit has just been given its plain booking. The person's visits that aren't
// booked have to be new too. They only get room here, and keep their turns among other people's.
pub fn suit_usual_times(edit rota: Rota, hints: Hints, id: VisitId, edit prospects: Prospects) {
  claim rota.has_terms_of(old rota)

  if hints.homes[id.home].usual.is_empty() { return }
  waiting = rota.visits_of(id.home).filter(it => rota.booking(it) is none)
  if hints.usual(id) is none and waiting.all(it => hints.usual(it) is none) { return }

  plain = rota.booking(id) else panic("it's just been booked")
  rota.unbook(id)
  put_back(edit rota, [
    (id, suited_booking(rota, hints, id, plain, waiting, edit prospects) else plain),
  ])
}

// Returns none if the visit can't leave time for all that are `waiting`.
fn suited_booking(
  rota: Rota,
  hints: Hints,
  id: VisitId,
  plain: Booking,
  waiting: [VisitId],
  edit prospects: Prospects,
) -> Booking? {
  timetable = try Timetable.of(rota.homes[id.home])
  var choices: List<Choice> = [Choice(rota, hints, id, timetable.windows[id.visit], plain)]
  for other in waiting {
    if not prospects.has(other) {
      room = timetable.windows[other.visit]
      wish = Wish { start: room.earliest, room, regulars: hints.homes[id.home].regulars }
      prospects[other] = best_opening_within(rota, other, room, [], wish)
        .map(it => Choice(rota, hints, other, room, it))
    }

    choices.push(prospects[other] else continue)
  }

  Aims.of(timetable, choices)?.booking(rota, hints, id)
}

// Books these new visits of one person again, if that brings them nearer to their usual times and
// lets the later days stay as they are.
pub fn bring_nearer(edit rota: Rota, hints: Hints, ids: [VisitId]) {
  were = lift(edit rota, ids)
  if not book_nearer(edit rota, hints, were) { put_back(edit rota, were) }
}

// If this returns false, it may have left some of them booked.
fn book_nearer(edit rota: Rota, hints: Hints, were: [(VisitId, Booking)]) -> Bool {
  home = were[0].0.home
  timetable = Timetable.of(rota.homes[home]) else return false
  choices = were.map(((id, was)) => Choice(rota, hints, id, timetable.windows[id.visit], was))
  var aims = Aims.of(timetable, choices) else return false
  aimed = were.map(((id, _)) => (id, aims.timetable.windows[id.visit].earliest))
  if misses(hints, aimed) >= misses(hints, were.map(((id, was)) => (id, was.start))) {
    return false
  }

  for (id, _) in were {
    booking = aims.booking(rota, hints, id) else return false
    is_booked = hints.is_steady(rota, id, booking)
      and aims.timetable.limit(id.visit, Window.at(booking.start))
      and rota.try_book(id, booking)
    if not is_booked { return false }
  }

  rota.homes[home].has_places_for(hints.homes[home].regulars)
}

// How many of these starts miss their usual times. Then for each, in order of those times, how far
// off it is and whether it's late.
fn misses(hints: Hints, starts: [(VisitId, Minutes)]) -> (Int, List<(Minutes, Bool)>) {
  offsets = starts
    .filter_map(((id, start)) => (try hints.usual(id), id.visit, start))
    .sorted()
    .map(((usual, _, start)) => ((start - usual).abs(), start > usual))
  (offsets.count(it => it.0 > 0), offsets)
}

// What one new visit could have. Its plain booking is `tolerated` if tomorrow's have to move
// anyway.
pub type Choice {
  id: VisitId,
  usual: Minutes?,
  plain: Booking,
  tolerated: Booking?,
  offers: List<Offer>,
  starts: Window,  // that are on offer
}

// Tomorrow's bookings stay, if any opening lets them. But a visit that has no usual time may always
// keep its plain booking.
fn Choice.new(rota: Rota, hints: Hints, id: VisitId, window: Window, plain: Booking) -> Choice {
  usual = hints.usual(id)
  var offers = offers_for(rota, hints, id, window, plain, tolerated: none)
  var tolerated: Booking? = none
  if usual is none {
    offers.insert(0, Offer { team: plain.team, starts: Window.at(plain.start) })
  } else if offers.is_empty() {
    tolerated = plain
    offers = offers_for(rota, hints, id, window, plain, tolerated)
  }

  Choice { id, usual, plain, tolerated, offers, starts: offered_starts(offers, window) }
}

fn Choice.offered_at(self, start: Minutes) -> Booking {
  offer = @offers.first_where(it => it.starts.has(start)) else panic("that start is on offer")
  Booking { start, team: offer.team }
}

// Where a person's new visits should start. Each of `choices` has an offer for all of its starts in
// the timetable, which is just one if it has a usual time.
data Aims { timetable: Timetable, choices: List<Choice> }

// A visit is left out if its openings don't go with those of the visits before it. Returns none if
// the visits turn out to have no timetable.
fn Aims.of(take timetable: Timetable, take all: List<Choice>) -> Aims? {
  var choices = List<Choice>()
  for choice in take all {
    if timetable.limit(choice.id.visit, choice.starts) { choices.push(choice) }
  }

  wanted = choices.filter_map(it => (try it.usual, it.id.visit)).sorted()
  for (usual, visit) in wanted { _ = timetable.limit(visit, Window.at(usual)) }
  for (usual, visit) in wanted {
    if not timetable.fix_near(visit, usual) { return none }
  }

  Aims { timetable, choices }
}

// The visit's best opening at its aim. If it can, it leaves places in the person's limit for the
// helpers who are booked on later days, and for those whom the other visits need at their aims.
fn Aims.booking(self, rota: Rota, hints: Hints, id: VisitId) -> Booking? {
  (home, choice) = (rota.homes[id.home], try @choices.first_where(it => it.id == id))
  starts = @timetable.windows[id.visit]
  needed = @choices
    .filter(it => it.id != id and it.usual is not none)
    .flat_map(it => it.offered_at(@timetable.windows[it.id.visit].earliest).team.members())
  (wish, strangers) = (hints.wish(rota, id), home.strangers_in(choice.plain.team))
  best = try best_opening_within(rota, id, starts, [], wish, strangers)
  for reserved in [wish.regulars + needed, copy wish.regulars] {
    found = if home.has_places_for(reserved + best.team.members()) {
      best
    } else {
      best_opening_within(rota, id, starts, reserved, wish, strangers) else continue
    }

    is_steady = hints.is_steady(rota, id, found, choice.tolerated)
    return if is_steady { found } else { choice.offered_at(found.start) }
  }

  choice.offered_at(try starts.nearest(choice.plain.start))
}
