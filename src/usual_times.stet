// Puts a new visit at its usual time, or as near to it as it can be, and has the person's other new
// visits leave room for that. The planner first finds the `plain` booking that a visit would have
// without any usual times, and this never takes more strangers than that.
import ./hints { Hints }
import ./home { Booking, Team, new_faces }
import ./making_room { put_back }
import ./offers { Offer, offered_starts, offers_for }
import ./openings { Wish, best_opening_within }
import ./rota { Rota, VisitId }
import ./spacing { Minutes, Window }
import ./timetable { Timetable }

// Call this when a new visit has just been given its plain booking. The person's visits that aren't
// booked have to be new too. They only get room here, and keep their turns among other people's.
pub fn suit_usual_times(edit rota: Rota, hints: Hints, id: VisitId) {
  claim rota.has_terms_of(old rota)

  if hints.homes[id.home].usual.is_empty() { return }
  waiting = rota.visits_of(id.home).filter(it => rota.booking(it) is none)
  if hints.usual(id) is none and waiting.all(it => hints.usual(it) is none) { return }

  plain = rota.booking(id) else panic("it's just been booked")
  rota.unbook(id)
  booking = suited_booking(rota, hints, id, plain, waiting) else plain
  put_back(edit rota, [(id, booking)])
}

// Returns none if the visit can't leave time for all that are `waiting`.
fn suited_booking(
  rota: Rota,
  hints: Hints,
  id: VisitId,
  plain: Booking,
  waiting: [VisitId],
) -> Booking? {
  home = rota.homes[id.home]
  windows = List.filled_by(home.visits.size, visit => {
    if home.bookings[visit] is some(it) { Window.at(it.start) } else { home.visits[visit].window }
  })

  timetable = try Timetable.of(home, windows)
  others = waiting.filter_map(other => {
    room = timetable.windows[other.visit]
    wish = Wish { start: room.earliest, room, regulars: hints.homes[id.home].regulars }
    (other, try best_opening_within(rota, other, room, [], wish))
  })

  Aims(rota, hints, timetable, [(id, plain)] + others).booking(rota, hints, id)
}

// What one new visit could have.
data Choice { id: VisitId, usual: Minutes?, plain: Booking, offers: List<Offer> }

fn Choice.team_at(self, start: Minutes) -> Team {
  @offers.first_where(it => it.starts.has(start))?.team else panic("that start is on offer")
}

// Where a person's new visits should start. Each of `choices` has an offer for all of its starts in
// the timetable, which is just one if it has a usual time.
data Aims { timetable: Timetable, choices: List<Choice> }

// A visit is left out if its openings don't go with those of the visits before it.
fn Aims.new(
  rota: Rota,
  hints: Hints,
  take timetable: Timetable,
  visits: [(VisitId, Booking)],
) -> Aims {
  var choices = List<Choice>()
  for (id, plain) in visits {
    window = copy timetable.windows[id.visit]
    offers = offers_for(rota, id, window, plain)
    if timetable.limit(id.visit, offered_starts(offers, window)) {
      choices.push(Choice { id, usual: hints.usual(id), plain, offers })
    }
  }

  wanted = choices.filter_map(it => (try it.usual, it.id.visit)).sorted()
  for (usual, visit) in wanted { _ = timetable.limit(visit, Window.at(usual)) }
  for (usual, visit) in wanted { timetable.fix_near(visit, usual) }
  Aims { timetable, choices }
}

// The visit's best opening at its aim. If it can, it leaves places in the person's limit for the
// helpers whom the other visits need at theirs.
fn Aims.booking(self, rota: Rota, hints: Hints, id: VisitId) -> Booking? {
  (home, choice) = (rota.homes[id.home], try @choices.first_where(it => it.id == id))
  var starts = copy @timetable.windows[id.visit]
  if choice.usual is some(usual) { starts = Window.at(try starts.nearest(usual)) }

  (wish, strangers) = (hints.wish(rota, id), home.strangers_in(choice.plain.team))
  best = best_opening_within(rota, id, starts, [], wish, strangers) else panic("it has an offer")
  reserved = @choices
    .filter(it => it.id != id and it.usual is not none)
    .flat_map(it => it.team_at(@timetable.windows[it.id.visit].earliest).members())
  if Set.of(home.faces + reserved + best.team.members()).size <= home.max_faces { return best }
  best_opening_within(rota, id, starts, reserved, wish, strangers) else best
}
