// Everyone's day. Each booking is held both by its home and by the round of each of its helpers,
// and only this module changes them together.
import ./home { Booking, Home, Visit, new_faces }
import ./round { Round, Stop, TimedStop, can_make_both, is_at_work }
import ./spacing { Minutes }

pub data VisitId { home: Size, visit: Size }

// A helper's number is the position of their round.
pub type Rota { pub readonly homes: List<Home>, pub readonly rounds: List<Round> }
  // Each helper of a booked visit is qualified for it, and has the whole of it in their round.
  claim every at, home in @homes {
    every visit in 0..home.visits.size {
      if home.bookings[visit] is some(booking) {
        is_in_round(@rounds, booking.team.lead, home, at, visit, booking.start)
          and (booking.team.partner is not some(partner)
            or is_in_round(@rounds, partner, home, at, visit, booking.start))
      }
    }
  }

  // A round has no stop that isn't booked, which would hide an opening.
  claim every helper, round in @rounds {
    every timed in round.stops {
      if timed.stop.visit is some(visit) {
        timed.stop.home < @homes.size
          and visit < @homes[timed.stop.home].visits.size
          and timed.stop == stop_for(@homes[timed.stop.home], timed.stop.home, visit)
          and @homes[timed.stop.home].bookings[visit] is some(booking)
          and booking.start == timed.start
          and booking.team.has(helper)
      }
    }
  }

fn stop_for(home: Home, at: Size, visit: Size) -> Stop {
  Stop { home: at, visit, length: home.visits[visit].length, travel: home.travel }
}

spec fn is_in_round(
  rounds: [Round],
  helper: Size,
  home: Home,
  at: Size,
  visit: Size,
  start: Minutes,
) -> Bool {
  helper < rounds.size
    and visit < home.visits.size
    and rounds[helper].skills.has(home.visits[visit].care)
    and is_at_work(rounds[helper].away, stop_for(home, at, visit), start)
    and rounds[helper].stops.has(TimedStop { stop: stop_for(home, at, visit), start })
}

// Whether the two differ in nothing but what's booked. The rules are stated in terms of a rota's
// own windows, gaps, limits and hours, so a planner that could change those could keep them by
// cheating.
pub spec fn Rota.has_terms_of(self, other: Rota) -> Bool {
  @homes.size == other.homes.size
    and @rounds.size == other.rounds.size
    and (every at in 0..@homes.size { @homes[at].has_terms_of(other.homes[at]) })
    and every at in 0..@rounds.size { @rounds[at].has_terms_of(other.rounds[at]) }
}

pub fn Rota.new(take homes: List<Home>, take rounds: List<Round>) -> Rota {
  require homes.all(home => home.bookings.all(booking => booking is none))
  require rounds.all(round => round.stops.all(timed => timed.stop.visit is none))
  claim result.homes == old homes and result.rounds == old rounds

  Rota { homes, rounds }
}

pub fn Rota.has(self, id: VisitId) -> Bool {
  id.home < @homes.size and id.visit < @homes[id.home].visits.size
}

pub fn Rota.helpers(self) -> List<Size> {
  claim every helper in 0..@rounds.size { result.has(helper) }

  List.filled_by(@rounds.size, helper => helper)
}

pub fn Rota.visits_of(self, home: Size) -> List<VisitId> {
  List.filled_by(@homes[home].visits.size, visit => VisitId { home, visit })
}

pub fn Rota.visit(self, id: VisitId) -> read Visit { @homes[id.home].visits[id.visit] }

pub fn Rota.booking(self, id: VisitId) -> Booking? { @homes[id.home].bookings[id.visit] }

pub fn Rota.stop(self, id: VisitId) -> Stop { stop_for(@homes[id.home], id.home, id.visit) }

pub fn Rota.is_qualified(self, id: VisitId, helper: Size) -> Bool {
  helper < @rounds.size and @rounds[helper].skills.has(@visit(id).care)
}

// Whether the helper is qualified for the visit and free at some start in its window, whatever the
// person's other visits allow.
pub fn Rota.has_time(self, id: VisitId, helper: Size) -> Bool {
  if not @is_qualified(id, helper) { return false }

  (stop, window) = (@stop(id), @visit(id).window)
  var start = window.earliest
  while start <= window.latest {
    next = @rounds[helper].skip_obstacles(stop, window.skip_hole(start))
    if next == start { return true }
    start = next
  }

  false
}

// Whether the helper is qualified for the visit, and free to make it from `start`.
pub spec fn Rota.can_come(self, id: VisitId, helper: Size, start: Minutes) -> Bool {
  @has(id)
    and helper < @rounds.size
    and @rounds[helper].skills.has(@visit(id).care)
    and @rounds[helper].has_room(@stop(id), start)
}

// Whether this is a fitting opening: the visit could have this booking, in place of any that it
// has, with every other visit staying as it is.
pub spec fn Rota.is_opening(self, id: VisitId, booking: Booking) -> Bool {
  @can_come(id, booking.team.lead, booking.start)
    and (booking.team.partner is not some(partner) or @can_come(id, partner, booking.start))
    and @homes[id.home].accepts(id.visit, booking)
}

fn Rota.is_free(self, id: VisitId, helper: Size, start: Minutes) -> Bool {
  require @has(id)
  claim result == @can_come(id, helper, start)

  @is_qualified(id, helper) and @rounds[helper].skip_obstacles(@stop(id), start) == start
}

pub fn Rota.fits(self, id: VisitId, booking: Booking) -> Bool {
  require @has(id)
  claim result == @is_opening(id, booking)

  Booking { start, team } = booking
  home = @homes[id.home]
  faces = home.faces_without(id.visit)
  window = home.window_for(id.visit)
  team.size() == @visit(id).team_size
    and team.partner != team.lead
    and faces.size + new_faces(faces, team) <= home.max_faces
    and window.has(start)
    and home.skip_obstacles(id.visit, start) == start
    and @is_free(id, team.lead, start)
    and (team.partner is not some(partner) or @is_free(id, partner, start))
}

pub fn Rota.book(edit self, id: VisitId, booking: Booking) {
  proved require @is_opening(id, booking)
  claim @has(id) and @booking(id) == booking
  claim @has_terms_of(old self)

  stop = @stop(id)
  if @booking(id) is some(was) { leave_rounds(edit @rounds, id, was) }
  @rounds[booking.team.lead].add(stop, booking.start)
  if booking.team.partner is some(partner) { @rounds[partner].add(stop, booking.start) }
  @homes[id.home].book(id.visit, booking)
}

// Returns false, and changes nothing, if the booking doesn't fit.
pub fn Rota.try_book(edit self, id: VisitId, booking: Booking) -> Bool {
  if not @fits(id, booking) { return false }
  @book(id, booking)
  true
}

pub fn Rota.unbook(edit self, id: VisitId) {
  require @has(id)
  claim @has_terms_of(old self)

  if @booking(id) is some(was) { leave_rounds(edit @rounds, id, was) }
  @homes[id.home].unbook(id.visit)
}

// Frees the helpers of the home that was there.
pub fn Rota.replace_home(edit self, at: Size, take home: Home) {
  require at < @homes.size, home.bookings.all(booking => booking is none)

  size = @homes[at].visits.size
  for visit in 0..size {
    invariant every done in 0..visit { @homes[at].bookings[done] is none }

    @unbook(VisitId { home: at, visit })
  }

  @homes[at] = home
}

// Has each helper set out from where they end up in `yesterday`, and returns those for whom that's
// a change. Stops and returns none at one who then couldn't get to their first visit.
pub fn Rota.follow_on(edit self, yesterday: Rota) -> List<Size>? {
  var changed = List<Size>()
  for helper in 0..@rounds.size {
    last_stop = yesterday.rounds[helper].last_stop()
    if last_stop == @rounds[helper].stop_before() { continue }
    if not @rounds[helper].start_from(last_stop) { return none }
    changed.push(helper)
  }

  changed
}

fn leave_rounds(edit rounds: List<Round>, id: VisitId, was: Booking) {
  rounds[was.team.lead].remove(id.home, id.visit)
  if was.team.partner is some(partner) { rounds[partner].remove(id.home, id.visit) }
}

// Two visits that share a helper leave them time for both, and to get from one to the other.
pub proof fn nobody_is_double_booked(rota: Rota, a: VisitId, b: VisitId, helper: Size) {
  require rota.has(a), rota.has(b), a != b
  claim if rota.booking(a) is some(first)
      and rota.booking(b) is some(second)
      and first.team.has(helper)
      and second.team.has(helper) {
    can_make_both(rota.stop(a), first.start, rota.stop(b), second.start)
  }
}

// Nobody who needs two helpers is alone with one, in any minute of the visit.
pub proof fn both_helpers_stay(rota: Rota, id: VisitId, minute: Minutes) {
  require rota.has(id), rota.visit(id).team_size == 2
  claim if rota.booking(id) is some(booking)
      and booking.start <= minute < booking.start + rota.visit(id).length {
    booking.team.partner is some(partner)
      and partner != booking.team.lead
      and is_present(rota, booking.team.lead, id, minute)
      and is_present(rota, partner, id, minute)
  }
}

spec fn is_present(rota: Rota, helper: Size, id: VisitId, minute: Minutes) -> Bool {
  helper < rota.rounds.size
    and (every span in rota.rounds[helper].away { not (span.start <= minute < span.end) })
    and any timed in rota.rounds[helper].stops {
      timed.stop.is_for(id.home, id.visit)
        and timed.start <= minute < timed.start + timed.stop.length
    }
}
