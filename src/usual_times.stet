// Puts a new visit at its usual time, or as near to it as it can be. The planner first finds the
// `plain` booking that the visit would have without one, and this never takes more strangers than
// that.
import ./hints { Hints }
import ./making_room { put_back }
import ./offers { offered_starts, offers_for }
import ./openings { best_opening_within }
import ./rota { Rota, VisitId }
import ./spacing { Window }

// Call this when the visit has just been given its plain booking.
pub fn suit_usual_times(edit rota: Rota, hints: Hints, id: VisitId) {
  claim rota.has_terms_of(old rota)

  if hints.was(id) is not none { return }
  usual = hints.usual(id) else return
  plain = rota.booking(id) else panic("it's just been booked")
  rota.unbook(id)

  wish = hints.wish(rota, id)
  room = rota.homes[id.home].window_for(id.visit).overlap(wish.room)
  start = offered_starts(offers_for(rota, id, room, plain), room).nearest(usual)
    else panic("the plain start is on offer")
  booking = best_opening_within(rota, id, Window.at(start), [], wish) else panic("it's on offer")
  put_back(edit rota, [(id, booking)])
}
