// One helper's day: when they are away, and the stops that they make.
import ./care { Care }
import ./spacing { Minutes, Span, Window }

// `visit` is none for a stop that was made before planning began. `travel` is how long it takes to
// get there from another home.
pub data Stop { home: Size, visit: Size?, length: Minutes, travel: Minutes }
  where length > 0, travel >= 0

pub data TimedStop { stop: Stop, start: Minutes }

pub fn Stop.is_for(self, home: Size, visit: Size?) -> Bool { @home == home and @visit == visit }

// How long it takes to get to the other stop from this one, and back.
fn Stop.travel_with(self, other: Stop) -> (Minutes, Minutes) {
  if other.home == @home { (0, 0) } else { (other.travel, @travel) }
}

// Whether one helper can make both stops, with time to get from one to the other.
pub spec fn can_make_both(a: Stop, a_start: Minutes, b: Stop, b_start: Minutes) -> Bool {
  if a.home == b.home {
    a_start + a.length <= b_start or b_start + b.length <= a_start
  } else {
    a_start + a.length + b.travel <= b_start or b_start + b.length + a.travel <= a_start
  }
}

pub spec fn is_at_work(away: [Span], stop: Stop, start: Minutes) -> Bool {
  every span in away { span.end <= start or start + stop.length <= span.start }
}

pub type Round {
  pub readonly skills: List<Care>,
  pub readonly away: List<Span>,  // off shift or absent
  pub readonly stops: List<TimedStop>,
}
  // A helper is never in two places at once.
  claim every a in @stops {
    every b in @stops {
      a.stop.is_for(b.stop.home, b.stop.visit) or can_make_both(a.stop, a.start, b.stop, b.start)
    }
  }

// Whether the two differ in nothing but the visits that they're booked for.
pub spec fn Round.has_terms_of(self, other: Round) -> Bool {
  @skills == other.skills and @away == other.away and every timed: TimedStop {
    if timed.stop.visit is none { @stops.has(timed) == other.stops.has(timed) }
  }
}

// `last_stop` is where the helper already is, or last was.
pub fn Round.new(
  take skills: List<Care>,
  take away: List<Span>,
  last_stop: TimedStop? = none,
) -> Round {
  claim result.skills == old skills and is_permutation(result.away, old away)
  claim every timed: TimedStop { result.stops.has(timed) == (last_stop == timed) }

  away.sort_by(span => span.start)
  Round { skills, away, stops: if last_stop is some(it) { [it] } else { [] } }
}

// Whether the stop could start then. If it's already in the round, it would move.
pub spec fn Round.has_room(self, stop: Stop, start: Minutes) -> Bool {
  is_at_work(@away, stop, start) and every other in @stops {
    other.stop.is_for(stop.home, stop.visit) or can_make_both(other.stop, other.start, stop, start)
  }
}

// Returns `from` if there's room for the stop then, and otherwise a later start that's worth
// trying. The lists are kept in order of time only so that one call gets past several obstacles.
pub fn Round.skip_obstacles(self, stop: Stop, from: Minutes) -> Minutes {
  claim result >= from and (result == from) == @has_room(stop, from)
  claim every start in from..result { not @has_room(stop, start) }

  var start = from
  for span in @away {
    if span.start < start + stop.length and start < span.end { start = span.end }
  }

  // This is often past the visit's window already, and then the stops needn't be looked at.
  if start > from { return start }

  for other in @stops {
    if other.stop.is_for(stop.home, stop.visit) { continue }
    (there, back) = stop.travel_with(other.stop)
    free_again = other.start + other.stop.length + back
    if other.start < start + stop.length + there and start < free_again { start = free_again }
  }

  start
}

// The starts in `window` at which there's room for the stop.
pub fn Round.free_starts(self, stop: Stop, take window: Window) -> Window {
  claim every start: Minutes {
    result.has(start) == ((old window).has(start) and @has_room(stop, start))
  }

  for span in @away {
    window.bar(Span { start: span.start - stop.length + 1, end: span.end })
  }

  for other in @stops {
    if other.stop.is_for(stop.home, stop.visit) { continue }
    (there, back) = stop.travel_with(other.stop)
    window.bar(Span {
      start: other.start - there - stop.length + 1,
      end: other.start + other.stop.length + back,
    })
  }

  window
}

pub fn Round.add(edit self, stop: Stop, start: Minutes) {
  proved require @has_room(stop, start)
  claim @skills == old @skills and @away == old @away
  claim every timed: TimedStop {
    @stops.has(timed) == ((old @stops).has(timed) or timed == TimedStop { stop, start })
  }

  at = @stops.find_where(other => other.start > start) else @stops.size
  @stops.insert(at, TimedStop { stop, start })
}

pub fn Round.remove(edit self, home: Size, visit: Size) {
  claim @skills == old @skills and @away == old @away
  claim every timed: TimedStop {
    @stops.has(timed) == ((old @stops).has(timed) and not timed.stop.is_for(home, visit))
  }

  @stops.retain(it => not it.stop.is_for(home, visit))
}

// The stop that was made before planning began.
pub fn Round.stop_before(self) -> TimedStop? {
  first = try @stops.first()
  if first.stop.visit is none { first } else { none }
}

// Replaces that stop. Returns false, and changes nothing, if the helper then couldn't get to one of
// their visits.
pub fn Round.start_from(edit self, last_stop: TimedStop?) -> Bool {
  require last_stop?.stop.visit is none
  claim @skills == old @skills and @away == old @away
  claim every timed: TimedStop {
    if timed.stop.visit is not none { @stops.has(timed) == (old @stops).has(timed) }
  }

  var stops = @stops.filter(timed => timed.stop.visit is not none)
  if last_stop is some(last) {
    for next in stops {
      travel = if next.stop.home == last.stop.home { 0 } else { next.stop.travel }
      if next.start < last.start + last.stop.length + travel { return false }
    }

    stops.insert(0, last)
  }

  @stops = stops
  true
}

// Where the helper comes from on the next day.
pub fn Round.last_stop(self) -> TimedStop? {
  claim result?.stop.visit is none

  last = try @stops.last()
  TimedStop { stop: Stop { ..last.stop, visit: none }, start: last.start }
}
