// One person's day: their visits, when each is booked and who comes. Helpers are known here by
// their numbers.
import ./care { Care, TeamSize }
import ./spacing { Link, Minutes, Span, Window }

pub data Visit { care: Care, length: Minutes, window: Window, team_size: TeamSize } where length > 0

pub data Team { lead: Size, partner: Size? = none }

pub fn Team.has(self, helper: Size) -> Bool { @lead == helper or @partner == helper }

pub fn Team.members(self) -> List<Size> {
  if @partner is some(partner) { [@lead, partner] } else { [@lead] }
}

pub fn Team.replacing(self, leaver: Size, helper: Size) -> Team {
  if @lead == leaver { Team { ..self, lead: helper } } else { Team { ..self, partner: helper } }
}

// How many different helpers there are.
pub fn Team.size(self) -> Int {
  if @partner is some(partner) and partner != @lead { 2 } else { 1 }
}

// A team has one start between them, so its helpers can't come at different times.
pub data Booking { start: Minutes, team: Team }

pub type Home {
  pub readonly visits: List<Visit>,
  pub readonly links: List<Link>,
  pub readonly travel: Minutes,
  pub readonly familiar: List<Size>,
  pub readonly met: List<Size>,  // earlier in this week
  pub readonly max_faces: Int,
  pub readonly bookings: List<Booking?>,  // one for each visit
  pub readonly faces: List<Size>,         // those who were met, and those who are booked
}
  claim @travel >= 0 and @bookings.size == @visits.size and are_links_between(@links, @visits)

  // Each visit is within its window, and has as many different helpers as it needs.
  claim every i in 0..@visits.size {
    if @bookings[i] is some(booking) {
      @visits[i].window.has(booking.start) and booking.team.size() == @visits[i].team_size
    }
  }

  // Every gap between two booked visits is kept.
  claim every link in @links {
    if @bookings[link.from] is some(first) and @bookings[link.to] is some(next) {
      keeps_gap(link, first.start, next.start)
    }
  }

  // No two visits overlap.
  claim every i in 0..@visits.size {
    every j in 0..@visits.size {
      if i != j and @bookings[i] is some(a) and @bookings[j] is some(b) {
        a.start + @visits[i].length <= b.start or b.start + @visits[j].length <= a.start
      }
    }
  }

  // The person meets no more helpers than their limit.
  claim @faces.size <= @max_faces
  claim every helper in @met { @faces.has(helper) }
  claim every i in 0..@visits.size {
    if @bookings[i] is some(booking) {
      @faces.has(booking.team.lead)
        and (booking.team.partner is not some(partner) or @faces.has(partner))
    }
  }

fn are_links_between(links: [Link], visits: [Visit]) -> Bool {
  links.all(link => {
    link.from < visits.size
      and link.to < visits.size
      and link.from != link.to
      and link.length == visits[link.from].length
  })
}

pub spec fn keeps_gap(link: Link, first_start: Minutes, next_start: Minutes) -> Bool {
  gap = next_start - (first_start + link.length)
  gap >= link.pause.min and (link.pause.max is not some(most) or gap <= most)
}

// Whether the two differ in nothing but what's booked.
pub spec fn Home.has_terms_of(self, other: Home) -> Bool {
  @visits == other.visits
    and @links == other.links
    and @travel == other.travel
    and @familiar == other.familiar
    and @met == other.met
    and @max_faces == other.max_faces
}

// Returns a home with nothing booked. If the limit was lowered after more helpers than that had
// come this week, those may come again, but nobody else.
pub fn Home.new(
  take visits: List<Visit>,
  take links: List<Link>,
  travel: Minutes,
  take familiar: List<Size>,
  take met: List<Size>,
  max_helpers: Int,
) -> Home {
  require travel >= 0, are_links_between(links, visits)
  claim result.max_faces == max(max_helpers, (old met).size)
  claim result.visits == old visits and result.links == old links and result.travel == travel
  claim result.familiar == old familiar and result.met == old met

  Home {
    bookings: List.filled(visits.size, none),
    faces: met,
    max_faces: max(max_helpers, met.size),
    visits,
    links,
    travel,
    familiar,
    met,
  }
}

// The same home with other windows, and with nothing booked.
pub fn Home.with_windows(self, windows: [Window]) -> Home {
  visits = List.filled_by(@visits.size, at => Visit { ..@visits[at], window: windows[at] })
  Home(visits, @links, @travel, @familiar, @met, @max_faces)
}

// Each visit's start if it's booked, and otherwise its window.
pub fn Home.starts_left(self) -> List<Window> {
  List.filled_by(@visits.size, visit => {
    if @bookings[visit] is some(it) { Window.at(it.start) } else { @visits[visit].window }
  })
}

// How many of the team are strangers to this person.
pub fn Home.strangers_in(self, team: Team) -> Int {
  lead = if @familiar.has(team.lead) { 0 } else { 1 }
  if team.partner is some(partner) and not @familiar.has(partner) { lead + 1 } else { lead }
}

// Whether the person would meet the helper this week even without this visit.
pub fn Home.meets_anyway(self, helper: Size, visit: Size) -> Bool {
  @met.has(helper) or any i in 0..@bookings.size {
    i != visit and @bookings[i] is some(booking) and booking.team.has(helper)
  }
}

// The helpers of those bookings in `were` that the home no longer has.
pub fn Home.freed_since(self, were: [Booking?]) -> List<Size> {
  var freed = List<Size>()
  for visit, was in were {
    if was is some(it) and @bookings[visit] != it { freed.append(it.team.members()) }
  }

  freed
}

pub fn Home.faces_without(self, visit: Size) -> List<Size> {
  claim result.size <= @faces.size
  claim every helper in @faces {
    if @meets_anyway(helper, visit) { result.has(helper) }
  }

  claim every helper in result { @meets_anyway(helper, visit) }

  @faces.filter(helper => @meets_anyway(helper, visit))
}

// Whether the person could meet all of these helpers too.
pub fn Home.has_places_for(self, helpers: [Size]) -> Bool {
  Set.of(@faces + helpers).size <= @max_faces
}

// How many of the team aren't among `faces`.
pub fn new_faces(faces: [Size], team: Team) -> Int {
  lead = if faces.has(team.lead) { 0 } else { 1 }
  if team.partner is some(partner) and not faces.has(partner) { lead + 1 } else { lead }
}

pub spec fn Home.keeps_gaps(self, visit: Size, start: Minutes) -> Bool {
  every link in @links {
    (if link.from == visit and @bookings[link.to] is some(next) {
      keeps_gap(link, start, next.start)
    })
      and (if link.to == visit and @bookings[link.from] is some(first) {
        keeps_gap(link, first.start, start)
      })
  }
}

// Returns the starts in the visit's window that keep its gaps to the visits that are booked.
pub fn Home.window_for(self, visit: Size) -> Window {
  require visit < @visits.size
  claim every start: Minutes {
    result.has(start) == (@visits[visit].window.has(start) and @keeps_gaps(visit, start))
  }

  @within_gaps(visit, @visits[visit].window)
}

// Returns the part of `window` that keeps the visit's gaps to the visits that are booked.
pub fn Home.within_gaps(self, visit: Size, window: Window) -> Window {
  claim every start: Minutes {
    result.has(start) == (window.has(start) and @keeps_gaps(visit, start))
  }

  var narrow = window
  for link in @links {
    if link.from == visit and @bookings[link.to] is some(next) {
      narrow = narrow.preceding(Window.at(next.start), link.length, link.pause)
    } else if link.to == visit and @bookings[link.from] is some(first) {
      narrow = narrow.following(Window.at(first.start), link.length, link.pause)
    }
  }

  narrow
}

// Whether the person has no other visit during this one.
pub spec fn Home.has_room(self, visit: Size, start: Minutes) -> Bool {
  visit < @visits.size and every i in 0..@visits.size {
    if i != visit and @bookings[i] is some(other) {
      other.start + @visits[i].length <= start or start + @visits[visit].length <= other.start
    }
  }
}

// Returns `from` if the person is free then, and otherwise a later start that's worth trying.
pub fn Home.skip_obstacles(self, visit: Size, from: Minutes) -> Minutes {
  require visit < @visits.size
  claim result >= from and (result == from) == @has_room(visit, from)
  claim every start in from..result { not @has_room(visit, start) }

  var start = from
  for i, booking in @bookings {
    if i != visit and booking is some(other) {
      end = other.start + @visits[i].length
      if other.start < start + @visits[visit].length and start < end { start = end }
    }
  }

  start
}

// The starts in `window` at which the person is free.
pub fn Home.free_starts(self, visit: Size, take window: Window) -> Window {
  require visit < @visits.size
  claim every start: Minutes {
    result.has(start) == ((old window).has(start) and @has_room(visit, start))
  }

  for i, booking in @bookings {
    if i != visit and booking is some(other) {
      end = other.start + @visits[i].length
      window.bar(Span { start: other.start - @visits[visit].length + 1, end })
    }
  }

  window
}

// Whether the visit may have this booking, in place of any that it has, as far as the person goes.
pub spec fn Home.accepts(self, visit: Size, booking: Booking) -> Bool {
  @has_room(visit, booking.start)
    and @visits[visit].window.has(booking.start)
    and @keeps_gaps(visit, booking.start)
    and booking.team.size() == @visits[visit].team_size
    and booking.team.partner != booking.team.lead
    and @faces_without(visit).size + new_faces(@faces_without(visit), booking.team) <= @max_faces
}

pub fn Home.book(edit self, visit: Size, booking: Booking) {
  proved require @accepts(visit, booking)

  var faces = @faces_without(visit)
  faces.push_unique(booking.team.lead)
  if booking.team.partner is some(partner) { faces.push_unique(partner) }
  @faces = faces
  @bookings[visit] = booking
}

pub fn Home.unbook(edit self, visit: Size) {
  require visit < @visits.size

  @faces = @faces_without(visit)
  @bookings[visit] = none
}
