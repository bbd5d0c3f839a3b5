// The starts that a person's visits have left, as their times are settled one by one.
import ./home { Home }
import ./spacing { Link, Minutes, Span, Window }

// It leaves no room for a visit whose window is empty.
pub type Timetable { pub readonly windows: List<Window>, lengths: List<Minutes>, links: List<Link> }

// Returns none if the visits that aren't booked can't all be, whoever might come.
pub fn Timetable.of(home: Home) -> Timetable? {
  lengths = home.visits.map(it => it.length)
  Timetable { windows: home.starts_left(), lengths, links: home.links }.narrowed()
}

// Rules out the starts that would break a gap, or overlap another visit wherever that starts.
fn Timetable.narrowed(take self) -> Timetable? {
  loop {
    linked = try spacing.narrowed_among_possible(@windows, @links)
    @windows = copy linked
    for at, taken in linked {
      if taken.is_empty() { continue }
      for other, length in @lengths {
        if other == at or linked[other].is_empty() { continue }
        @windows[other].bar(Span {
          start: taken.latest - length + 1,
          end: taken.earliest + @lengths[at],
        })

        if @windows[other].is_empty() { return none }
      }
    }

    if @windows == linked { return self }
  }
}

// Keeps the visit to these starts. Returns false, and changes nothing, if that would leave it or
// another visit no time.
pub fn Timetable.limit(edit self, visit: Size, starts: Window) -> Bool {
  window = @windows[visit].overlap(starts)
  if window.is_empty() { return false }
  if window == @windows[visit] { return true }

  var draft = copy self
  draft.windows[visit] = window
  self = draft.narrowed() else return false
  true
}

// Keeps the visit to the one start that's nearest to `wanted`, of those that leave the others time.
// Returns false if none does.
pub fn Timetable.fix_near(edit self, visit: Size, wanted: Minutes) -> Bool {
  var rest = copy @windows[visit]
  while rest.nearest(wanted) is some(start) {
    if @limit(visit, Window.at(start)) { return true }
    rest.bar(Span { start, end: start + 1 })
  }

  false
}
