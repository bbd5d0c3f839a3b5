// The gaps between one person's visits, and the room that they leave for each visit.

// A time or a length in minutes. The planner counts times from 1970, so that a gap is as long as it
// says on the night that the clocks change.
pub type Minutes = Int

// The time from `start` up to `end`, which isn't part of it.
pub data Span { start: Minutes, end: Minutes }

pub fn Span.has(self, minute: Minutes) -> Bool { @start <= minute < @end }

// The times at which a visit may start, including both ends, apart from those in `holes`. It's
// empty if `latest` is the earlier. The functions here keep the holes in order, with a start on
// either side of each.
pub data Window { earliest: Minutes, latest: Minutes, holes: List<Span> = [] }

pub fn Window.at(start: Minutes) -> Window { Window { earliest: start, latest: start } }

pub fn Window.empty() -> Window { Window { earliest: 1, latest: 0 } }

pub fn Window.has(self, start: Minutes) -> Bool {
  @earliest <= start <= @latest and not @holes.any(hole => hole.has(start))
}

pub fn Window.is_empty(self) -> Bool { @latest < @earliest }

pub fn Window.contains(self, other: Window) -> Bool { other.is_empty() or @overlap(other) == other }

// Returns the end of the hole that has `from`, or `from` if none does.
pub fn Window.skip_hole(self, from: Minutes) -> Minutes {
  claim result >= from and (result == from) == not @holes.any(hole => hole.has(from))
  claim every start in from..result { not @has(start) }

  @holes.first_where(hole => hole.has(from))?.end else from
}

// Takes these starts out.
pub fn Window.bar(edit self, barred: Span) {
  claim every start: Minutes {
    @has(start) == ((old self).has(start) and not barred.has(start))
  }

  if barred.end <= max(barred.start, @earliest) or @latest < barred.start { return }

  var wide = barred, at = 0
  while @holes.get(at) is some(hole) and hole.start <= wide.end {
    if hole.end < wide.start {
      at += 1
    } else {
      wide = Span { start: min(wide.start, hole.start), end: max(wide.end, hole.end) }
      _ = @holes.remove(at)
    }
  }

  if wide.start <= @earliest {
    @earliest = wide.end
  } else if @latest < wide.end {
    @latest = wide.start - 1
  } else {
    @holes.insert(at, wide)
  }
}

// The part from `earliest` through `latest`.
pub fn Window.within(self, earliest: Minutes, latest: Minutes) -> Window {
  claim every start: Minutes {
    result.has(start) == (@has(start) and earliest <= start <= latest)
  }

  var part = Window { earliest: max(@earliest, earliest), latest: min(@latest, latest), holes: [] }
  for hole in @holes { part.bar(hole) }
  part
}

pub fn Window.overlap(self, other: Window) -> Window {
  claim every start: Minutes { result.has(start) == (@has(start) and other.has(start)) }

  var part = @within(other.earliest, other.latest)
  for hole in other.holes { part.bar(hole) }
  part
}

// The smallest window without holes that has the starts of both.
pub fn Window.joined(self, other: Window) -> Window {
  if other.is_empty() { return Window { ..self, holes: [] } }
  if @is_empty() { return Window { ..other, holes: [] } }
  Window { earliest: min(@earliest, other.earliest), latest: max(@latest, other.latest), holes: [] }
}

// Returns what's left of this window on either side of `other`, which isn't empty.
pub fn Window.without(self, other: Window) -> List<Window> {
  [@within(@earliest, other.earliest - 1), @within(other.latest + 1, @latest)].filter(
    part => not part.is_empty()
  )
}

// The starts of this window that `other` doesn't have.
pub fn Window.minus(self, other: Window) -> Window {
  var rest = copy self, from = other.earliest
  for hole in other.holes {
    rest.bar(Span { start: from, end: hole.start })
    from = hole.end
  }

  rest.bar(Span { start: from, end: other.latest + 1 })
  rest
}

// The start that's nearest to `wanted`, and the earlier of two that are equally near.
pub fn Window.nearest(self, wanted: Minutes) -> Minutes? {
  (before, after) = (@within(@earliest, wanted), @within(wanted, @latest))
  if before.is_empty() {
    return if after.is_empty() { none } else { after.earliest }
  }

  if after.is_empty() or wanted - before.latest <= after.earliest - wanted {
    before.latest
  } else {
    after.earliest
  }
}

// How long it may be from the end of one visit to the start of another.
pub data Pause { min: Minutes, max: Minutes? }

pub fn Pause.allows(self, end: Minutes, next_start: Minutes) -> Bool {
  next_start >= end + @min and (@max is not some(max) or next_start <= end + max)
}

// Returns the part of this window that leaves `pause` after a visit that starts within `before` and
// lasts for `length`.
pub fn Window.following(self, before: Window, length: Minutes, pause: Pause) -> Window {
  claim if before.holes.is_empty() {
    every start: Minutes {
      result.has(start)
        == (@has(start)
          and start >= before.earliest + length + pause.min
          and (pause.max is not some(most) or start <= before.latest + length + most))
    }
  }

  earliest = before.earliest + length + pause.min
  most = pause.max else return @within(earliest, @latest)
  var part = @within(earliest, before.latest + length + most)
  for hole in before.holes {
    part.bar(Span { start: hole.start + length + most, end: hole.end + length + pause.min })
  }

  part
}

// Returns the part of this window in which a visit of `length` leaves `pause` before one that
// starts within `next`.
pub fn Window.preceding(self, next: Window, length: Minutes, pause: Pause) -> Window {
  claim every start: Minutes {
    if result.has(start) { @has(start) }
  }

  claim if next.holes.is_empty() {
    every start: Minutes {
      result.has(start)
        == (@has(start)
          and start <= next.latest - length - pause.min
          and (pause.max is not some(most) or start >= next.earliest - length - most))
    }
  }

  latest = next.latest - length - pause.min
  most = pause.max else return @within(@earliest, latest)
  var part = @within(next.earliest - length - most, latest)
  for hole in next.holes {
    part.bar(Span { start: hole.start - length - pause.min, end: hole.end - length - most })
  }

  part
}

// A pause between two visits of a list, by their positions. The first lasts for `length`.
pub data Link { from: Size, to: Size, length: Minutes, pause: Pause }

// Narrows each visit's window to the starts that are part of some timetable that keeps every link.
// Returns none if there's no such timetable. If the links form a circle and the windows have holes,
// a start that's in none may be left between the two ends.
pub fn narrowed(take windows: List<Window>, links: [Link]) -> List<Window>? {
  loop {
    if windows.any(window => window.is_empty()) { return none }
    before = copy windows
    for Link { from, to, length, pause } in links {
      windows[to] = windows[to].following(windows[from], length, pause)
      windows[from] = windows[from].preceding(windows[to], length, pause)
    }

    if windows == before { return windows }
  }
}

// The same, but a visit that has no start at all needs no room. Its window stays empty.
pub fn narrowed_among_possible(windows: [Window], links: [Link]) -> List<Window>? {
  kept = links.filter(link => not windows[link.from].is_empty() and not windows[link.to].is_empty())
  possible = windows.map(window => if window.is_empty() { Window.at(0) } else { window })
  var narrow = try narrowed(possible, kept)
  for at, window in windows {
    if window.is_empty() { narrow[at] = window }
  }

  narrow
}
