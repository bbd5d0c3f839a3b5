// The gaps between one person's visits, and the room that they leave for each visit.

// A time or a length in minutes. The planner counts times from 1970, so that a gap is as long as it
// says on the night that the clocks change.
pub type Minutes = Int

// The times at which a visit may start, including both ends. It's empty if `latest` is the earlier.
pub data Window { earliest: Minutes, latest: Minutes }

pub fn Window.at(start: Minutes) -> Window { Window { earliest: start, latest: start } }

pub fn Window.has(self, start: Minutes) -> Bool { @earliest <= start <= @latest }

pub fn Window.is_empty(self) -> Bool { @latest < @earliest }

pub fn Window.contains(self, other: Window) -> Bool {
  other.is_empty() or (@earliest <= other.earliest and other.latest <= @latest)
}

pub fn Window.overlap(self, other: Window) -> Window {
  Window { earliest: max(@earliest, other.earliest), latest: min(@latest, other.latest) }
}

// The smallest window that has the starts of both.
pub fn Window.joined(self, other: Window) -> Window {
  if other.is_empty() { return self }
  if @is_empty() { return other }
  Window { earliest: min(@earliest, other.earliest), latest: max(@latest, other.latest) }
}

// Returns what's left of this window on either side of `other`, which isn't empty.
pub fn Window.without(self, other: Window) -> List<Window> {
  [
    Window { ..self, latest: min(@latest, other.earliest - 1) },
    Window { ..self, earliest: max(@earliest, other.latest + 1) },
  ].filter(part => not part.is_empty())
}

// How long it may be from the end of one visit to the start of another.
pub data Pause { min: Minutes, max: Minutes? }

pub fn Pause.allows(self, end: Minutes, next_start: Minutes) -> Bool {
  next_start >= end + @min and (@max is not some(max) or next_start <= end + max)
}

// Returns the part of this window that leaves `pause` after a visit that starts within `before` and
// lasts for `length`.
pub fn Window.following(self, before: Window, length: Minutes, pause: Pause) -> Window {
  Window {
    earliest: max(@earliest, before.earliest + length + pause.min),
    latest: if pause.max is some(most) {
      min(@latest, before.latest + length + most)
    } else {
      @latest
    },
  }
}

// Returns the part of this window in which a visit of `length` leaves `pause` before one that
// starts within `next`.
pub fn Window.preceding(self, next: Window, length: Minutes, pause: Pause) -> Window {
  Window {
    earliest: if pause.max is some(most) {
      max(@earliest, next.earliest - length - most)
    } else {
      @earliest
    },
    latest: min(@latest, next.latest - length - pause.min),
  }
}

// A pause between two visits of a list, by their positions. The first lasts for `length`.
pub data Link { from: Size, to: Size, length: Minutes, pause: Pause }

// Narrows each visit's window to the starts that are part of some timetable that keeps every link.
// Returns none if there's no such timetable.
pub fn narrowed(take windows: List<Window>, links: [Link]) -> List<Window>? {
  loop {
    if windows.any(window => window.is_empty()) { return none }
    before = copy windows
    for Link { from, to, length, pause } in links {
      windows[to] = windows[to].following(windows[from], length, pause)
      windows[from] = windows[from].preceding(windows[to], length, pause)
    }

    if windows == before { return windows }
  }
}
