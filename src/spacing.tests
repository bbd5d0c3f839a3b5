type Small = Int where 0 <= it <= 5
type Place = Int where 0 <= it <= 2

data SmallLink { from: Place, to: Place, min: Small, max: Small? }

test "a window is narrowed to just the starts that some timetable has" (
  latest: [Small; 3],
  small_links: List<SmallLink>,
) {
  windows = latest.map(it => Window { earliest: 0, latest: it * 2 })
  links = small_links.first_items(3).map(link => Link {
    from: link.from,
    to: link.to,
    length: 1,
    pause: Pause { min: link.min / 2, max: link.max },
  })

  var timetables = List<[Int; 3]>()
  for a in 0..=windows[0].latest {
    for b in 0..=windows[1].latest {
      for c in 0..=windows[2].latest {
        starts = [a, b, c]
        if links.all(it => it.pause.allows(starts[it.from] + 1, starts[it.to])) {
          timetables.push(starts)
        }
      }
    }
  }

  found = narrowed(windows, links)
  expect (found is none) == timetables.is_empty()
  for i, window in found else [] {
    expect window.earliest == timetables.map(starts => starts[i]).min()
    expect window.latest == timetables.map(starts => starts[i]).max()
  }
}

type Minute = Int where 0 <= it <= 20

data SmallSpan { start: Minute, length: Small }

fn holed(spans: [SmallSpan]) -> Window {
  var window = Window { earliest: 2, latest: 20 }
  for it in spans.first_items(4) {
    window.bar(Span { start: it.start, end: it.start + it.length })
  }

  window
}

fn minutes_where(is_wanted: fn(Minutes) -> Bool) -> List<Minutes> {
  List<Minutes>.filled_by(30, it => it).filter(it => is_wanted(it))
}

// Its ends are starts, and it has one hole for each run of minutes that's left out between them.
fn expect_starts(window: Window, starts: [Minutes]) {
  if starts.is_empty() {
    expect window.is_empty()
    return
  }

  holes = List
    .filled_by(starts.size - 1, at => Span { start: starts[at] + 1, end: starts[at + 1] })
    .filter(it => it.start < it.end)
  expect window == Window { earliest: starts[0], latest: starts[starts.size - 1], holes }
}

test "a window has just the starts that weren't barred, in any order" (spans: List<SmallSpan>) {
  expect_starts(
    holed(spans),
    minutes_where(start => {
      2 <= start <= 20
        and not spans.first_items(4).any(it => it.start <= start < it.start + it.length)
    }),
  )
}

test "windows with holes combine start by start" (
  first: List<SmallSpan>,
  second: List<SmallSpan>,
  least: Small,
  slack: Small?,
) {
  (a, b) = (holed(first), holed(second))
  if b.is_empty() { return }

  pause = Pause { min: least, max: slack.map(it => least + it / 2) }
  others = minutes_where(it => b.has(it))
  expect a.contains(b) == others.all(it => a.has(it))
  expect_starts(a.overlap(b), others.filter(it => a.has(it)))
  expect_starts(
    a.following(b, 1, pause),
    minutes_where(it => a.has(it) and others.any(other => pause.allows(other + 1, it))),
  )
  expect_starts(
    a.preceding(b, 1, pause),
    minutes_where(it => a.has(it) and others.any(other => pause.allows(it + 1, other))),
  )
}

test "one window is taken from another" (first: List<SmallSpan>, second: List<SmallSpan>) {
  (window, other) = (holed(first), holed(second))
  expect_starts(window.minus(other), minutes_where(it => window.has(it) and not other.has(it)))
}

test "the nearest start is the earlier of two" (spans: List<SmallSpan>, wanted: Minute) {
  window = holed(spans)
  expect window.nearest(wanted)
    == minutes_where(it => window.has(it)).min_by(it => ((it - wanted).abs(), it))
}
