type Small = Int where 0 <= it <= 5
type Place = Int where 0 <= it <= 2

data SmallLink { from: Place, to: Place, min: Small, max: Small? }

test "a window is narrowed to just the starts that some timetable has" (
  latest: [Small; 3],
  small_links: List<SmallLink>,
) {
  windows = latest.map(it => Window { earliest: 0, latest: it * 2 })
  links = small_links.first_items(3).map(link => Link {
    from: link.from,
    to: link.to,
    length: 1,
    pause: Pause { min: link.min / 2, max: link.max },
  })

  var timetables = List<[Int; 3]>()
  for a in 0..=windows[0].latest {
    for b in 0..=windows[1].latest {
      for c in 0..=windows[2].latest {
        starts = [a, b, c]
        if links.all(it => it.pause.allows(starts[it.from] + 1, starts[it.to])) {
          timetables.push(starts)
        }
      }
    }
  }

  found = narrowed(windows, links)
  expect (found is none) == timetables.is_empty()
  for i, window in found else [] {
    expect window.earliest == timetables.map(starts => starts[i]).min()
    expect window.latest == timetables.map(starts => starts[i]).max()
  }
}
