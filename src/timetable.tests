import ./samples { gap, home_with, meal }

test "visits that have to overlap have no timetable" {
  expect Timetable.of(home_with([meal(0, 0), meal(10, 29)])) is none
  expect Timetable.of(home_with([meal(0, 0), meal(10, 30)]))?.windows[1] == Window.at(30)
}

test "a visit is fixed at the nearest start that leaves two others time" {
  var timetable =
    Timetable.of(home_with([meal(0, 200), meal(0, 30), meal(0, 30)])) else panic("there is one")
  expect not timetable.limit(0, Window.at(30))
  expect timetable.fix_near(0, 30) and timetable.windows[0] == Window.at(60)
}

test "a visit that has no start needs no time" {
  home = home_with([meal(0, 100), meal(200, 200)], links: [gap(0, 1, 70, 80)])
  expect Timetable.of(home)?.windows[0] == Window { earliest: 90, latest: 100 }
  expect Timetable.of(home.with_windows([home.visits[0].window, Window.empty()]))?.windows[0]
    == home.visits[0].window
}
