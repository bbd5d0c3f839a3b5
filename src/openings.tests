import ./samples { by, by_pair, home_with, meal, working }

const visit = VisitId { home: 0, visit: 0 }
const at_50 = Wish { start: 50, room: Window { earliest: 0, latest: 100 } }

test "a familiar helper at another time goes before a stranger at the wished time" {
  rota = Rota([home_with([meal(0, 100)], familiar: [1])], [working(0, 200), working(100, 200)])
  expect best_opening(rota, visit, at_50) == by(1, 100)
}

test "a stranger comes if the familiar helper misses the window by a minute" {
  rota = Rota([home_with([meal(0, 100)], familiar: [1])], [working(0, 200), working(101, 200)])
  expect best_opening(rota, visit, at_50) == by(0, 50)
  expect best_opening(rota, visit, at_50, max_strangers: 0) is none
}

test "two familiar helpers who are never free together give one of them a stranger" {
  home = home_with([meal(0, 100, team_size: 2)], familiar: [2, 3])
  rota = Rota([home], [working(0, 200), working(0, 200), working(0, 60), working(60, 200)])
  expect best_opening(rota, visit, at_50) == by_pair(2, 0, 30)
}

test "among strangers, the one who was to come is first, and then one who is coming anyway" {
  var rota = Rota([home_with([meal(0, 100), meal(200, 200)])], List.filled(4, working(0, 300)))
  expect best_opening(rota, visit, Wish { ..at_50, regulars: [3] }) == by(3, 50)
  expect rota.try_book(VisitId { home: 0, visit: 1 }, by(2, 200))
  expect best_opening(rota, visit, Wish { ..at_50, regulars: [3] }) == by(2, 50)
  expect best_opening(rota, visit, Wish { ..at_50, team: Team { lead: 1 } }) == by(1, 50)
}

test "an opening beyond the person's limit is noticed, but not offered" {
  rota =
    Rota([home_with([meal(0, 100, team_size: 2)], max_helpers: 1)], List.filled(2, working(0, 200)))
  expect best_opening(rota, visit, at_50) is none and has_opening_beyond_limit(rota, visit)
}
