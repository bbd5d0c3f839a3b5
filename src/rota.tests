import ./samples { by, by_pair, gap, home_with, meal, working }

const first = VisitId { home: 0, visit: 0 }
const second = VisitId { home: 0, visit: 1 }
const next_door = VisitId { home: 1, visit: 0 }

test "a two-person visit needs two different helpers, who are both there to the end" {
  var rota = Rota([home_with([meal(0, 100, team_size: 2)])], [working(0, 200), working(20, 80)])
  for wrong in [
    by(0, 20),
    by_pair(0, 0, 20),
    by_pair(0, 1, 19),
    by_pair(0, 1, 51),
    by_pair(0, 2, 20),
  ] {
    expect not rota.try_book(first, wrong)
  }

  expect rota.try_book(first, by_pair(0, 1, 50))
  expect rota.rounds.all(round => round.stops.map(it => it.start) == [50])
}

test "a visit moves only as far as its gap allows" {
  var rota =
    Rota([home_with([meal(0, 500), meal(0, 500)], links: [gap(0, 1, 60, 90)])], [working(0, 600)])
  expect rota.try_book(first, by(0, 100)) and rota.try_book(second, by(0, 200))
  expect [79, 80, 110, 111].map(start => rota.fits(first, by(0, start)))
    == [false, true, true, false]
}

test "a helper is free again once their visit is moved or unbooked" {
  var rota =
    Rota([home_with([meal(0, 100)]), home_with([meal(0, 100)])], [working(0, 200), working(0, 200)])
  expect rota.try_book(first, by(0, 0)) and not rota.fits(next_door, by(0, 39))
  expect rota.try_book(first, by(1, 0)) and rota.fits(next_door, by(0, 0))
  rota.unbook(first)
  expect rota.fits(next_door, by(1, 0))
}

test "nobody is booked without the skill, or beyond the person's limit" {
  bath = Visit { ..meal(0, 100), care: :bathing }
  expect not Rota([home_with([bath])], [working(0, 200)]).fits(first, by(0, 0))

  var rota = Rota(
    [home_with([meal(0, 0), meal(50, 50)], max_helpers: 1)],
    [working(0, 200), working(0, 200)],
  )
  expect rota.try_book(first, by(0, 0)) and not rota.fits(second, by(1, 50))
  expect rota.fits(first, by(1, 0)) and rota.fits(second, by(0, 50))
}

test "a home that's replaced has its new windows, and holds none of its helpers" {
  var rota = Rota([home_with([meal(0, 0)]), home_with([meal(0, 0)])], [working(0, 200)])
  expect rota.try_book(first, by(0, 0))
  rota.replace_home(0, home_with([meal(50, 50)]))
  expect rota.try_book(next_door, by(0, 0)) and rota.try_book(first, by(0, 50))
}
