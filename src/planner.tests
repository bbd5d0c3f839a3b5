import ./home { Visit }
import ./round { Round }
import ./samples { by, by_pair, gap, hints_for, home_with, meal, working }
import ./spacing { Span }

fn planned(homes: [Home], rounds: [Round], was: [List<Booking?>] = []) -> Rota {
  var rota = Rota(copy homes, copy rounds)
  plan(edit rota, hints_for(homes, was))
  rota
}

fn bookings(rota: Rota) -> List<Booking?> { rota.homes.flat_map(home => copy home.bookings) }

test "an early visit leaves room for a later one" {
  home = home_with([meal(0, 200), meal(0, 300), meal(400, 400)], links: [
    gap(0, 1, 60, 90),
    gap(1, 2, 60, 90),
  ])
  expect bookings(planned([home], [working(0, 600)])) == [by(0, 160), by(0, 280), by(0, 400)]
}

test "a helper goes to the person who knows them, though a stranger's visit comes first" {
  homes = [home_with([meal(0, 0)]), home_with([meal(10, 10)], familiar: [0])]
  expect bookings(planned(homes, [working(0, 99), working(0, 99)])) == [by(1, 0), by(0, 10)]
}

test "a repair keeps what still fits, and the time and the partner of what doesn't" {
  homes = [home_with([meal(0, 100, team_size: 2)]), home_with([meal(200, 300)])]
  rounds = [working(0, 400), working(200, 400), working(0, 400), working(0, 400)]
  repaired = planned(homes, rounds, was: [[by_pair(1, 3, 70)], [by(1, 250)]])
  expect bookings(repaired) == [by_pair(3, 0, 70), by(1, 250)]
}

test "a stranger gives way to a familiar helper whom another change has freed" {
  homes = [home_with([meal(0, 0)], familiar: [1]), home_with([meal(5, 5)], familiar: [2])]
  repaired = planned(homes, List.filled(3, working(0, 99)), was: [[by(0, 0)], [by(1, 5)]])
  expect bookings(repaired) == [by(1, 0), by(2, 5)]
}

test "an uncovered visit has a reason" {
  second = VisitId { home: 0, visit: 1 }
  visits = [meal(0, 0), meal(100, 100)]
  expect why_uncovered(planned([home_with(visits)], [working(0, 50)]), second) == :no_helper_free

  limited = planned([home_with(visits, max_helpers: 1)], [working(0, 50), working(50, 200)])
  expect why_uncovered(limited, second) == :helper_limit

  overlapping = planned([home_with([meal(0, 0), meal(10, 29)])], [working(0, 99), working(0, 99)])
  expect why_uncovered(overlapping, second) == :no_time_between_visits
}

test "a person's visits all move, so that the one that lost its helper keeps its gaps" {
  home = home_with([meal(0, 200), meal(0, 300), meal(0, 400)], links: [
    gap(0, 1, 70, 70),
    gap(1, 2, 70, 70),
  ])
  repaired =
    planned([home], [working(0, 200), working(230, 400)], was: [[by(0, 0), by(0, 100), by(0, 200)]])
  expect bookings(repaired) == [by(0, 30), by(0, 130), by(1, 230)]
}

test "someone else's visit moves to make room, but never loses its helper" {
  was: List<List<Booking?>> = [[by(0, 0)], [none]]
  flexible = planned([home_with([meal(0, 100)]), home_with([meal(0, 0)])], [working(0, 200)], was)
  expect bookings(flexible) == [by(0, 40), by(0, 0)]

  fixed = planned([home_with([meal(0, 39)]), home_with([meal(0, 0)])], [working(0, 200)], was)
  expect bookings(fixed) == [by(0, 0), none]
}

test "a familiar helper's opening isn't taken if it would cost the next visit its cover" {
  home = home_with([meal(0, 150), meal(150, 300)], familiar: [0], links: [gap(0, 1, 60, 70)])
  rota = planned([home], [working(0, 30), working(110, 140), working(200, 230)])
  expect bookings(rota) == [by(1, 110), by(2, 200)]
}

test "a freed helper takes a stranger's place, and the stranger covers another visit" {
  homes = [
    home_with([meal(0, 100)], familiar: [0]),
    home_with([meal(0, 0)], familiar: [0]),
    home_with([meal(0, 0)]),
  ]
  var rota = Rota(copy homes, [working(0, 200), working(0, 30)])
  expect rota.try_book(VisitId { home: 0, visit: 0 }, by(0, 100))
  expect rota.try_book(VisitId { home: 1, visit: 0 }, by(1, 0))
  expect settle_around(edit rota, hints_for(homes), homes: [0], freed: [0]) == Set.of([1, 2])
  expect bookings(rota) == [by(0, 100), by(0, 0), by(1, 0)]
}

test "after a change, a visit that lost its booking goes before one that had none" {
  homes = [home_with([meal(0, 0), meal(10, 10)])]
  var rota = Rota(copy homes, [working(0, 200)])
  _ = settle_around(edit rota, hints_for(homes, [[none, by(0, 50)]]), homes: [0], freed: [])
  expect bookings(rota) == [none, by(0, 10)]
}

fn with_hole(take visit: Visit, start: Int, end: Int) -> Visit {
  visit.window.bar(Span { start, end })
  visit
}

test "a visit goes to the nearer side of a hole in its window, and never into it" {
  homes = [home_with([with_hole(meal(0, 100), 21, 80)])]
  (was, start) = each((49, 20), (51, 80))
  expect bookings(planned(homes, [working(0, 200)], [[by(0, was)]])) == [by(0, start)]
  expect bookings(planned(homes, [working(21, 109)], [[by(0, was)]])) == [none]
}

test "an early visit leaves room for a later one, on one side of its hole" {
  visits = [meal(0, 100), with_hole(meal(100, 200), 121, 180)]
  home = home_with(visits, links: [gap(0, 1, 70, 80)])
  expect bookings(planned([home], [working(30, 300)])) == [by(0, 70), by(0, 180)]
}
