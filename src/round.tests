fn stop_at(home: Size) -> Stop { Stop { home, visit: 0, length: 30, travel: 10 * home } }

fn round_with_a_stop() -> Round {
  var round = Round([], [Span { start: 0, end: 60 }, Span { start: 600, end: 700 }])
  round.add(stop_at(1), 200)
  round
}

test "a stop has to be wholly within working time" {
  round = round_with_a_stop()
  expect [59, 60, 570, 571].map(from => round.skip_obstacles(stop_at(2), from))
    == [60, 60, 570, 700]
}

test "each home takes its own time to get to" {
  round = round_with_a_stop()
  expect [160, 161, 249, 250].map(from => round.skip_obstacles(stop_at(2), from))
    == [160, 250, 250, 250]
}

test "a helper who stays in one home needs no time to travel" {
  next_visit = Stop { ..stop_at(1), visit: 1 }
  expect round_with_a_stop().skip_obstacles(next_visit, 200) == 230
}

test "a stop isn't in its own way, nor in another's once it's removed" {
  var round = round_with_a_stop()
  expect round.skip_obstacles(stop_at(1), 210) == 210
  round.remove(1, 0)
  expect round.skip_obstacles(stop_at(2), 210) == 210
}

test "a helper can start from another home only if there's time to get from there" {
  var round = round_with_a_stop()
  last = Stop { ..stop_at(2), visit: none }
  expect not round.start_from(TimedStop { stop: last, start: 161 }) and round.stops.size == 1
  expect round.start_from(TimedStop { stop: last, start: 160 })
  expect round.start_from(TimedStop { stop: last, start: 50 })
  expect round.stops.map(it => it.start) == [50, 200]
  expect round.last_stop() == TimedStop { stop: Stop { ..stop_at(1), visit: none }, start: 200 }
}
