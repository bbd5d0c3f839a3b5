import ./spacing { Pause }

fn booking(start: Minutes, lead: Size) -> Booking { Booking { start, team: Team { lead } } }

// Two visits of 30 minutes, with one to two hours between them. Helper 7 came earlier in the week.
fn two_visits() -> Home {
  visit = Visit {
    care: :meal,
    length: 30,
    window: Window { earliest: 0, latest: 600 },
    team_size: 1,
  }

  link = Link { from: 0, to: 1, length: 30, pause: Pause { min: 60, max: 120 } }
  Home([visit, visit], [link], travel: 0, familiar: [7], met: [7], max_helpers: 2)
}

test "a booked visit narrows the window of the one after it, and of the one before" {
  var home = two_visits()
  home.book(0, booking(100, 7))
  expect home.window_for(1) == Window { earliest: 190, latest: 250 }
  expect home.window_for(0) == Window { earliest: 0, latest: 600 }
  home.book(1, booking(200, 7))
  expect home.window_for(0) == Window { earliest: 50, latest: 110 }
}

test "a person has one visit at a time" {
  var home = two_visits()
  home.book(0, booking(100, 7))
  expect [70, 71, 129, 130].map(from => home.skip_obstacles(1, from)) == [70, 130, 130, 130]
}

test "a helper counts toward the limit while they're booked, and for good once they've come" {
  var home = two_visits()
  home.book(0, booking(100, 3))
  home.book(1, booking(200, 7))
  expect home.faces == [7, 3] and home.faces_without(0) == [7]
  home.unbook(0)
  home.unbook(1)
  expect home.faces == [7]
}
