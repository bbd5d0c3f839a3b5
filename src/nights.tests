// Home 0's evening has moved on day 0, for its morning on day 1.
fn blame_for(day: Size, loser: Size?, rebooked: [List<Size>]) -> Blame {
  blame(Setback { day, loser, rebooked: rebooked.map(homes => Set.of(homes)) }, home: 0)
}

test blame_for {
  1, none, [[]]        => :evening
  2, none, [[], []]    => :both
  1, 7, [[7], []]      => :evening
  2, 7, [[7], [], []]  => :evening
  2, 8, [[7], [], [8]] => :both
  2, 8, [[], [], [8]]  => :team
  2, 0, [[7], [7], []] => :team
  2, 0, [[0], [], []]  => :both
  2, 0, [[], [0], []]  => :both
  1, 0, [[], []]       => :both
}
