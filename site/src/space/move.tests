import ../rules/level

test "a step keeps to her level, and she can pick unless the camera is far out" {
  (aimed, farthest) = each((level.room, 4), (level.floor, 4), (30, 31))
  expect Levels.during(:step, farthest, aimed) == Levels.at_rest(aimed)
  expect Levels.during(:step, farthest + 1, aimed)
    == Levels { ..Levels.at_rest(aimed), pointer: none }
}

test "in a zoom the bar goes ahead of the caption, and the mark waits for the last level" {
  expect Levels.during(:zoom, 7, 20)
    == Levels { aimed: 20, caption: 7, zoom_bar: 20, pointer: 7, mark: none }
  expect Levels.during(:zoom, 20, 20) == Levels.at_rest(20)
}

test "in a flight the caption and the bar follow the camera, and nothing is picked or marked" {
  passing = each(1, 7)
  expect Levels.during(:flight, passing, 1)
    == Levels { aimed: 1, caption: passing, zoom_bar: passing, pointer: none, mark: none }
}
