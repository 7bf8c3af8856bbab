test "joining a second circle leaves the first, and gives up its floor" {
  var circles = Circles()
  expect circles.join(7, 0) and circles.join(8, 0)
  circles.give_floor(7)
  expect circles.join(7, 1)
  expect circles.all[0].members == [8] and circles.all[1].members == [7]
  expect circles.all[0].speaker is none and not circles.is_speaking(7)
  expect circles.occupied() == [0, 1] and circles.vacant() == 2
}

test "taking the floor silences the last speaker" {
  var circles = Circles()
  expect circles.join(1, 5) and circles.join(2, 5)
  circles.give_floor(1)
  circles.give_floor(2)
  expect circles.is_speaking(2) and not circles.is_speaking(1)
}

test "a full circle turns a guest away, who stays where they were" {
  var circles = Circles()
  for guest in 0..most_members { expect circles.join(guest, 0) }
  expect circles.join(50, 1)
  expect not circles.join(50, 0)
  expect circles.circle_of(50) == 1
}
