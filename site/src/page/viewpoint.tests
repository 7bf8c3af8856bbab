fn wide_window() -> Viewpoint {
  var viewpoint = Viewpoint()
  viewpoint.resize(1400.0, 840.0)
  viewpoint
}

test "a wide window shows the whole room, in the middle" {
  expect wide_window().camera() == Camera2d { top_left: vec2(-35, -21), size: vec2(70, 42) }
}

test "zooming in keeps the same place under the pointer" {
  var viewpoint = wide_window()
  viewpoint.follow(Motion { x: 900.0, y: 220.0, scale: 4.0 })
  expect viewpoint.place_under(900.0, 220.0) == vec2(10, -10)
  expect viewpoint.camera().size == vec2(17.5, 10.5)
}

test "the room can't be dragged out of sight" {
  var viewpoint = wide_window()
  viewpoint.follow(Motion { x: 700.0, y: 420.0, scale: 2.0 })
  viewpoint.follow(Motion { x: 0.0, y: 0.0, dx: 9000.0, dy: 9000.0 })
  expect viewpoint.camera().top_left == vec2(-30, -21)
}

test "a view that the viewer chose survives a change of size" {
  var viewpoint = wide_window()
  viewpoint.follow(Motion { x: 900.0, y: 220.0, scale: 4.0 })
  middle = viewpoint.place_under(700.0, 420.0)
  viewpoint.resize(1400.0, 800.0)
  expect viewpoint.place_under(700.0, 400.0) == middle
  expect viewpoint.camera().size == vec2(17.5, 10)
}

test "a place is brought to the middle, or as near as the walls allow" {
  var viewpoint = wide_window()
  viewpoint.center_on(vec2(20, 10))
  expect viewpoint == wide_window()

  viewpoint.follow(Motion { x: 700.0, y: 420.0, scale: 4.0 })
  viewpoint.center_on(vec2(20, 10))
  expect viewpoint.place_under(700.0, 420.0) == vec2(20, 10)
  viewpoint.center_on(vec2(-28, -19))
  expect viewpoint.camera() == Camera2d { top_left: vec2(-30, -21), size: vec2(17.5, 10.5) }
}
