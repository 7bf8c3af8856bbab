// What the picture shows of the host's acts while the party is paused.
import shading { Vec2, vec2 }
import test_tabs { role }
import ./party/host { Act }
import ./watching { Watch, gown_of }

with test_tabs

type Device = mouse | finger | keys

// `at` is where the pointer or the keys' cursor is.
data Host { watch: Watch, device: Device, at: Vec2 = Vec2.zero() }

// Each device is tried in one lens, in evening 3, which is paused at once.
fn paused_host() -> Host {
  (device, lens) = each((Device.mouse, "Party"), (Device.keys, "Noise"), (Device.finger, "Carpet"))
  var watch = Watch(evening: 3)
  watch.toggle_pause()
  watch.tab.click(role(:button, lens))
  watch.run(3)
  Host { watch, device }
}

// A key moves the cursor by a meter, so places are in whole meters.
fn Host.walk_cursor(edit self, to: Vec2) {
  way = to - @at
  for (key, meters) in [("d", way.x), ("a", -way.x), ("s", way.y), ("w", -way.y)] {
    for _ in 0..meters.round().to_int_clamped() { @watch.tab.press(key) }
  }

  @at = to
}

// Does it on the page, and to the twin.
fn Host.press(edit self, at: Vec2, doing: Act) {
  @watch.mirror(doing)
  match @device {
    :mouse => {
      @watch.point_at(at)
      @watch.tab.pointer_down()
    }
    :finger => @watch.finger_down(at)
    :keys => {
      @walk_cursor(at)
      @watch.tab.press("e")
    }
  }
}

fn Host.drag(edit self, to: Vec2) {
  @watch.mirror(:move_to(to))
  match @device {
    :mouse => @watch.point_at(to)
    :finger => @watch.finger_move(to)
    :keys => @walk_cursor(to)
  }
}

fn Host.let_go(edit self) {
  @watch.mirror(:let_go)
  match @device {
    :mouse => @watch.tab.pointer_up()
    :finger => @watch.tab.finger_up()
    :keys => @watch.tab.press("e")
  }
}

fn Host.go_on(edit self, beats: Int) {
  @watch.toggle_pause()
  @watch.run(beats)
  @watch.draw()
}

test "in a pause, a tray is shown where it's set down, and follows a drag" {
  set_time_limit(5m)
  var host = paused_host()
  (first, last, corner) = (vec2(6, 4), vec2(16, 4), vec2(26.5, 17.5))
  gowns = host.watch.plain_guests()[..8].map(gown_of)
  host.watch.draw()
  before = gowns.map(gown => host.watch.color_at(gown))

  // A finger takes a tray only once it drags.
  host.press(first - vec2(1, 0), :take_tray(first - vec2(1, 0)))
  host.drag(first)
  host.watch.draw()
  expect host.watch.has_pastry_near(first) and host.watch.brightness_at(corner) < 200
  expect host.watch.tab.is_visible("72 snacks served = 72 held + 0 eaten")

  host.drag(last)
  host.watch.draw()
  expect host.watch.has_pastry_near(last) and not host.watch.has_pastry_near(first)
  expect gowns.map(gown => host.watch.color_at(gown)) == before

  // It can be picked up again where it's shown, and no other tray is sent for.
  host.let_go()
  host.press(last, :retake_tray(1, last))
  host.drag(first)
  host.let_go()
  host.watch.draw()
  expect host.watch.has_pastry_near(first) and not host.watch.has_pastry_near(last)
  expect host.watch.tab.is_visible("72 snacks served = 72 held + 0 eaten")

  host.go_on(4)
  expect host.watch.has_pastry_near(first) and not host.watch.has_pastry_near(last)
}
