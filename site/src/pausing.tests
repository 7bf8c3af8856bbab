// What the picture shows of the host's acts while the party is paused.
import shading { Vec2, direction, vec2 }
import test_tabs { css, role }
import ./party/fixtures { page_step }
import ./party/host { Act }
import ./party/party { Party }
import ./party/room
import ./party/screen { Screen, half_length }
import ./rules/ids { GuestId, guest_ids }
import ./watching { Watch }

with test_tabs

type Device = mouse | finger | keys

// `at` is where the pointer or the keys' cursor is.
data Host { watch: Watch, device: Device, at: Vec2 = Vec2.zero() }

// Each device is tried in one lens, in evening 3, which is paused at once.
fn paused_host() -> Host {
  (device, lens) = each((Device.mouse, "Party"), (Device.keys, "Noise"), (Device.finger, "Carpet"))
  var watch = Watch(evening: 3)
  watch.toggle_pause()
  watch.tab.click(role(:button, lens))
  watch.run(3)
  Host { watch, device }
}

// A key moves the cursor by a meter, so places are in whole meters.
fn Host.walk_cursor(edit self, to: Vec2) {
  way = to - @at
  for (key, meters) in [("d", way.x), ("a", -way.x), ("s", way.y), ("w", -way.y)] {
    for _ in 0..meters.round().to_int_clamped() { @watch.tab.press(key) }
  }

  @at = to
}

// Does it on the page, and to the twin.
fn Host.press(edit self, at: Vec2, doing: Act) {
  @watch.mirror(doing)
  match @device {
    :mouse => {
      @watch.point_at(at)
      @watch.tab.pointer_down()
    }
    :finger => @watch.finger_down(at)
    :keys => {
      @walk_cursor(at)
      @watch.tab.press("e")
    }
  }
}

fn Host.drag(edit self, to: Vec2) {
  @watch.mirror(:move_to(to))
  match @device {
    :mouse => @watch.point_at(to)
    :finger => @watch.finger_move(to)
    :keys => @walk_cursor(to)
  }
}

fn Host.let_go(edit self) {
  @watch.mirror(:let_go)
  match @device {
    :mouse => @watch.tab.pointer_up()
    :finger => @watch.tab.finger_up()
    :keys => @watch.tab.press("e")
  }
}

fn Host.go_on(edit self, beats: Int) {
  @watch.toggle_pause()
  @watch.run(beats)
  @watch.draw()
}

test "in a pause, a tray is shown where it's set down, and follows a drag" {
  set_time_limit(20m)
  var host = paused_host()
  (first, last, corner) = (vec2(6, 4), vec2(16, 4), vec2(26.5, 17.5))
  gowns = host.watch.plain_guests()[..8].map(id => host.watch.gown_of(id))
  host.watch.draw()
  before = gowns.map(gown => host.watch.color_at(gown))

  // A finger takes a tray only once it drags.
  host.press(first - vec2(1, 0), :take_tray(first - vec2(1, 0)))
  host.drag(first)
  host.watch.draw()
  expect host.watch.has_pastry_near(first) and host.watch.brightness_at(corner) < 200
  expect host.watch.tab.is_visible("72 snacks served = 72 held + 0 eaten")

  host.drag(last)
  host.watch.draw()
  expect host.watch.has_pastry_near(last) and not host.watch.has_pastry_near(first)
  expect gowns.map(gown => host.watch.color_at(gown)) == before

  // It can be picked up again where it's shown, and no other tray is sent for.
  host.let_go()
  host.press(last, :take_tray(last))
  expect host.watch.twin.hand.holding == :tray(1)
  host.drag(first)
  host.let_go()
  host.watch.draw()
  expect host.watch.has_pastry_near(first) and not host.watch.has_pastry_near(last)
  expect host.watch.tab.is_visible("72 snacks served = 72 held + 0 eaten")

  host.go_on(4)
  expect host.watch.has_pastry_near(first) and not host.watch.has_pastry_near(last)
}

test "in a pause, a press where a tray came from sets down another" {
  set_time_limit(5m)
  var host = Host { watch: Watch(evening: 3), device: :mouse }
  host.watch.toggle_pause()
  host.watch.run(1)
  (from, to) = (vec2(-8, -7), vec2(12, -7))
  host.press(from, :take_tray(from))
  host.drag(to)
  host.let_go()
  host.press(to, :take_tray(to))
  expect host.watch.twin.hand.holding == :tray(0)
  host.let_go()
  host.watch.run(1)
  expect host.watch.tab.is_visible("36 snacks served = 36 held + 0 eaten")

  host.press(from, :take_tray(from))
  expect host.watch.twin.hand.holding == :tray(2)
  host.let_go()
  host.watch.draw()
  expect host.watch.has_pastry_near(from) and host.watch.has_pastry_near(to)
  expect host.watch.tab.is_visible("72 snacks served = 72 held + 0 eaten")
}

test "in a pause, screens stand still, and each comes to rest on its outline" {
  set_time_limit(20m)
  var host = paused_host()
  host.watch.tab.click("Screens")
  host.press(vec2(0, 0), :take_screen(vec2(0, 0)))
  host.drag(vec2(-9, 12))
  host.watch.draw()
  first = Screen { ..host.watch.twin.screens[6], center: vec2(-9, 12) }
  expect has_outline(host.watch, first)

  host.drag(vec2(0, 15))
  host.let_go()
  host.press(vec2(23, 9), :take_screen(vec2(23, 9)))
  host.drag(vec2(29, 3))
  host.let_go()
  host.watch.draw()
  rested = screens_at_rest(host.watch.twin)
  expect (rested[6].center - vec2(0, 15)).length() < 0.01
  expect 0 < room.inset(rested[3].point(half_length)) < 0.21
  expect not has_outline(host.watch, first)
  for id, standing in host.watch.twin.screens {
    expect host.watch.has_paper_at(standing.point(0.22))
    expect has_outline(host.watch, rested[id]) == (id == 3 or id == 6)
  }

  host.go_on(0)
  expect not has_outline(host.watch, rested[6])
  host.watch.run(16)
  host.watch.draw()
  for screen in [rested[3], rested[6]] {
    expect host.watch.has_paper_at(screen.point(0.22)) and not has_outline(host.watch, screen)
  }
}

test "a screen that was moving when the pause began has an outline" {
  set_time_limit(5m)
  var watch = Watch(evening: 3)
  watch.tab.click("Screens")
  watch.tap(vec2(0, -17), doing: :take_screen(vec2(0, -17)))
  watch.mirror(:let_go)
  watch.run(1)
  watch.toggle_pause()
  watch.draw()
  rested = screens_at_rest(watch.twin)
  moving =
    List.filled_by(7, id => id).filter(id => rested[id].distance_to(watch.twin.screens[id]) > 3)
  expect moving.size == 1 and has_outline(watch, rested[moving[0]])
  expect watch.has_paper_at(watch.twin.screens[moving[0]].point(0.22))
}

fn screens_at_rest(take party: Party) -> List<Screen> {
  for _ in 0..600 { host.step(edit party, page_step) }
  party.screens[..]
}

// An outline is pure white, and crosses a line over the middle of each panel on both sides.
fn has_outline(watch: Watch, screen: Screen) -> Bool {
  [F32(-2.19), -0.44, 2.19].all(grip => [F32(-1), 1].all(side => {
    [F32(0.26), 0.31, 0.36].any(across => {
      color = watch.color_at(screen.point(grip) + screen.along.perpendicular() * (side * across))
      min(color.r, min(color.g, color.b)) > 225
    })
  }))
}

test "in a pause, the last glass is shown with its hush, and its giver is marked" {
  set_time_limit(20m)
  var host = paused_host()
  host.watch.tab.click("Glass")
  (first, second) = (vec2(-11, 3), vec2(12, -2))
  first_giver = host.tap_glass(first)
  expect shown_of_toast(host.watch, first, first_giver) == [true, true, true]

  giver = host.tap_glass(second)
  expect shown_of_toast(host.watch, second, giver) == [true, true, true]
  expect shown_of_toast(host.watch, first, first_giver) == [false, false, false]

  // The glass stays when the party goes on, and the marks of the pause go.
  host.go_on(7)
  expect shown_of_toast(host.watch, second, giver) == [true, false, false]
  host.watch.run(26)
  expect host.watch.tab.has_text(css(".toasts"), "from {host.watch.name_of(giver)}.")
}

test "in a hush, a glass on a petal marks the guest whom Look follows there, and they give the toast" {
  set_time_limit(5m)
  var watch = Watch(evening: 3)
  watch.tab.click("Glass")
  watch.tap(vec2(3, 3), doing: :tap_glass(vec2(3, 3)))
  watch.run(12)
  watch.toggle_pause()

  // This gown lies nearer to a neighbor's head than to its owner's, and its whole hush is in view.
  twin = copy watch.twin
  guest = guest_ids.first_where(id => {
    twin.guests[id].at.x.abs() < 13
      and twin.guests[id].at.y.abs() < 4
      and twin.circles.circle_of(id) is not none
      and not twin.snacks.in_hand[id]
      and twin.guest_at(watch.gown_of(id)) == id
      and twin.guests.any(other => (other.at - watch.gown_of(id)).length() < 0.4)
  }) else panic("a hush turns gowns across heads")

  (name, gown) = (watch.name_of(guest), watch.gown_of(guest))
  watch.tab.click("Look")
  watch.follow(guest)
  expect watch.tab.texts(css(".guest h3")) == [name]
  watch.tab.click("Stop following")
  watch.tab.click("Glass")
  watch.tap(gown)
  watch.draw()
  expect shown_of_toast(watch, gown, guest)[2]

  watch.toggle_pause()
  watch.run(34)
  expect watch.tab.has_text(css(".toasts"), "from {name}.")
}

// Returns the guest who's tapped, or else nearest. In a party that has just opened, they're in a
// circle and not eating.
fn Host.tap_glass(edit self, at: Vec2) -> GuestId {
  @press(at, :tap_glass(at))
  if @device != :keys { @let_go() }
  @watch.draw()
  nearest =
    guest_ids.min_by(id => (@watch.twin.guests[id].at - at).length()) else panic("there are guests")
  @watch.twin.guest_at(at) else nearest
}

// Whether the glass is seen, the edge of its hush, and a halo around the giver.
fn shown_of_toast(watch: Watch, at: Vec2, giver: GuestId) -> List<Bool> {
  edge = List.filled_by(12, hour => at + direction(F32(hour) * 0.52) * 16)
  moonlit = [edge, watch.halo_of(giver, 1.1)].map(places => places.count(place => {
    color = watch.color_at(place)
    color.b > 200 and color.g > 140
  }))

  [watch.has_glass_at(at), moonlit[0] >= 7, moonlit[1] >= 7]
}
