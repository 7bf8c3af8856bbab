// What the page's tests share. To know where to look in the picture, a test runs a twin of the
// page's party, from the same seed and in the same steps.
import shading { Vec2, Vec3, direction, vec2, vec3 }
import test_tabs { BrowserTab, TestColor, css, open_blank_tab, wait }
import ./draw/palette
import ./party/fixtures { play_steps }
import ./party/host { Act }
import ./party/marks
import ./party/names
import ./party/party { Party }
import ./rules/ids { GuestId, guest_ids }

// A test that moves the view says where it should now be: which place is in the `middle` of the
// canvas, and how many times it's enlarged.
pub data Watch {
  tab: BrowserTab,
  twin: Party,
  opened: Moment,
  beats: Int = 0,
  is_paused: Bool = false,
  middle: Vec2 = Vec2.zero(),
  zoom: F64 = 1.0,
}

// The GPU is slow in a test, so the page gets a frame for each beat, and draws only when asked.
pub fn Watch.new(evening: Int = 1) -> Watch {
  tab = open_blank_tab()
  tab.add_gpu()
  tab.resize(1200, 758)
  tab.set_frame_rate(4)
  tab.visit("/?evening={evening}")
  tab.set_gpu_drawing(false)
  opened = Clock.now()
  wait(10ms)
  Watch { tab, twin: Party(evening), opened }
}

pub fn Watch.run(edit self, beats: Int) {
  wait(250ms * beats)
  @catch_up()
}

// A click may take a frame too, so the twin goes by the clock and not by how long a test waited.
fn Watch.catch_up(edit self) {
  while @beats < (Clock.now() - @opened).ms() / 250 {
    if not @is_paused { play_steps(edit @twin, 15) }
    @beats += 1
  }
}

pub fn Watch.toggle_pause(edit self) {
  @catch_up()
  @tab.press("p")
  @is_paused = not @is_paused
}

// Does to the twin what a step of the test is about to do to the page.
pub fn Watch.mirror(edit self, act: Act) {
  @catch_up()
  host.perform(edit @twin, act, is_paused: @is_paused)
}

// Runs one more beat, and draws it.
pub fn Watch.draw(edit self) {
  @tab.set_gpu_drawing(true)
  @run(1)
  @tab.set_gpu_drawing(false)
}

// The room and its margin are 60 meters by 42, which just fill a canvas of 900 by 630.
fn Watch.on_canvas(self, place: Vec2) -> (F64, F64) {
  offset = place - @middle
  (450.0 + F64(offset.x) * 15.0 * @zoom, 315.0 + F64(offset.y) * 15.0 * @zoom)
}

pub fn Watch.point_at(self, place: Vec2) {
  (x, y) = @on_canvas(place)
  @tab.point_at(css("canvas"), x, y)
}

// Drags the pointer on the page, and does the same to the twin.
pub fn Watch.drag(edit self, from: Vec2, to: Vec2, taking: Act) {
  @point_at(from)
  @mirror(taking)
  @tab.pointer_down()
  @mirror(:move_to(to))
  @point_at(to)
  @run(4)
  @mirror(:let_go)
  @tab.pointer_up()
}

pub fn Watch.tap(edit self, place: Vec2, doing: Act? = none) {
  @point_at(place)
  @tab.pointer_down()
  if doing is some(act) { @mirror(act) }
  @tab.pointer_up()
}

// The Look tool has to be in hand.
pub fn Watch.follow(edit self, id: GuestId) {
  @catch_up()
  @tap(@gown_of(id))
  @run(1)
}

pub fn Watch.call_cab(edit self, followed: GuestId) {
  @mirror(:call_cab(marks.of_guest(@twin, followed)))
  @tab.press("g")
  @run(1)
}

// Presses each key in turn, and draws the party once it has had a second to respond.
pub fn Watch.type_keys(edit self, keys: Str) {
  for key in keys.chars { @tab.press("{key}") }
  @run(3)
  @draw()
}

pub fn Watch.finger_down(self, place: Vec2, finger: Int = 1) {
  (x, y) = @on_canvas(place)
  @tab.finger_down(css("canvas"), x, y, finger: finger)
}

pub fn Watch.finger_move(self, place: Vec2, finger: Int = 1) {
  (x, y) = @on_canvas(place)
  @tab.finger_move(css("canvas"), x, y, finger: finger)
}

// Spreads two fingers about the middle of the room. They never land at quite the same time.
pub fn Watch.pinch(edit self, first: Vec2, spread: F32) {
  @finger_down(first)
  @run(1)
  @finger_down(-first, finger: 2)
  @finger_move(first * spread)
  @finger_move(-first * spread, finger: 2)
  for finger in [1, 2] { @tab.finger_up(finger: finger) }
  @zoom *= F64(spread)
}

pub fn Watch.color_at(self, place: Vec2) -> TestColor {
  (x, y) = @on_canvas(place)
  @tab.color_at(css("canvas"), x, y)
}

pub fn Watch.brightness_at(self, place: Vec2) -> Int {
  color = @color_at(place)
  color.r + color.g + color.b
}

// The story whose color is most like the one at this place, however brightly it's lit.
pub fn Watch.story_at(self, place: Vec2) -> Int? {
  color = @color_at(place)
  likeness = palette.story_hexes.map(hex => {
    dye = hue(hex >> 16, (hex >> 8) & 255, hex & 255)
    (dye.dot(hue(color.r, color.g, color.b)) * 10_000).to_int_clamped()
  })

  likeness.find(try likeness.max())
}

// A color without its white, at a standard strength.
fn hue(r: Int, g: Int, b: Int) -> Vec3 {
  white = min(r, min(g, b))
  vec3(F32(r - white), F32(g - white), F32(b - white)).normalize_or_zero()
}

// A screen's paper is a warm cream, which no gown or carpet is.
pub fn Watch.has_paper_at(self, place: Vec2) -> Bool {
  color = @color_at(place)
  color.r > color.g > color.b > 90 and color.r - color.b < 90
}

// A glass of pale gold champagne stands a little to one side of where it was tapped.
pub fn Watch.has_glass_at(self, place: Vec2) -> Bool {
  wine = @color_at(place + vec2(1.1, -0.9))
  wine.r > wine.b and wine.g > 170
}

// A snack is only a few pixels wide, and only its rim is pastry.
pub fn Watch.has_pastry_near(self, place: Vec2) -> Bool {
  List
    .filled_by(8, turn => @color_at(place + direction(F32(turn) * 0.785) * 0.13))
    .any(color => color.r > 180 and color.r > color.g > color.b and color.r - color.b > 80)
}

// How much brighter a rosette's threads are than its wool. A ripple may be passing over any one
// spot, so this compares the brightest of several with the darkest.
pub fn Watch.thread_contrast(self, center: Vec2) -> Int {
  spiral = List.filled_by(40, step => center + direction(F32(step) * 2.4) * (F32(step) * 0.025))
  levels = spiral.map(place => @brightness_at(place)).sorted()
  levels[39] - levels[0]
}

pub fn Watch.name_of(self, id: GuestId) -> Text { names.of_guest(@twin.roster.name_of(id)) }

pub fn Watch.gown_of(self, id: GuestId) -> Vec2 {
  @twin.guests[id].at - @twin.guests[id].facing * 0.75
}

// Twelve places on a circle around the guest.
pub fn Watch.halo_of(self, id: GuestId, radius: F32) -> List<Vec2> {
  guest = @twin.guests[id]
  List.filled_by(12, hour => guest.at - guest.facing * 0.5 + direction(F32(hour) * 0.52) * radius)
}

// The guests who are standing still in one color, with nobody else's gown over theirs.
pub fn Watch.plain_guests(self) -> List<GuestId> {
  guest_ids.filter(id => {
    guest = @twin.guests[id]
    guest.learning is none
      and guest.hearing is :familiar
      and guest.wants.quiet < 0.1
      and guest_ids.count(other => (@gown_of(other) - @gown_of(id)).length() < 0.8) == 1
  })
}

pub fn Watch.leaver(self) -> GuestId {
  guest_ids.first_where(id => @twin.guests[id].errand is :go_home(_)) else panic("one is leaving")
}

// Whether no guest covers this very spot.
pub fn Watch.is_uncovered(self, place: Vec2) -> Bool {
  guest_ids.all(id => (@gown_of(id) - place).length() > 1)
}

// Whether nothing stands on or near this part of the carpet.
pub fn Watch.is_bare(self, place: Vec2) -> Bool {
  @twin.guests.all(guest => (guest.at - place).length() > 1.8)
    and @twin.trays.all(tray => (tray.at - place).length() > 4)
    and @twin.screens.all(screen => screen.offset_of(place).length() > 1.2)
}

pub fn Watch.bare_places(self) -> List<Vec2> {
  List
    .filled_by(60, k => vec2(F32(k % 10) * 5 - 22.5, F32(k / 10) * 6 - 15))
    .filter(at => @is_bare(at))
}
