// These tests open the page in a tab that has a GPU. To know where to look, they run a twin of the
// page's party, from the same seed and in the same steps.
import shading { Vec2, Vec3, vec2, vec3 }
import test_tabs { BrowserTab, TestColor, css, open_blank_tab, open_tab, wait }
import ./draw/palette
import ./party/guest { Guest }

with test_tabs

const canvas = css("canvas")

// The GPU is slow in a test, so the page gets a frame for each beat, and draws only when asked.
fn open_party() -> BrowserTab {
  tab = open_blank_tab()
  tab.add_gpu()
  tab.resize(900, 630)
  tab.set_frame_rate(4)
  tab.visit("/")
  tab.set_gpu_drawing(false)
  wait(260ms)
  tab
}

fn step_twin(edit twin: Party, beats: Int) {
  for _ in 0..beats * 15 { twin.step(F32(step_seconds)) }
}

// The page has run for one beat by the time that it's open.
fn new_twin() -> Party {
  var twin = Party(1)
  step_twin(edit twin, 1)
  twin
}

// Lets the page and its twin run, and draws the last frame.
fn run(tab: BrowserTab, edit twin: Party, beats: Int) {
  wait(250ms * (beats - 1))
  tab.set_gpu_drawing(true)
  wait(250ms)
  tab.set_gpu_drawing(false)
  step_twin(edit twin, beats)
}

// The room and its margin are 60 meters by 42, which just fill the canvas.
fn on_canvas(place: Vec2) -> (F64, F64) {
  (450.0 + F64(place.x) * 15.0, 315.0 + F64(place.y) * 15.0)
}

fn color_at(tab: BrowserTab, place: Vec2) -> TestColor {
  (x, y) = on_canvas(place)
  tab.color_at(canvas, x, y)
}

fn brightness(color: TestColor) -> Int { color.r + color.g + color.b }

// A screen's paper is a warm cream, which no gown or carpet is.
fn is_paper(color: TestColor) -> Bool {
  color.r > color.g > color.b > 90 and color.r - color.b < 90
}

// A color without its white, at a standard strength.
fn hue(r: Int, g: Int, b: Int) -> Vec3 {
  white = min(r, min(g, b))
  vec3(F32(r - white), F32(g - white), F32(b - white)).normalize_or_zero()
}

// The story whose color this is most like, however brightly it's lit.
fn story_like(color: TestColor) -> Int? {
  likeness = palette.story_hexes.map(hex => {
    dye = hue(hex >> 16, (hex >> 8) & 255, hex & 255)
    (dye.dot(hue(color.r, color.g, color.b)) * 10_000).to_int_clamped()
  })

  likeness.find(try likeness.max())
}

// Whether the guest is standing still in one color, with nobody else's gown over theirs.
fn is_plain(twin: Party, guest: Guest) -> Bool {
  hem = guest.at - guest.facing * 0.75
  guest.learning is none
    and guest.hearing is :familiar
    and guest.wants.quiet < 0.1
    and twin.guests.count(other => (other.at - other.facing * 0.75 - hem).length() < 0.8) == 1
}

test "each guest is a petal in the color of their story, on a dark carpet" {
  set_time_limit(2m)
  tab = open_party()
  var twin = new_twin()
  run(tab, edit twin, 4)
  plain = twin.guests.filter(guest => is_plain(twin, guest))
  expect plain.size > 50
  for guest in plain[..30] {
    gown = color_at(tab, guest.at - guest.facing * 0.75)
    expect brightness(gown) > 300 and story_like(gown) == guest.wearing
  }

  expect 30 < brightness(color_at(tab, vec2(27.3, 0))) < 200
}

test "a ring's heart glows with the story that's told, and is dark while nobody speaks" {
  set_time_limit(2m)
  tab = open_party()
  var twin = new_twin()
  run(tab, edit twin, 40)
  large = twin.circles.occupied().filter(id => twin.circles.size_of(id) >= 7)
  talking =
    large.filter(id => twin.circles.all[id].speaker is not none and twin.rings[id].turn_left < 5)
  expect talking.size > 5
  for id in talking {
    heart = color_at(tab, twin.rings[id].center)
    expect brightness(heart) > 400 and story_like(heart) == twin.rings[id].story
  }

  pausing = large.filter(id => twin.circles.all[id].speaker is none)
  expect pausing.any(id => brightness(color_at(tab, twin.rings[id].center)) < 220)
}

test "the screens are drawn where they stand" {
  set_time_limit(2m)
  tab = open_party()
  var twin = new_twin()
  run(tab, edit twin, 1)
  for screen in twin.screens { expect is_paper(color_at(tab, screen.point(0.22))) }
}

test "the party comes back when a lost GPU does" {
  set_time_limit(2m)
  tab = open_party()
  tab.lose_gpu(missing_for: 3s)
  wait(2.5s)
  expect tab.is_visible("This page needs WebGPU.")
  wait(3s)
  var twin = new_twin()
  run(tab, edit twin, 1)
  expect not tab.is_visible("This page needs WebGPU.")
  expect 30 < brightness(color_at(tab, vec2(27.3, 0))) < 200
}
