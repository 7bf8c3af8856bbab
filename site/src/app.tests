// These tests open the page in a tab that has a GPU. To know where to look, they run a twin of the
// page's party, from the same seed and in the same steps.
import shading { Vec2, vec2 }
import test_tabs { BrowserTab, TestColor, css, open_blank_tab, open_tab, wait }
import ./draw/palette

with test_tabs

const canvas = css("canvas")

// The GPU is slow in a test, so the page gets a frame for each beat, and draws only when asked.
fn open_party() -> BrowserTab {
  tab = open_blank_tab()
  tab.add_gpu()
  tab.resize(900, 630)
  tab.set_frame_rate(4)
  tab.visit("/")
  tab.set_gpu_drawing(false)
  wait(260ms)
  tab
}

// Lets the page and its twin run, and draws the last frame.
fn run(tab: BrowserTab, edit twin: Party, beats: Int) {
  wait(250ms * (beats - 1))
  tab.set_gpu_drawing(true)
  wait(250ms)
  tab.set_gpu_drawing(false)
  for _ in 0..beats { twin.step(0.25) }
}

// The room and its margin are 60 meters by 42, which just fill the canvas.
fn on_canvas(place: Vec2) -> (F64, F64) {
  (450.0 + F64(place.x) * 15.0, 315.0 + F64(place.y) * 15.0)
}

fn color_at(tab: BrowserTab, place: Vec2) -> TestColor {
  (x, y) = on_canvas(place)
  tab.color_at(canvas, x, y)
}

fn brightness(color: TestColor) -> Int { color.r + color.g + color.b }

// The story whose color this is most like, however brightly it's lit.
fn story_like(color: TestColor) -> Int? {
  seen = shading.vec3(F32(color.r), F32(color.g), F32(color.b)).normalize_or_zero()
  likeness = palette.story_hexes.map(hex => {
    dye = shading.vec3(F32(hex >> 16), F32((hex >> 8) & 255), F32(hex & 255))
    (dye.normalize_or_zero().dot(seen) * 10_000).to_int_clamped()
  })

  likeness.find(try likeness.max())
}

test "each guest is a petal in the color of their story, on a dark carpet" {
  set_time_limit(2m)
  tab = open_party()
  var twin = Party(1)
  run(tab, edit twin, 1)
  for id in 0..400 by 13 {
    guest = twin.guests[id]
    gown = color_at(tab, guest.at - guest.facing * 0.75)
    expect brightness(gown) > 300 and story_like(gown) == guest.wearing
  }

  expect 30 < brightness(color_at(tab, vec2(27.3, 0))) < 200
}

test "the party comes back when a lost GPU does" {
  set_time_limit(2m)
  tab = open_party()
  tab.lose_gpu(missing_for: 3s)
  wait(2.5s)
  expect tab.is_visible("This page needs WebGPU.")
  wait(3s)
  var twin = Party(1)
  run(tab, edit twin, 1)
  expect not tab.is_visible("This page needs WebGPU.")
  expect 30 < brightness(color_at(tab, vec2(27.3, 0))) < 200
}
