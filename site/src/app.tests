// These tests open the page in a tab that has a GPU, and look at what it draws. A tab takes a while
// to compile the shaders, so each test looks at several things.
import shading { Vec2, direction, vec2 }
import test_tabs { css, open_tab, role, wait }
import ./draw/food
import ./draw/sparks
import ./page/portrait
import ./page/report
import ./page/tools { Tool }
import ./party/doors
import ./party/fixtures { latest_newcomer, play_steps }
import ./rules/ids { StoryId }
import ./watching { Watch }

with test_tabs

test "the picture shows the guests, their talk, the screens and the food" {
  set_time_limit(5m)
  var watch = Watch()
  watch.run(12)
  silent = watch.twin.circles.occupied().filter(id => watch.twin.circles.all[id].speaker is none)
  watch.run(3)
  watch.draw()
  expect_petals(watch)
  expect_hearts(watch, silent)
  expect_food(watch)
  expect_panel(watch)
  expect watch.brightness_at(vec2(-29.9, -20.9)) < 45
  for door in doors.places { expect watch.color_at(door * 1.005).r > 170 }
  for screen in watch.twin.screens { expect watch.has_paper_at(screen.point(0.22)) }
}

// Each guest is a petal in the color of their story, on a dark carpet.
fn expect_petals(watch: Watch) {
  for id in watch.plain_guests()[..30] {
    expect watch.brightness_at(watch.gown_of(id)) > 300
    expect watch.story_at(watch.gown_of(id)) == watch.twin.guests[id].wearing
  }

  for place in watch.bare_places()[..5] { expect 30 < watch.brightness_at(place) < 300 }
}

// A ring's heart glows with the story that's told, and is dark if it has been silent for a second.
fn expect_hearts(watch: Watch, silent_before: [Int]) {
  (circles, rings) = (watch.twin.circles, watch.twin.rings)
  large = circles.occupied().filter(id => circles.size_of(id) >= 6 and rings[id].age > 3)
  talking = large.filter(id => circles.all[id].speaker is not none and rings[id].turn_left < 5)
  expect talking.size > 5
  for id in talking {
    expect watch.brightness_at(rings[id].center) > 400
    expect watch.story_at(rings[id].center) == rings[id].story
  }

  pausing = large.filter(id => circles.all[id].speaker is none and silent_before.has(id))
  expect pausing.any(id => watch.brightness_at(rings[id].center) < 250)
}

// A full tray has snacks, an empty one is bare silver, and a guest's snack is in their hand.
fn expect_food(watch: Watch) {
  twin = watch.twin
  silver = watch.color_at(twin.trays[2].at + vec2(0.3, 0))
  expect silver.b >= silver.r > 90
  expect watch.has_pastry_near(twin.trays[0].at) and not watch.has_pastry_near(twin.trays[2].at)

  eater = twin.guests.first_where(guest => 1 < guest.since_snack(twin.time) < 4)
    else panic("one tray starts out full")
  expect watch.has_pastry_near(eater.at + eater.facing.perpendicular() * 0.27)
  expect food.snacks(twin, false).size == twin.snacks.held()
}

fn expect_panel(watch: Watch) {
  (tab, twin) = (watch.tab, watch.twin)
  expect tab.texts(css(".stories .title"))[7] == "The bishop and the goose"
  expect tab.texts(css(".stories .number"))
    == List.filled_by(8, row => "{twin.lore.count_who_know(7 - row)}")
  expect tab.is_visible("400 guests, {twin.circles.occupied().size} circles")
  expect tab.is_visible("36 snacks served = 36 held + 0 eaten")

  figures = report.of(twin)
  expect tab.texts(css(".gauges dd")) == ["{figures.cheer}%", "{report.din_word(figures.din)}"]
}

test "the viewer carries a tray, and moves a screen" {
  set_time_limit(5m)
  var watch = Watch()
  watch.drag(vec2(4, 4), vec2(12, 2), :take_tray(vec2(4, 4)))
  watch.tab.click("Screens")
  expect watch.tab.has_text(css(".hint"), "Drag a screen")
  watch.drag(vec2(0, 0), vec2(-6, 6), :take_screen(vec2(0, 0)))
  watch.draw()
  expect watch.has_pastry_near(vec2(12, 2))
  expect watch.twin.screens[6].center == vec2(-6, 6)
  expect watch.has_paper_at(watch.twin.screens[6].point(0.22))
  expect not watch.has_paper_at(watch.twin.screens[6].along * 0.22)
}

test "a double click with Snacks serves two trays" {
  set_time_limit(5m)
  var watch = Watch(evening: 3)
  watch.tab.set_frame_rate(20)
  watch.run(1)
  expect watch.tab.has_text(css(".tally"), "36 snacks served")
  watch.tap(vec2(5, 5))
  wait(150ms)
  watch.tap(vec2(5, 5))
  watch.run(2)
  expect watch.tab.has_text(css(".tally"), "108 snacks served")
}

test "a tapped glass pales the floor around it, and puts out the hearts of the rings there" {
  set_time_limit(5m)
  var watch = Watch()
  at = vec2(10, 2)
  watch.draw()
  floor =
    watch.bare_places().min_by(place => (place - at).length()) else panic("there's bare floor")
  before = watch.color_at(floor)

  watch.tab.click("Glass")
  watch.tap(at, doing: :tap_glass(at))
  watch.run(12)
  watch.draw()
  expect watch.has_glass_at(at)
  expect watch.color_at(floor).b > before.b + 15

  (circles, rings) = (watch.twin.circles, watch.twin.rings)
  hushed = circles.occupied().filter(id => 9 < (rings[id].center - at).length() < 15)
  expect hushed.size > 5 and hushed.all(id => circles.all[id].speaker is none)
  expect hushed.count(id => watch.brightness_at(rings[id].center) < 260) > hushed.size / 2

  expect_sparks(watch)
  expect_ripples(edit watch)

  watch.run(19)
  learners = watch.twin.toast?.learners else 0
  expect learners > 20 and watch.tab.has_text(css(".toasts"), "{learners} guests learned “The ")
}

// Where a spark crosses bare floor in mid-flight, the floor is lit in the toast's color.
fn expect_sparks(watch: Watch) {
  flying = sparks.of(watch.twin, none, F32(watch.twin.time)).filter(
    spark => watch.is_uncovered(spark.head) and spark.color.r + spark.color.g + spark.color.b > 0.9
  )
  expect flying.size > 3
  for spark in flying { expect watch.brightness_at(spark.head) > 350 }
}

// Ripples move, so the floor around the one who gives a toast flickers from moment to moment.
fn expect_ripples(edit watch: Watch) {
  giver = watch.twin.guests[watch.twin.toast?.giver else panic("someone gives a toast")].at
  around = List
    .filled_by(120, step => giver + direction(F32(step) * 2.4) * (2.5 + F32(step) / 40))
    .filter(place => watch.is_uncovered(place))
  before = around.map(place => watch.brightness_at(place))
  watch.run(1)
  watch.draw()
  changes = List.filled_by(around.size, k => (watch.brightness_at(around[k]) - before[k]).abs())
  expect around.size > 10 and changes.count(change => change > 10) > around.size / 3
}

test "later on, the carpet has faint rosettes where circles stood, and a newcomer has a halo" {
  set_time_limit(5m)
  var watch = Watch(evening: 5)
  watch.drag(vec2(10, 4), vec2(10, 5), :take_tray(vec2(10, 4)))
  watch.run(250)
  watch.draw()
  left = watch.twin.carpet.filter(rosette => rosette.growth > 0.3 and watch.is_bare(rosette.center))
  expect left.size >= 3

  // They can all be made out, but those that no ripple is crossing are faint.
  contrasts = left.map(rosette => watch.thread_contrast(rosette.center)).sorted()
  expect contrasts[0] > 35 and contrasts[2] < 70

  newcomer = latest_newcomer(watch.twin) else panic("someone arrives in the first minute")
  rim = watch.halo_of(newcomer.guest, 1.3).filter(at => watch.brightness_at(at) > 280)
  expect rim.count(at => watch.story_at(at) == newcomer.story) >= 7

  snacks = watch.twin.snacks
  expect snacks.eaten > 36
  expect watch.tab.is_visible("72 snacks served = {72 - snacks.eaten} held + {snacks.eaten} eaten")
  expect watch.tab.texts(css(".stories .title"))[0] == "The widow and the ghost"

  watch.toggle_pause()
  watch.tab.click("Carpet")
  watch.run(4)
  watch.draw()
  for rosette in left { expect watch.thread_contrast(rosette.center) > 200 }
}

test "the lenses show who knows a story, where it's loud, and the carpet alone" {
  set_time_limit(5m)
  var watch = Watch()
  watch.tab.click("Show who knows The duchess and the lost will")
  watch.run(3)
  watch.draw()
  expect_spotlight(watch, 1)

  watch.tab.click("Show who knows The duchess and the lost will")
  watch.tab.click(role(:button, "Noise"))
  watch.run(3)
  watch.draw()
  expect_noise_map(watch)

  watch.tab.click("Carpet")
  watch.run(3)
  watch.draw()
  for rosette in watch.twin.carpet.filter(rosette => rosette.growth > 0.5)[..8] {
    expect watch.story_at(rosette.center + vec2(0.1, 0.1)) == rosette.tiers[0]
  }
}

fn expect_spotlight(watch: Watch, story: StoryId) {
  var lit = 0
  for id in watch.plain_guests() {
    gown = watch.gown_of(id)
    if watch.twin.lore.knows(id, story) {
      expect watch.brightness_at(gown) > 300 and watch.story_at(gown) == story
      lit += 1
    } else {
      expect watch.brightness_at(gown) < 220
    }
  }

  expect lit > 10
}

// The map is redder where a guest would hear more noise.
fn expect_noise_map(watch: Watch) {
  (voices, screens) = (watch.twin.voices, watch.twin.screens)
  places = watch.bare_places().sorted_by(at => voices.sum(voice => voice.level_at(at, screens)))
  (quiet, loud) = (watch.color_at(places[0]), watch.color_at(places[places.size - 1]))
  expect quiet.b > quiet.r and loud.r > quiet.r + 50
}

test "the viewer follows a guest, who gets a halo and a card" {
  set_time_limit(5m)
  var watch = Watch()
  id = watch.plain_guests()[20]
  watch.tab.click("Look")
  watch.follow(id)
  watch.draw()
  shown = portrait.of(watch.twin, id)
  expect watch.tab.texts(css(".guest h3")) == [watch.name_of(id)]
  expect watch.tab.is_visible(shown.doing) and watch.tab.is_visible("Friends with {shown.friends}")
  expect watch.tab.count(css(".guest .swatch")) == watch.twin.lore.known_to(id).size
  expect watch.halo_of(id, 0.95).count(at => watch.color_at(at).b > 130) >= 9

  watch.tab.click("Stop following")
  watch.draw()
  expect watch.tab.count(css(".guest")) == 0
  expect watch.halo_of(id, 0.95).count(at => watch.color_at(at).b > 130) < 9
}

test "a tap picks the guest who's under it, even one who's walking away" {
  set_time_limit(5m)
  var watch = Watch()
  watch.tab.click("Look")
  watch.run(1)

  var later = copy watch.twin
  play_steps(edit later, 15)
  hems = watch.twin.guests.map(guest => guest.at - guest.facing * 1.4)
  walker = watch.twin.circles.wanderers().first_where(id => {
    watch.twin.guest_at(hems[id]) == id and later.guest_at(hems[id]) is none
  }) else panic("someone is crossing the floor")

  watch.tap(hems[walker])
  watch.run(2)
  expect watch.tab.texts(css(".guest h3")) == [watch.name_of(walker)]
}

test "a guest who goes home, and a story that's retired, aren't mistaken for the new ones" {
  set_time_limit(5m)
  var watch = Watch()
  tab = watch.tab
  tab.click("Show who knows The bishop and the goose")
  tab.click("Look")
  watch.run(21)
  leaver = watch.leaver()
  name = watch.name_of(leaver)
  watch.follow(leaver)
  expect tab.texts(css(".guest h3")) == [name]
  expect tab.count(css(`.stories [aria-pressed="true"]`)) == 1

  while watch.twin.doors.arrivals == 0 { watch.run(1) }
  watch.run(3)
  expect tab.texts(css(".guest h3")).is_empty()
  expect tab.has_text(css(".toasts"), "{name} has gone home.")
  expect tab.count(css(`.stories [aria-pressed="true"]`)) == 0
  watch.draw()
  for id in watch.plain_guests()[..10] { expect watch.brightness_at(watch.gown_of(id)) > 300 }
}

test "the keys choose tools, pause the party and open the help" {
  set_time_limit(5m)
  var watch = Watch()
  tab = watch.tab
  tab.press("3")
  expect tab.attribute(role(:button, "Glass"), "aria-pressed") == "true"
  tab.press("m")
  expect tab.attribute(role(:button, "Sound"), "aria-pressed") == "true"
  watch.tap(vec2(0, 5))
  watch.run(1)

  tab.press("p")
  known = tab.texts(css(".stories .number"))
  wait(8s)
  expect tab.texts(css(".stories .number")) == known
  tab.press("p")
  wait(8s)
  expect tab.texts(css(".stories .number")) != known

  tab.click("Help")
  expect tab.is_visible("How to read the room") and tab.is_visible("Tap a glass")
  expect tab.bounding_boxes(css(".help h3"))[0].y > tab.bounding_box(css(".help")).y
  expect tab.has_text(css(".help"), "The arrow keys move the view, + and - zoom")
  expect tab.has_text(css(".help"), "tap a glass on them while they still wear their halo's color")
  expect tab.texts(css(".ways li")).map(way => Text(way.cut(':').0))
    == ["A snack", "A story", "Shelter"]
  tab.click("Back to the party")
  expect not tab.is_visible("How to read the room")

  tab.resize(390, 780)
  for part in [css("canvas"), css(".tools"), css(".controls"), css(".segmented")] {
    box = tab.bounding_box(part)
    expect box.x >= 0.0 and box.x + box.width <= 390.0 and box.y + box.height <= 780.0
  }
}

test "each of the other keys presses its button, and hurrying is four times as fast" {
  set_time_limit(5m)
  var watch = Watch()
  tab = watch.tab

  // Even hurried, a frame moves the party on by little more than a beat, so this needs more frames.
  tab.set_frame_rate(20)
  tab.press("f")
  wait(3s)
  play_steps(edit watch.twin, 12 * 60)
  tab.press("p")
  wait(1s)
  expect tab.texts(css(".stories .number"))
    == report.of(watch.twin).stories.map(line => "{line.known_by}")

  for (key, label) in [
    ("2", "Screens"), ("4", "Look"), ("1", "Snacks"), ("n", "Noise"), ("c", "Carpet"),
    ("c", "Party"),
  ] {
    expect tab.attribute(role(:button, label), "aria-pressed") == "false"
    tab.press(key)
    expect tab.attribute(role(:button, label), "aria-pressed") == "true"
  }

  tab.press("?")
  expect tab.is_visible("How to read the room")
}

test "the keys zoom and pan, whether or not a button has the focus" {
  set_time_limit(5m)
  var watch = Watch()
  tab = watch.tab
  tab.press("+")
  expect_view(edit watch, vec2(0, 0), zoom: 2.0)

  tab.click("Look")
  expect tab.is_focused("Look")
  tab.press("-")
  expect_view(edit watch, vec2(0, 0), zoom: 1.0)

  // An arrow moves by a tenth of the view, which is now 30 meters by 21.
  for key in ["+", "left", "left", "up"] { tab.press(key) }
  expect_view(edit watch, vec2(-6, -2.1), zoom: 2.0)

  tab.click("Show who knows The duchess and the lost will")
  for key in ["right", "down", "down"] { tab.press(key) }
  expect_view(edit watch, vec2(-3, 2.1), zoom: 2.0)

  tab.press("0")
  expect_view(edit watch, vec2(0, 0), zoom: 1.0)
}

// Two landmarks are where such a view would put them: the middle screen and the full tray.
fn expect_view(edit watch: Watch, middle: Vec2, zoom: F64 = 1.0) {
  (watch.middle, watch.zoom) = (middle, zoom)
  watch.draw()
  expect watch.has_paper_at(watch.twin.screens[6].point(0.22))
  expect watch.has_pastry_near(watch.twin.trays[0].at)
}

// A key moves the cursor by 15 pixels, which is a meter here. It starts in the middle of the room.
test "every tool can be used without a pointer" {
  set_time_limit(5m)
  var watch = Watch()
  for place, tool in Tool.all {
    watch.tab.press("{place + 1}")
    match tool {
      :tray => {
        watch.type_keys("ddessssssawe")
        expect watch.has_pastry_near(vec2(1, 5)) and not watch.has_pastry_near(vec2(2, 0))
      }
      :screen => {
        watch.type_keys("awwwwwewwwwe")
        along = watch.twin.screens[6].along
        expect watch.has_paper_at(vec2(0, -4) + along * 0.22)
          and not watch.has_paper_at(along * 0.22)
      }
      :glass => {
        watch.type_keys("aaae")
        expect watch.has_glass_at(vec2(-3, -4))
      }
      :look => {
        expect watch.tab.count(css(".guest")) == 0
        watch.type_keys("ddddddssssssse")
        expect watch.tab.count(css(".guest")) == 1
      }
    }
  }

  (room, cursor) = (watch.tab.bounding_box(css("canvas")), watch.tab.bounding_box(css(".cursor")))
  expect (cursor.x + cursor.width / 2.0 - room.x, cursor.y + cursor.height / 2.0 - room.y)
    == (495.0, 360.0)

  watch.tab.key_down("d")
  for _ in 0..2 { watch.tab.key_repeat("d") }
  watch.tab.key_up("d")
  expect watch.tab.bounding_box(css(".cursor")).x == cursor.x + 45.0
  watch.tap(vec2(0, 0))
  expect watch.tab.count(css(".cursor")) == 0
}

test "a second finger puts the tray down and pinches, and a canceled touch lets go" {
  set_time_limit(5m)
  var watch = Watch()
  watch.mirror(:take_tray(vec2(-4, 2)))
  watch.finger_down(vec2(-4, 2))
  watch.mirror(:move_to(vec2(-4, 4)))
  watch.finger_move(vec2(-4, 4))
  watch.mirror(:let_go)
  watch.finger_down(vec2(4, -4), finger: 2)
  watch.finger_move(vec2(-8, 8))
  watch.finger_move(vec2(8, -8), finger: 2)
  for finger in [1, 2] { watch.tab.finger_up(finger: finger) }
  watch.run(3)
  expect_view(edit watch, vec2(0, 0), zoom: 2.0)
  expect watch.has_pastry_near(vec2(-4, 4))

  // A tap of one finger sets down a tray too.
  watch.mirror(:take_tray(vec2(6, -3)))
  watch.mirror(:let_go)
  watch.finger_down(vec2(6, -3))
  watch.tab.finger_up()
  watch.run(3)
  watch.draw()
  expect watch.has_pastry_near(vec2(6, -3))

  watch.finger_down(vec2(8, 4))
  watch.finger_move(vec2(9, 4))
  expect watch.tab.count(css("canvas.holding")) == 1
  watch.tab.cancel_touch()
  expect watch.tab.count(css("canvas.holding")) == 0
}

test "with any tool in hand, moving the view does nothing to the party" {
  set_time_limit(5m)
  var watch = Watch()
  for tool in Tool.all {
    watch.tab.click(tool.label)
    watch.pinch(vec2(-4, 4), 2)
    watch.tab.scroll_by(css("canvas"), 0.0, -100.0)
    for key in ["left", "down", "+", "0"] { watch.tab.press(key) }
    watch.zoom = 1.0
    watch.run(1)
  }

  watch.run(28)
  expect_view(edit watch, vec2(0, 0))
  untouched = report.of(watch.twin)
  expect watch.tab.is_visible("36 snacks served = {untouched.held} held + {untouched.eaten} eaten")
  expect watch.tab.texts(css(".stories .number"))
    == untouched.stories.map(line => "{line.known_by}")
  expect watch.tab.count(css(".guest")) == 0
}

test "the wheel zooms in, and a tray still lands under the pointer" {
  set_time_limit(5m)
  var watch = Watch()
  watch.tab.scroll_by(css("canvas"), 0.0, -900.0)
  watch.tab.scroll_by(css("canvas"), 0.0, -900.0)
  watch.tap(vec2(20, -12))
  watch.run(3)
  watch.draw()

  // These places are measured as if the whole room still showed. One snack's topping is now wide
  // enough to fill the middle of the tray, and the canvas's corner is no longer outside the walls.
  expect [vec2(20.2, -12), vec2(20, -12.2)].any(place => watch.has_pastry_near(place))
  expect watch.brightness_at(vec2(-29.9, -20.9)) > 55
}

test "the party waits for a lost GPU, and is drawn again when it comes back" {
  set_time_limit(5m)
  var watch = Watch()
  watch.tab.lose_gpu(missing_for: 3s)
  wait(2.5s)
  expect watch.tab.is_visible("This page needs WebGPU.")
  wait(3s)
  watch.draw()
  expect not watch.tab.is_visible("This page needs WebGPU.")
  for screen in watch.twin.screens { expect watch.has_paper_at(screen.point(0.22)) }
}

test "at any size of window, the tools and the controls have a place of their own" {
  set_time_limit(5m)
  tab = open_tab("/")
  for width in [320, 390, 568, 700, 701, 740, 800, 860, 861, 950, 1050, 1051, 1400] {
    for height in [360, 780] {
      tab.resize(width, height)
      (room, panel) = (tab.bounding_box(css("canvas")), tab.bounding_box(css("aside")))
      for part in [
        role(:button, "Snacks"), role(:button, "Look"), role(:button, "Help"), css(".hint"),
      ] {
        if part == css(".hint") and not tab.is_visible(part) { continue }
        box = tab.bounding_box(part)
        (right, bottom) = (box.x + box.width, box.y + box.height)
        expect box.x >= 0.0 and right <= F64(width) and bottom <= F64(height)
        expect box.y >= room.y + room.height and (right <= panel.x or bottom <= panel.y)
      }
    }
  }
}
