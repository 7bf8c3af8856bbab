// Favors, as the viewer sees them on the page. These are all in evening 3.
import shading { Vec2, direction, vec2 }
import test_tabs { css, role }
import ./party/favors { Favor, kind_of }
import ./rules/ids { GuestId }
import ./watching { Watch }

with test_tabs

// The favors that are open this many seconds after the opening.
fn open_at(edit watch: Watch, seconds: Int) -> List<Favor> {
  watch.run(seconds * 4 - watch.beats)
  watch.twin.favors.open
}

fn place_of(watch: Watch, favor: Favor) -> Vec2 {
  watch.twin.guests[favor.asker.find(watch.twin) else panic("an asker stays")].at
}

test "a tray by the first asker grants their favor, which a star, a notice and the book tell" {
  set_time_limit(5m)
  var watch = Watch(evening: 3)
  favor = open_at(edit watch, 14)[0]
  beside = place_of(watch, favor).map(shading.round) + vec2(2, 0)
  watch.tap(beside, doing: :take_tray(beside))
  watch.mirror(:let_go)
  while watch.twin.stars.is_empty() { watch.run(1) }
  watch.draw()
  (tips, gaps) = (gold_around(watch, 0), gold_around(watch, 0.5))
  expect tips.size >= 3 and tips.all(is_gold => is_gold)
  expect gaps.size >= 3 and not gaps.has(true)

  (tab, news) = (watch.tab, "Granted: Aunt Lindqvist got a snack.")
  expect tab.texts(css(".toast")).count(notice => notice.contains(news)) == 1
  expect tab.is_visible("1 granted, 0 missed, run of 1")
  tab.click("Guest book")
  expect tab.is_visible("1 asked = 0 open + 1 granted + 0 missed + 0 withdrawn")
  expect tab.is_visible("Longest run: 1") and tab.texts(css(".book li")) == [news]
  tab.click("Back to the party")
  _ = open_at(edit watch, 30)
  expect tab.texts(css(".favor .seconds")) == ["57 s"]
}

// Whether the floor is gold at each of the first star's points, or this share of the way to the
// next. It leaves out any place where a gown or the tray is.
fn gold_around(watch: Watch, share: F32) -> List<Bool> {
  List
    .filled_by(5, point => direction((F32(point) + share) * 1.2566 - 1.5708))
    .map(way => watch.twin.stars[0].center + way * 2.6)
    .filter(at => watch.is_uncovered(at))
    .filter(at => watch.twin.trays.all(tray => (tray.at - at).length() > 1.3))
    .map(at => watch.color_at(at))
    .map(color => color.r > color.g > color.b and color.r > 90 and color.r - color.b > 40)
}

test "in every lens, each asker bears a badge of their kind, and a line runs to the bore" {
  set_time_limit(5m)
  var watch = Watch(evening: 3)
  open = open_at(edit watch, 51)
  watch.toggle_pause()
  :shelter(mark) = open[2].wish else panic("the third favor is for shelter")
  bore = watch.twin.guests[mark.find(watch.twin) else panic("a bore stays")].at
  for lens in ["Party", "Noise", "Carpet"] {
    watch.tab.click(role(:button, lens))
    watch.run(3)
    watch.draw()
    for favor in open {
      asker = place_of(watch, favor) * 15 + vec2(450, 315)
      expect (badge_of(watch, favor) - asker - vec2(0, -32)).length() < 1
    }

    for share in [F32(0.2), 0.5, 0.8] {
      color = watch.color_at(place_of(watch, open[2]).mix(bore, share))
      expect color.r > 230 and 120 < color.g < color.b < 180
    }
  }
}

// The middle of this favor's badge, in pixels from the top left of the room.
fn badge_of(watch: Watch, favor: Favor) -> Vec2 {
  room = watch.tab.bounding_box(css("canvas"))
  badge = watch.tab.bounding_box(css(".pin.kind-{kind_of(favor.wish).name}"))
  vec2(F32(badge.x - room.x), F32(badge.y - room.y)) + vec2(15, 15)
}

test "picking a story's favor marks those who wear it, and not those who only know it" {
  set_time_limit(5m)
  var watch = Watch(evening: 3)
  :story(mark) = open_at(edit watch, 31)[1].wish else panic("the second favor is for a story")
  story = mark.find(watch.twin) else panic("it's fresh")
  watch.toggle_pause()
  watch.tab.click("Carpet")
  watch.tab.click(css(".favor.kind-story"))
  watch.run(3)
  watch.draw()
  knowers = watch.plain_guests().filter(guest => watch.twin.lore.knows(guest, story))
  wearers = knowers.filter(guest => watch.twin.guests[guest].wearing == story)[..4]
  expect wearers.all(guest => is_marked(watch, guest))
  others = knowers.filter(guest => watch.twin.guests[guest].wearing != story)[..4]
  expect not others.any(guest => is_marked(watch, guest))

  watch.tab.press("5")
  watch.draw()
  expect not wearers.any(guest => is_marked(watch, guest))
}

fn is_marked(watch: Watch, guest: GuestId) -> Bool {
  watch.halo_of(guest, 0.6).count(at => watch.brightness_at(at) > 450) >= 10
}

test "on a phone, picking a favor brings its asker in from the edge, and sets down no tray" {
  set_time_limit(5m)
  var watch = Watch(evening: 3)
  tab = watch.tab
  tab.resize(390, 800)
  open = open_at(edit watch, 51)
  watch.toggle_pause()

  // The view is 28 meters wide, and the first asker is to its right.
  expect badge_of(watch, open[0]).x == 390 - 24
  for place, favor in open {
    expect not is_centered_on(watch, favor)
    match place {
      0 => tab.tap(css(".favor.kind-snack"))
      1 => tab.press_in(css(".favor.kind-story"), "enter")
      else => tab.press("7")
    }

    watch.run(1)
    expect is_centered_on(watch, favor)
  }

  expect tab.attribute(role(:button, "Snacks"), "aria-pressed") == "true"
  expect tab.has_text(css(".tally"), "36 snacks served")
}

// Whether the badge is over its asker, in a view of 14 pixels to the meter that has them as near
// its middle as the walls allow.
fn is_centered_on(watch: Watch, favor: Favor) -> Bool {
  room = watch.tab.bounding_box(css("canvas"))
  (asker, half) = (place_of(watch, favor), vec2(F32(room.width), F32(room.height)) / 2)
  slack = vec2(30, 21) - half / 14
  middle = vec2(asker.x.clamp(-slack.x, slack.x), asker.y.clamp(-slack.y, slack.y))
  (badge_of(watch, favor) - ((asker - middle) * 14 + half - vec2(0, 32))).length() < 1
}
