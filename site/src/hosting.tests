// Favors, as the viewer sees them on the page. These are all in evening 3.
import shading { Vec2, direction, vec2 }
import test_tabs { css, role }
import ./party/favors { Favor, kind_of }
import ./watching { Watch }

with test_tabs

// The favors that are open this many seconds after the opening.
fn open_at(edit watch: Watch, seconds: Int) -> List<Favor> {
  watch.run(seconds * 4 - watch.beats)
  watch.twin.favors.open
}

fn place_of(watch: Watch, favor: Favor) -> Vec2 {
  watch.twin.guests[favor.asker.find(watch.twin) else panic("an asker stays")].at
}

test "a tray by the first asker grants their favor, which a star, a notice and the book tell" {
  set_time_limit(5m)
  var watch = Watch(evening: 3)
  favor = open_at(edit watch, 14)[0]
  beside = place_of(watch, favor).map(shading.round) + vec2(2, 0)
  watch.tap(beside, doing: :take_tray(beside))
  watch.mirror(:let_go)
  while watch.twin.stars.is_empty() { watch.run(1) }
  watch.draw()
  (tips, gaps) = (gold_around(watch, 0), gold_around(watch, 0.5))
  expect tips.size >= 3 and tips.all(is_gold => is_gold)
  expect gaps.size >= 3 and not gaps.has(true)

  (tab, news) = (watch.tab, "Granted: Aunt Lindqvist got a snack.")
  expect tab.texts(css(".toast")).count(notice => notice.contains(news)) == 1
  expect tab.is_visible("1 granted, 0 missed, run of 1")
  tab.click("Guest book")
  expect tab.is_visible("1 asked = 0 open + 1 granted + 0 missed + 0 withdrawn")
  expect tab.is_visible("Longest run: 1") and tab.texts(css(".book li")) == [news]
  tab.click("Back to the party")
  _ = open_at(edit watch, 30)
  expect tab.texts(css(".favor .seconds")) == ["57 s"]
}

// Whether the floor is gold at each of the first star's points, or this share of the way to the
// next. It leaves out any place where a gown or the tray is.
fn gold_around(watch: Watch, share: F32) -> List<Bool> {
  List
    .filled_by(5, point => direction((F32(point) + share) * 1.2566 - 1.5708))
    .map(way => watch.twin.stars[0].center + way * 2.6)
    .filter(at => watch.is_uncovered(at))
    .filter(at => watch.twin.trays.all(tray => (tray.at - at).length() > 1.3))
    .map(at => watch.color_at(at))
    .map(color => color.r > color.g > color.b and color.r > 90 and color.r - color.b > 40)
}

test "in every lens, each asker bears a badge of their kind, and a line runs to the bore" {
  set_time_limit(5m)
  var watch = Watch(evening: 3)
  open = open_at(edit watch, 51)
  watch.toggle_pause()
  :shelter(mark) = open[2].wish else panic("the third favor is for shelter")
  bore = watch.twin.guests[mark.find(watch.twin) else panic("a bore stays")].at
  for lens in ["Party", "Noise", "Carpet"] {
    watch.tab.click(role(:button, lens))
    watch.run(3)
    watch.draw()
    for favor in open {
      asker = place_of(watch, favor) * 15 + vec2(450, 315)
      expect (badge_of(watch, favor) - asker - vec2(0, -32)).length() < 1
    }

    for share in [F32(0.2), 0.5, 0.8] {
      color = watch.color_at(place_of(watch, open[2]).mix(bore, share))
      expect color.r > 230 and 120 < color.g < color.b < 180
    }
  }
}

// The middle of this favor's badge, in pixels from the top left of the room.
fn badge_of(watch: Watch, favor: Favor) -> Vec2 {
  room = watch.tab.bounding_box(css("canvas"))
  badge = watch.tab.bounding_box(css(".pin.kind-{kind_of(favor.wish).name}"))
  vec2(F32(badge.x - room.x), F32(badge.y - room.y)) + vec2(15, 15)
}
