// Favors, as the viewer sees them on the page. These are all in evening 3.
import shading { Vec2, direction, vec2 }
import test_tabs { css, role }
import ./party/favors { Favor }
import ./watching { Watch }

with test_tabs

// The favors that are open this many seconds after the opening.
fn open_at(edit watch: Watch, seconds: Int) -> List<Favor> {
  watch.run(seconds * 4 - watch.beats)
  watch.twin.favors.open
}

fn place_of(watch: Watch, favor: Favor) -> Vec2 {
  watch.twin.guests[favor.asker.find(watch.twin) else panic("an asker stays")].at
}

test "a tray by the first asker grants their favor, which a star, a notice and the book tell" {
  set_time_limit(5m)
  var watch = Watch(evening: 3)
  favor = open_at(edit watch, 14)[0]
  beside = place_of(watch, favor).map(shading.round) + vec2(2, 0)
  watch.tap(beside, doing: :take_tray(beside))
  watch.mirror(:let_go)
  while watch.twin.stars.is_empty() { watch.run(1) }
  watch.draw()
  (tips, gaps) = (gold_around(watch, 0), gold_around(watch, 0.5))
  expect tips.size >= 3 and tips.all(is_gold => is_gold)
  expect gaps.size >= 3 and not gaps.has(true)

  (tab, news) = (watch.tab, "Granted: Aunt Lindqvist got a snack.")
  expect tab.texts(css(".toast")).count(notice => notice.contains(news)) == 1
  expect tab.is_visible("1 granted, 0 missed, run of 1")
  tab.click("Guest book")
  expect tab.is_visible("1 asked = 0 open + 1 granted + 0 missed + 0 withdrawn")
  expect tab.is_visible("Longest run: 1") and tab.texts(css(".book li")) == [news]
  tab.click("Back to the party")
  _ = open_at(edit watch, 30)
  expect tab.texts(css(".favor .seconds")) == ["57 s"]
}

// Whether the floor is gold at each of the first star's points, or this share of the way to the
// next. It leaves out any place where a gown or the tray is.
fn gold_around(watch: Watch, share: F32) -> List<Bool> {
  List
    .filled_by(5, point => direction((F32(point) + share) * 1.2566 - 1.5708))
    .map(way => watch.twin.stars[0].center + way * 2.6)
    .filter(at => watch.is_uncovered(at))
    .filter(at => watch.twin.trays.all(tray => (tray.at - at).length() > 1.3))
    .map(at => watch.color_at(at))
    .map(color => color.r > color.g > color.b and color.r > 90 and color.r - color.b > 40)
}
