import test_tabs { BoundingBox, BrowserTab, css, open_blank_tab, open_tab, wait }
import ../party/names
import ../rules/ids { GuestId, guest_ids, name_count }
import ../watching { Watch }
import ./portrait

with test_tabs

test "the panel never opens with zeros, and has its figures by the first picture of the room" {
  set_time_limit(5m)
  tab = open_blank_tab()
  tab.add_gpu()
  tab.resize(960, 600)
  tab.visit("/?evening=3")
  for _ in 0..100 {
    expect not tab.has_text(css("aside"), " 0 circles")
    expect not tab.has_text(css("aside"), "0 snacks served")
    if tab.color_at(css("canvas"), 330.0, 260.0).a > 0 { break }
    wait(5ms)
  }

  expect tab.color_at(css("canvas"), 330.0, 260.0).b > 20
  expect tab.count(css(".stories li")) == 8
  expect tab.texts(css(".gauges dd")) == ["70%", "Murmur"]
  expect tab.texts(css(".tally span"))
    == ["400 guests, 58 circles", "36 snacks served = 36 held + 0 eaten"]
}

// Without a GPU the party waits, so its figures are known at every moment.
test "from the first moment, any figure that the panel shows is the party's" {
  set_time_limit(5m)
  seed = each(1, 3, 999_999)
  truth = figures_of(Party(seed))
  tab = open_tab("/?evening={seed}")
  always(() => figures_in(tab).is_empty() or figures_in(tab) == truth, () => wait(1s))
  expect figures_in(tab) == truth

  tab.click(css("canvas"))
  wait(250ms)
  expect tab.is_visible("72 snacks served = 72 held + 0 eaten")
}

fn figures_in(tab: BrowserTab) -> List<Text> {
  tab.texts(css(".gauges dd, .stories .number, .tally span")).filter(text => not text.is_blank())
}

fn figures_of(party: Party) -> List<Text> {
  figures = report.of(party)
  ["{figures.cheer}%", "{din_word(figures.din)}"]
    + figures.stories.map(line => "{line.known_by}")
    + ["400 guests, {figures.circles} circles", "36 snacks served = 36 held + 0 eaten"]
}

test "a guest's whole card and the tally are in sight, and each story can still be picked" {
  set_time_limit(5m)
  var watch = Watch()
  watch.tab.click("Look")
  watch.follow(watch.plain_guests()[20])
  for (width, height) in [(960, 600), (1280, 800)] {
    watch.tab.resize(width, height)
    expect_card_in_sight(watch.tab, width, height)
    expect_stories_can_be_picked(watch.tab)
    expect_card_in_sight(watch.tab, width, height)
  }
}

test "in any window from 960 by 600 up, the tally is in sight, and so is the wordiest card" {
  set_time_limit(5m)
  var watch = Watch()
  tab = watch.tab
  tab.click("Look")
  watch.run(1)
  watch.toggle_pause()
  wordiest = guest_ids.max_by(id => {
    card = portrait.of(watch.twin, id)
    card.doing.size + card.friends.size
  }) else panic("there are guests")

  watch.follow(wordiest)
  expect tab.is_visible(portrait.of(watch.twin, wordiest).doing)

  for has_card in [true, false] {
    for width in [960, 1050, 1051, 1920] {
      for height in [600, 650, 720, 721, 800, 900, 1200] {
        tab.resize(width, height)
        expect tab.bounding_box(css(".stories ul")).height >= 60.0
        expect is_within(tab.bounding_box(css(".tally")), tab.bounding_box(css("aside")))
        if has_card { expect_card_in_sight(tab, width, height) }
      }
    }

    if has_card { tab.click("Stop following") }
  }
}

test "three favors and the score are in sight on a phone, and beside a card in a larger window" {
  set_time_limit(5m)
  var watch = Watch(evening: 3)
  tab = watch.tab
  tab.click("Look")
  watch.run(51 * 4)
  watch.toggle_pause()
  watch.follow(0)
  for (width, height) in [(390, 800), (960, 600), (1050, 721), (1199, 600), (1920, 1200)] {
    tab.resize(width, height)
    expect_favors_in_sight(tab, width, height)
    if width >= 960 { expect_card_in_sight(tab, width, height) }
  }

  tab.resize(960, 600)
  expect_stories_can_be_picked(tab)
}

test "the card of a guest whose favor was missed says so, and still fits" {
  set_time_limit(5m)
  var watch = Watch(evening: 3)
  tab = watch.tab
  tab.click("Look")
  watch.run(70 * 4)
  watch.toggle_pause()
  asker = watch.twin.favors.offenses[0].guest.find(watch.twin) else panic("they haven't left yet")
  watch.follow(asker)
  expect tab.texts(css(".guest h3")) == ["Aunt Lindqvist"]
  expect tab.is_visible("Offended by a missed favor")
  expect tab.is_visible("1 granted, 1 missed, run of 0")
  expect tab.has_text(css(".toasts"), "Missed: Aunt Lindqvist never got a snack.")

  tab.resize(960, 600)
  for part in [".guest", ".tally"] {
    expect is_within(tab.bounding_box(css(part)), tab.bounding_box(css("aside")))
  }

  expect tab.bounding_box(css(".stories ul")).height >= 60.0
}

test "an offended guest's card fits beside three favors, whatever it says of the cab" {
  set_time_limit(10m)
  var watch = Watch(evening: 3)
  tab = watch.tab
  tab.click("Look")
  watch.run(111 * 4)
  watch.toggle_pause()
  offended = watch.twin.favors.offenses.last()?.guest.find(watch.twin) else panic("they're here")
  watch.follow(offended)
  expect_offended_card_fits(tab, "Call a cab")

  longest = List.filled_by(name_count, name => names.of_guest(name)).max_by(name => name.size)
  expect longest == names.of_guest(6)
  (passenger, words): (GuestId, Text) =
    each((6, "The cab is for Professor Bellweather"), (offended, "Leaving by cab"))
  watch.follow(passenger)
  watch.call_cab(passenger)
  watch.follow(offended)
  expect_offended_card_fits(tab, words)
}

fn expect_offended_card_fits(tab: BrowserTab, cab_words: Str) {
  tab.resize(960, 600)
  expect tab.is_visible("Offended by a missed favor") and tab.texts(css(".cab")) == [cab_words]
  expect_favors_in_sight(tab, 960, 600)
  (card, tally) = (tab.bounding_box(css(".guest")), tab.bounding_box(css(".tally")))
  expect [card, tally, tab.bounding_box(css("h1"))].all(
    part => is_within(part, tab.bounding_box(css("aside")))
  )
  expect not card.overlaps(tally) and is_within(tab.bounding_box(css(".cab")), card)

  // The words take one line.
  expect tab.bounding_box(css(".cab")).height == 24.0
  tab.resize(1200, 758)
  wait(250ms)
}

fn expect_favors_in_sight(tab: BrowserTab, width: Int, height: Int) {
  window = BoundingBox { x: 0.0, y: 0.0, width: F64(width), height: F64(height) }
  bar = tab.bounding_box(css(".favors"))
  expect is_within(bar, window) and is_within(tab.bounding_box(css(".score")), bar)
  expect tab.bounding_boxes(css("canvas, aside, footer, .toast"))
    .all(part => not part.overlaps(bar))
  favors = tab.bounding_boxes(css(".favor"))
  expect favors.size == 3 and favors.all(favor => is_within(favor, bar))
  for words in [".favor .plea", ".favor .seconds"] {
    for at, box in tab.bounding_boxes(css(words)) { expect is_within(box, favors[at]) }
  }
}

// From the top, these are the name, what they're doing, four wants, their stories, their friends,
// the cab's button and the tally.
fn expect_card_in_sight(tab: BrowserTab, width: Int, height: Int) {
  window = BoundingBox { x: 0.0, y: 0.0, width: F64(width), height: F64(height) }
  (card, tally) = (tab.bounding_box(css(".guest")), tab.bounding_box(css(".tally")))
  lines = tab.bounding_boxes(css(".guest :is(h3, p, label, .cab)"))
  expect lines.size == 9 and lines.all(line => is_within(line, card))
  expect is_within(card, window) and is_within(tally, window) and not card.overlaps(tally)
  expect is_within(tab.bounding_box(css("h1")), window)
}

fn expect_stories_can_be_picked(tab: BrowserTab) {
  titles = tab.texts(css(".stories .title"))
  expect titles.size == 8
  for title in titles {
    tab.click("Show who knows {title}")
    picked = css(`.stories [aria-pressed="true"] .title`)
    expect tab.texts(picked) == [title]
    expect is_within(tab.bounding_box(picked), tab.bounding_box(css(".stories ul")))
  }
}

fn is_within(inner: BoundingBox, outer: BoundingBox) -> Bool {
  outer.x <= inner.x
    and inner.x + inner.width <= outer.x + outer.width
    and outer.y <= inner.y
    and inner.y + inner.height <= outer.y + outer.height
}
