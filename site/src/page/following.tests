// Calling a cab from a guest's card. These are all in evening 3.
import shading { vec2 }
import test_tabs { css }
import ../party/room { distance }
import ../rules/ids { GuestId }
import ../watching { Watch }

with test_tabs

const admiral: GuestId = 369

fn following_the_admiral() -> Watch {
  var watch = Watch(evening: 3)
  watch.tab.click("Look")

  // With nobody followed, this does nothing.
  watch.tab.press("g")
  watch.run(55 * 4 - 1 - watch.beats)
  watch.follow(admiral)
  expect watch.tab.texts(css(".guest h3")) == ["Admiral Vane"]
  expect watch.tab.texts(css(".cab")) == ["Call a cab"]
  watch
}

// How many newcomers the list of stories shows. Their stories have these titles, in this order.
fn newcomers_shown(watch: Watch) -> Size {
  titles = watch.tab.texts(css(".stories .title"))
  [
    "The mayor and the pearls", "The widow and the ghost", "The pilot and the tuba",
    "The bishop and the love letter", "The duchess and the bear",
  ].count(title => titles.has(title))
}

test "the button sends Admiral Vane home, and a fresh story takes the place of the oldest" {
  set_time_limit(10m)
  var watch = following_the_admiral()
  tab = watch.tab
  expect tab.is_visible("The cook and the balloon")
  tab.click("Call a cab")
  watch.run(1)
  expect tab.texts(css("p.cab")) == ["Leaving by cab"] and tab.count(css("button.cab")) == 0

  while tab.count(css(".guest")) == 1 and watch.beats < 70 * 4 { watch.run(1) }
  expect tab.has_text(css(".toasts"), "Admiral Vane has gone home.")
  expect tab.texts(css(".toast")).count(news => news.contains("arrives with “The pilot and")) == 1
  expect tab.texts(css(".stories .title"))[0] == "The pilot and the tuba"
  expect not tab.is_visible("The cook and the balloon")
  expect tab.has_text(css(".tally"), "400 guests")
  watch.run(120 * 4 - watch.beats)
  expect newcomers_shown(watch) == 4
}

test "G calls one cab however often it's pressed, and other cards say whom it's for" {
  set_time_limit(10m)
  var watch = following_the_admiral()
  tab = watch.tab
  watch.call_cab(admiral)
  for _ in 0..3 {
    tab.press("g")
    watch.run(1)
  }

  expect tab.texts(css(".cab")) == ["Leaving by cab"]
  other = watch.plain_guests()[20]
  watch.follow(other)
  expect tab.is_disabled("The cab is for Admiral Vane")
  tab.press("g")
  while watch.twin.cab != :idle { watch.run(1) }
  watch.run(2)
  expect tab.texts(css(".guest h3")) == [watch.name_of(other)]
  expect not tab.is_disabled("Call a cab") and newcomers_shown(watch) == 3

  watch.follow(admiral)
  newcomer = watch.name_of(admiral)
  watch.run(10 * 4)
  expect tab.texts(css(".guest h3")) == [newcomer] and tab.is_visible("Call a cab")
  expect newcomers_shown(watch) == 3
  watch.follow(other)
  watch.call_cab(other)
  expect tab.texts(css(".guest h3, .cab")) == [watch.name_of(other), "Leaving by cab"]
}

test "in a pause the card shows a call at once, and its guest waits for the party to go on" {
  set_time_limit(10m)
  var watch = following_the_admiral()
  tab = watch.tab
  watch.toggle_pause()
  watch.run(1)
  doing = tab.texts(css(".doing"))
  tab.click("Call a cab")
  expect tab.is_visible("Leaving by cab")
  watch.run(60 * 4)
  expect tab.texts(css(".doing")) == doing

  // They're found again just where they stood.
  tab.click("Stop following")
  watch.follow(admiral)
  expect tab.texts(css(".guest h3, .cab")) == ["Admiral Vane", "Leaving by cab"]
  tab.click("Stop following")
  watch.toggle_pause()
  watch.run(15 * 4)
  expect tab.texts(css(".stories .title"))[0] == "The pilot and the tuba"
}

test "each time that a guest is kept from their door, a notice says so and their button is back" {
  set_time_limit(10m)
  var watch = Watch(evening: 3)
  tab = watch.tab
  tab.click("Screens")
  watch.drag(vec2(-20, -9.4), vec2(0, 20), :take_screen(vec2(-20, -9.4)))
  tab.click("Look")
  watch.run(8)
  trapped = watch.plain_guests().min_by(id => distance(watch.twin.guests[id].at, vec2(0, 16)))
    else panic("there are guests")
  watch.follow(trapped)
  name = watch.name_of(trapped)
  notice = "{name} couldn't reach the door, and has given up on the cab."
  for _ in 0..2 {
    watch.call_cab(trapped)
    watch.run(29 * 4)
    expect tab.is_visible("Leaving by cab") and not tab.has_text(css(".toasts"), notice)
    watch.run(4)
    expect tab.has_text(css(".toasts"), notice)
    expect tab.texts(css(".guest h3, button.cab")) == [name, "Call a cab"]
  }
}

test "G calls no cab for a guest who's going home, is in a favor, or is just being left" {
  set_time_limit(10m)
  var watch = Watch(evening: 3)
  tab = watch.tab
  tab.click("Look")
  watch.run(21)
  watch.follow(watch.leaver())
  tab.press("g")
  watch.run(1)
  expect tab.count(css(".guest")) == 1 and tab.count(css(".cab")) == 0

  watch.run(5 * 4)
  watch.follow(watch.twin.favors.open[0].asker.find(watch.twin) else panic("an asker stays"))
  tab.press("g")
  watch.run(1)
  expect tab.is_disabled("No cab until their favor ends")

  // No time passes between the tap on another guest and the key.
  watch.follow(watch.plain_guests()[20])
  expect tab.texts(css(".cab")) == ["Call a cab"]
  next = watch.plain_guests()[30]
  watch.tap(watch.gown_of(next))
  tab.press("g")
  expect tab.texts(css(".guest h3, .cab")) == [watch.name_of(next), "Leaving by cab"]

  tab.press("?")
  expect tab.has_text(css(".help .shortcuts"), "Call a cab")
}
