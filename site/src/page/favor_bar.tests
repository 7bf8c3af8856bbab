import test_tabs { css, role }
import ../watching { Watch }

with test_tabs

test "the bar lists the open favors, whose times stop in a pause, and the switch withdraws them" {
  set_time_limit(20m)
  var watch = Watch(evening: 3)
  tab = watch.tab
  watch.run(9 * 4)
  expect tab.count(css(".favor")) == 0 and tab.is_visible("0 granted, 0 missed, run of 0")
  watch.run(4)
  expect tab.texts(css(".favor .seconds")) == ["60 s"]

  watch.run(45 * 4)
  watch.toggle_pause()
  watch.run(60 * 4)
  expect tab.texts(css(".favor .seconds")) == ["15 s", "35 s", "55 s"]
  expect tab.texts(css(".favor .plea")) == [
    "Aunt Lindqvist wants a snack",
    "Aunt Okafor wants “The twins and the soufflé”",
    "Colonel Singh wants shelter from Dr. Zhao",
  ]

  // The keys still work while the switch has the focus.
  expect tab.is_checked(role(:switch, "Favors"))
  tab.click(role(:switch, "Favors"))
  watch.run(1)
  withdrawals: List<Text> = [
    "Withdrawn: Colonel Singh no longer asks for shelter from Dr. Zhao.",
    "Withdrawn: Aunt Okafor no longer asks for “The twins and the soufflé”.",
    "Withdrawn: Aunt Lindqvist no longer asks for a snack.",
  ]

  expect withdrawals.all(notice => tab.has_text(css(".toasts"), notice))
  watch.toggle_pause()
  for _ in 0..12 {
    watch.run(10 * 4)
    expect tab.count(css(".favor")) == 0 and tab.is_visible("0 granted, 0 missed, run of 0")
  }

  tab.click("Guest book")
  expect tab.is_visible("3 asked = 0 open + 0 granted + 0 missed + 3 withdrawn")
  expect tab.texts(css(".book li")) == withdrawals
  tab.click("Back to the party")

  tab.click(role(:switch, "Favors"))
  watch.run(9 * 4)
  expect tab.count(css(".favor")) == 0
  watch.run(4)
  expect tab.texts(css(".favor .seconds")) == ["60 s"]
}
