import test_tabs { css, open_blank_tab, wait }

with test_tabs

test "the panel never opens with zeros, and has its figures by the first picture of the room" {
  set_time_limit(5m)
  tab = open_blank_tab()
  tab.add_gpu()
  tab.resize(960, 600)
  tab.visit("/?evening=3")
  for _ in 0..100 {
    expect not tab.has_text(css("aside"), " 0 circles")
    expect not tab.has_text(css("aside"), "0 snacks served")
    if tab.color_at(css("canvas"), 330.0, 260.0).a > 0 { break }
    wait(5ms)
  }

  expect tab.color_at(css("canvas"), 330.0, 260.0).b > 20
  expect tab.count(css(".stories li")) == 8
  expect tab.texts(css(".gauges dd")) == ["70%", "Murmur"]
  expect tab.texts(css(".tally span"))
    == ["400 guests, 57 circles", "36 snacks served = 36 held + 0 eaten"]
}
