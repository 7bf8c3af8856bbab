import test_tabs { BrowserTab, css, open_blank_tab, open_tab, wait }

with test_tabs

test "the panel never opens with zeros, and has its figures by the first picture of the room" {
  set_time_limit(5m)
  tab = open_blank_tab()
  tab.add_gpu()
  tab.resize(960, 600)
  tab.visit("/?evening=3")
  for _ in 0..100 {
    expect not tab.has_text(css("aside"), " 0 circles")
    expect not tab.has_text(css("aside"), "0 snacks served")
    if tab.color_at(css("canvas"), 330.0, 260.0).a > 0 { break }
    wait(5ms)
  }

  expect tab.color_at(css("canvas"), 330.0, 260.0).b > 20
  expect tab.count(css(".stories li")) == 8
  expect tab.texts(css(".gauges dd")) == ["70%", "Murmur"]
  expect tab.texts(css(".tally span"))
    == ["400 guests, 58 circles", "36 snacks served = 36 held + 0 eaten"]
}

// Without a GPU the party waits, so its figures are known at every moment.
test "from the first moment, any figure that the panel shows is the party's" {
  set_time_limit(5m)
  seed = each(1, 3, 999_999)
  truth = figures_of(Party(seed))
  tab = open_tab("/?evening={seed}")
  always(() => figures_in(tab).is_empty() or figures_in(tab) == truth, () => wait(1s))
  expect figures_in(tab) == truth

  tab.click(css("canvas"))
  wait(250ms)
  expect tab.is_visible("72 snacks served = 72 held + 0 eaten")
}

fn figures_in(tab: BrowserTab) -> List<Text> {
  tab.texts(css(".gauges dd, .stories .number, .tally span")).filter(text => not text.is_blank())
}

fn figures_of(party: Party) -> List<Text> {
  figures = report.of(party)
  ["{figures.cheer}%", "{din_word(figures.din)}"]
    + figures.stories.map(line => "{line.known_by}")
    + ["400 guests, {figures.circles} circles", "36 snacks served = 36 held + 0 eaten"]
}
