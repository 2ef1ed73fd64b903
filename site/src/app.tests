import test_tabs { css, open_tab }
import ./listening { FakeSpeaker, tones }
import ./reading { expect_honest_figures }
import ./targets { hear_at_top }

test "the page opens on a pairing that one press plays" with test_tabs, Speaker = FakeSpeaker {} {
  tab = open_tab("/")
  expect tab.texts(css(".score h3")) == ["London Bridge & Jasmine Flower"]
  expect tab.count(css(".score .side-first .mark")) == 1
  expect tab.count(css(".score .side-second .mark")) == 1
  tab.click(hear_at_top)
  expect tones()[0].pitch == 81
}

test "the page fits a phone" with test_tabs {
  set_time_limit(120s)
  tab = open_tab("/")
  tab.resize(360, 740)
  expect not tab.overflows_horizontally(css("html"))
}

test "random use breaks nothing, and leaves the figures honest"
    with test_tabs, Speaker = FakeSpeaker {} {
  set_time_limit(300s)
  tab = open_tab("/")
  tab.run_random_steps(60)
  tab.reload()
  if tab.count(css(".score")) > 0 { expect_honest_figures(tab) }
}
