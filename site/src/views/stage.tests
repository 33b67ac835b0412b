import test_tabs { css, open_tab, wait }
import ../helpers { FakeSpeaker }
import ../sound/speaker { Speaker }

with test_tabs, Speaker = FakeSpeaker {}

test "a coin counts when it lands, and none of its bounces counts again" {
  tab = open_tab("/")
  tab.click("Hear the Moon")
  wait(200ms)
  expect tab.texts(css(".takings b")) == ["0 pips"]
  for _ in 0..30 {
    wait(100ms)
    expect tab.texts(css(".takings b")) == ["10 pips"]
    expect tab.count(css(".dropped")) == 1
  }

  expect tab.attribute(css(".dropped"), "data-kind") == "moon"
}
