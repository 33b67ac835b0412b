import test_tabs { css, open_tab, role, wait }
import ../helpers { FakeSpeaker, answer, start_round }
import ../sound/speaker { Speaker }

with test_tabs, Speaker = FakeSpeaker {}

test "the page opens in silence, with one of each coin in the case" {
  tab = open_tab("/")
  expect tab.count(css(".dropped")) == 6 and tab.texts(css(".takings b")) == ["88 pips"]
  expect Speaker.play.calls.size == 0
}

test "a coin counts when it lands, and none of its bounces counts again" {
  tab = open_tab("/")
  tab.click(each("Gently", "Firmly", "Hard"))
  tab.click("Hear the Moon")
  wait(200ms)
  expect tab.texts(css(".takings b")) == ["0 pips"]
  for _ in 0..30 {
    wait(100ms)
    expect tab.texts(css(".takings b")) == ["10 pips"]
    expect tab.count(css(".dropped")) == 1
  }

  expect tab.attribute(css(".dropped"), "data-kind") == "moon"
}

test "a coin's worth floats beside it just after it lands" {
  tab = open_tab("/")
  tab.click("Hear the Sol")
  wait(600ms)
  expect tab.texts(css(".amount")) == ["+50"]
  wait(700ms)
  expect tab.count(css(".amount")) == 0
}

test "the busker watches a passerby go by, and sees the case only on looking down" {
  tab = start_round("Market Square")
  expect tab.is_visible(role(:img, "Market Square")) and tab.count(css(".passerby")) == 1
  wait(6s)
  expect tab.count(css(".passerby")) == 0
  answer(tab, [:pip])
  expect tab.is_visible(role(:img, "The open guitar case")) and tab.count(css(".up")) == 0
}
