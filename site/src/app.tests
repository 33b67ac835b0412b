import test_tabs { css, open_tab, role, wait }
import ./helpers { FakeSpeaker }

test "the real speaker plays one coin after another, over the guitar" with test_tabs {
  tab = open_tab("/")
  tab.click("Guitar")
  tab.click("Hear the Sol")
  wait(300ms)
  tab.click("Hear the Pip")
  wait(300ms)
  expect tab.count(role(:alert)) == 0
  expect tab.texts(css(".sounding b")) == ["Pip"]
  tab.click("Guitar")
}

test "the guitar is off until it's switched on" with test_tabs, Speaker = FakeSpeaker {} {
  tab = open_tab("/")
  expect not tab.is_checked("Guitar")
  tab.click("Guitar")
  expect tab.is_checked("Guitar")
  tab.click("Guitar")
  expect Speaker.set_guitar.calls.map(call => call.args.is_on) == [true, false]
}

test "a browser with no sound is told so" with test_tabs, Speaker = FakeSpeaker { works: false } {
  tab = open_tab("/")
  tab.click("Hear the Pip")
  expect tab.texts(role(:alert)) == ["This browser can't make sound, and the game needs it."]
}

test "every screen fits a small phone, with the longest list in it"
    with test_tabs, Speaker = FakeSpeaker {} {
  set_time_limit(120s)
  tab = helpers.start_round("Festival Night")
  tab.resize(360, 700)
  for number in 1..=5 {
    for _ in 0..8 { tab.click("Add Washer") }
    expect not tab.overflows_horizontally(css("html, .tray"))
    tab.click("Look down")
    expect not tab.overflows_horizontally(css("html, .marks"))
    tab.click(if number < 5 { "Next handful" } else { "Finish the round" })
  }

  for screen in ["Count", "Mix-ups"] {
    tab.click(screen)
    expect not tab.overflows_horizontally(css("html, td, .round, .pairs, .matrix"))
  }

  tab.click("Learn")
  expect not tab.overflows_horizontally(css("html, .coin-card"))
}
