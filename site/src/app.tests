import test_tabs { css, open_blank_tab, open_tab, role, wait }
import ./helpers { FakeSpeaker, answer, heard, start_round }

test "the real speaker plays one coin after another, over the guitar" with test_tabs {
  tab = open_tab("/")
  tab.click("Guitar")
  tab.click("Hear the Sol")
  wait(300ms)
  tab.click("Hear the Pip")
  wait(300ms)
  expect tab.count(role(:alert)) == 0
  expect tab.texts(css(".sounding b")) == ["Pip"]
  tab.click("Guitar")
}

test "the guitar is off until it's switched on" with test_tabs, Speaker = FakeSpeaker {} {
  tab = open_tab("/")
  expect not tab.is_checked("Guitar")
  tab.click("Guitar")
  expect tab.is_checked("Guitar")
  tab.click("Guitar")
  expect Speaker.set_guitar.calls.map(call => call.args.is_on) == [true, false]
}

test "a browser with no sound is told so" with test_tabs, Speaker = FakeSpeaker { works: false } {
  tab = open_tab("/")
  tab.click("Hear the Pip")
  expect tab.texts(role(:alert)) == ["This browser can't make sound, and the game needs it."]
}

test "every screen fits a small phone and a narrow window, with the longest list in it"
    with test_tabs, Speaker = FakeSpeaker {} {
  set_time_limit(120s)
  tab = start_round("Festival Night")
  tab.resize(each(360, 900), 700)
  for number in 1..=5 {
    for _ in 0..8 { tab.click("Add Washer") }
    expect not tab.overflows_horizontally(css("html, .tray"))
    tab.click("Look down")
    expect not tab.overflows_horizontally(css("html, .marks"))
    tab.click(if number < 5 { "Next handful" } else { "Finish the round" })
  }

  for screen in ["Count", "Mix-ups"] {
    tab.click(screen)
    expect not tab.overflows_horizontally(css("html, td, .round, .pairs, .matrix"))
  }

  tab.click("Count")
  tab.click("Change street")
  expect not tab.overflows_horizontally(css("html, .street"))
  tab.click("Learn")
  expect not tab.overflows_horizontally(css("html, .coin-card"))
}

test "two tabs that play at once both add to the same record"
    with test_tabs, Speaker = FakeSpeaker {} {
  first = start_round("Quiet Lane")
  second = open_tab("/")
  second.click("Count")
  second.click("Start busking")
  for _ in 0..2 {
    for tab in [first, second] { answer(tab, [:pip]) }
    for tab in [first, second] { tab.click("Next handful") }
  }

  for tab in [first, second] {
    tab.click("Mix-ups")
    expect tab.has_text(css(".panel"), "your last 4 handfuls")
  }
}

test "the game can be played when its save is damaged, or nothing can be saved"
    with test_tabs, Speaker = FakeSpeaker {} {
  tab = open_blank_tab()
  if each(true, false) {
    tab.store(:local, "progress", `{"heard":["doubloon"]}`)
  } else {
    tab.set_storage_full(true)
  }

  tab.visit("/")
  for name in ["Pip", "Tern", "Sol", "Button"] { tab.click("Hear the {name}") }
  tab.click("Count")
  tab.click("Start busking")
  answer(tab, heard())
  expect tab.is_visible("Spot on!")
  tab.click("Mix-ups")
  expect tab.has_text(css(".panel"), "your last handful.")
}

test "a picture catches up with its sound after the tab was hidden"
    with test_tabs, Speaker = FakeSpeaker {} {
  tab = open_tab("/")
  tab.click("Hear the Sol")
  wait(100ms)
  tab.hide()
  wait(10s)
  tab.show()
  wait(50ms)
  expect tab.count(css(".sounding")) == 0 and tab.texts(css(".takings b")) == ["50 pips"]
}

test "no run of random steps breaks the page" with test_tabs, Speaker = FakeSpeaker {} {
  set_time_limit(120s)
  tab = start_round("Festival Night")
  tab.run_random_steps(60)
}
