import test_tabs { BrowserTab, css, open_blank_tab, open_tab, role, wait }
import ./helpers {
  FakeSpeaker, Point, SameCrowd, Snapshot, answer, case_total, every_mixup, finish_round,
  finish_set, heard, land, open_with_history, play_to, snapshot, start_round, worth_of,
}
import ./rules/drops { Drop }
import ./rules/kinds { Kind }
import ./rules/round { Attempt }

test "a first round goes as README.md says" with test_tabs, Speaker = FakeSpeaker {} {
  tab = open_tab("/")
  tab.click("Count by ear →")
  expect tab.is_visible("First hear 4 more, below.")
  for (key, kind) in [("p", Kind.pip), ("t", :tern), ("s", :sol), ("b", :button)] {
    tab.press(key)
    expect heard() == [kind]
    wait(1s)
  }

  tab.click("Start busking")
  fell = heard()
  expect 2 <= fell.size <= 3 and tab.is_visible("What fell?")
  for key in ["r", "p", "s"] { tab.press(key) }
  expect tab.texts(css(".sum")) == ["You make it 51 pips"]
  tab.press("d")
  wait(2500ms)
  expect case_total(tab) == "In the case {worth_of(fell)} pips"
  expect tab.is_visible("Spot on!") == (fell == [:pip, :sol] or fell == [:sol, :pip])
  tab.press("n")
  expect tab.texts(css(".where")) == ["Quiet Lane, 2 of 5"]
}

test "the real speaker plays one coin after another, over the guitar" with test_tabs {
  tab = open_tab("/")
  tab.click("Guitar")
  tab.click("Hear the Sol")
  wait(300ms)
  tab.click("Hear the Pip")
  wait(300ms)
  expect tab.count(role(:alert)) == 0
  expect tab.texts(css(".sounding b")) == ["Pip"]
  tab.click("Guitar")
}

test "the guitar is off until it's switched on" with test_tabs, Speaker = FakeSpeaker {} {
  tab = open_tab("/")
  expect not tab.is_checked("Guitar")
  tab.click("Guitar")
  expect tab.is_checked("Guitar")
  tab.click("Guitar")
  expect Speaker.set_guitar.calls.map(call => call.args.is_on) == [true, false]
}

test "a browser with no sound is told so" with test_tabs, Speaker = FakeSpeaker { works: false } {
  tab = open_tab("/")
  tab.click("Hear the Pip")
  expect tab.texts(role(:alert)) == ["This browser can't make sound, and the game needs it."]
}

test "every screen fits a small phone and a narrow window, with the longest list in it"
    with test_tabs, Speaker = FakeSpeaker {} {
  set_time_limit(120s)
  tab = start_round("Festival Night")
  tab.resize(each(360, 900), 700)
  for number in 1..=5 {
    for _ in 0..8 { tab.click("Add Washer") }
    expect not tab.overflows_horizontally(css("html, .tray"))
    tab.click("Look down")
    expect not tab.overflows_horizontally(css("html, .marks"))
    tab.click(if number < 5 { "Next handful" } else { "Finish the round" })
  }

  for screen in ["Count", "Mix-ups"] {
    tab.click(screen)
    expect not tab.overflows_horizontally(css("html, td, .round, .pairs, .matrix"))
  }

  tab.click("Count")
  tab.click("Change street")
  expect not tab.overflows_horizontally(css("html, .street"))
  tab.click("Learn")
  expect not tab.overflows_horizontally(css("html, .coin-card"))
}

test "two tabs that play at once both add to the same record"
    with test_tabs, Speaker = FakeSpeaker {} {
  first = start_round("Quiet Lane")
  second = open_tab("/")
  second.click("Count")
  second.click("Start busking")
  for _ in 0..2 {
    for tab in [first, second] { answer(tab, [:pip]) }
    for tab in [first, second] { tab.click("Next handful") }
  }

  for tab in [first, second] {
    tab.click("Mix-ups")
    expect tab.has_text(css(".panel"), "your last 4 handfuls")
  }
}

test "the game can be played when its save is damaged, or nothing can be saved"
    with test_tabs, Speaker = FakeSpeaker {} {
  tab = open_blank_tab()
  if each(true, false) {
    tab.store(:local, "progress", `{"heard":["doubloon"]}`)
  } else {
    tab.set_storage_full(true)
  }

  tab.visit("/")
  for name in ["Pip", "Tern", "Sol", "Button"] { land(tab, name) }
  tab.click("Count")
  tab.click("Start busking")
  answer(tab, heard())
  expect tab.is_visible("Spot on!")
  tab.click("Mix-ups")
  expect tab.has_text(css(".panel"), "your last handful.")
}

test "a picture catches up with its sound after the tab was hidden"
    with test_tabs, Speaker = FakeSpeaker {} {
  tab = open_tab("/")
  tab.click("Hear the Sol")
  wait(100ms)
  tab.hide()
  wait(10s)
  tab.show()
  wait(50ms)
  expect tab.count(css(".sounding")) == 0 and tab.texts(css(".takings b")) == ["50 pips"]
}

test "no run of random steps breaks the page" with test_tabs, Speaker = FakeSpeaker {} {
  set_time_limit(120s)
  tab = start_round("Festival Night")
  tab.run_random_steps(60)
}

// The page and what has just been played, after each step. A step is a control or a key.
fn study(tab: BrowserTab, steps: [Str]) -> List<(Snapshot, List<List<Drop>>)> {
  var seen = List<(Snapshot, List<List<Drop>>)>()
  for step in steps {
    plays = Speaker.play.calls.size
    if step.size == 1 { tab.press(step) } else { tab.click(step) }
    played = Speaker.play.calls[plays..].map(call => call.args.drops)
    seen.push((snapshot(tab), played))
  }

  seen
}

test "Learn and Mix-ups look and work the same, whatever is left on Count"
    with test_tabs, Speaker = FakeSpeaker {} {
  busy = open_with_history(List.filled(6, Attempt { fell: [:pip], listed: [:tern] }))
  busy.set_frame_rate(1)
  busy.click("Count")
  play_to(busy, each(Point.all))
  idle = open_tab("/")
  idle.click("Count")

  learn: List<Str> = ["Learn", "Hear the Moon", "Hard", "s", "r", "d", "n", "y"]
  mixups: List<Str> = ["Mix-ups", "Compare Pip and Tern", "w"]
  steps = if each(true, false) { learn + mixups } else { mixups + learn }
  expect study(busy, steps) == study(idle, steps)
}

// From the narrowest phone up, and the narrowest panel that each layout has.
fn expect_tables_fit(tab: BrowserTab, count: Int) {
  for (width, height) in [(320, 568), (340, 700), (360, 700), (545, 320), (568, 320), (897, 700)] {
    tab.resize(width, height)
    expect tab.count(css("table")) == count
    expect not tab.overflows_horizontally(css("html, :has(> table), table, td"))
    for box in tab.bounding_boxes(css("table")) { expect 0.0 <= box.x <= F64(width) - box.width }
  }
}

test "every table fits from 320 pixels up, with its longest names, heaps and numbers"
    with test_tabs,
      Speaker = FakeSpeaker {},
      Crowd = SameCrowd { drops: List.filled(6, Drop { kind: :sol, at_ms: 700 }) } {
  set_time_limit(120s)
  tab = start_round("Festival Night", history: every_mixup())
  tab.set_frame_rate(1)
  finish_round(tab, keys: List.filled(8, "a"))
  tab.click("Show all 25 pairs")
  expect_tables_fit(tab, 2)
  for target in ["Mix-ups", "Show all 25 pairs"] { tab.click(target) }
  expect_tables_fit(tab, 2)

  for target in ["Count", "Change street", "10", "Play a set"] { tab.click(target) }
  finish_set(tab, 10, "9999")
  expect_tables_fit(tab, 1)
  tab.click("Change street")
  expect_tables_fit(tab, 1)
}
