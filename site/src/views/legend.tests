import test_tabs { BrowserTab, css, role, wait }
import ../helpers { FakeCrowd, FakeSpeaker, finish_set, open_with_history, start_set }
import ../rules/round { Attempt }
import ../sound/speaker { Speaker }
import ../state/crowd { Crowd }

with test_tabs, Speaker = FakeSpeaker {}

// Checks a set of three while listening, answering and looking down.
fn at_each_stage(tab: BrowserTab, check: fn()) {
  check()
  wait(18s)
  check()
  finish_set(tab, 0, "1")
  check()
}

test "a set's legend has all of its street's kinds, whatever falls, and pressing one sounds nothing"
    with Crowd = FakeCrowd { tosses: [[:tern, :pip]] } {
  tab = start_set("Quiet Lane", 3)
  at_each_stage(tab, () => {
    expect tab.texts(css(".legend li"))
      == ["Pip 1 pip", "Tern 5 pips", "Sol 50 pips", "Button worthless"]
    calls = (Speaker.play.calls.size, Speaker.stop.calls.size)
    for i, name in ["pip", "tern", "sol", "button"] {
      expect tab.count(css(".legend li:nth-child({i + 1}) .face.kind-{name}")) == 1
      tab.click(css(".legend li:nth-child({i + 1})"))
    }

    expect (Speaker.play.calls.size, Speaker.stop.calls.size) == calls
  })

  tab.click("Change street")
  expect tab.count(css(".legend")) == 0
}

test "Festival Night's legend has all eight, and fits a phone" {
  set_time_limit(120s)
  tab = start_set("Festival Night", 3)
  tab.resize(390, 800)
  at_each_stage(tab, () => {
    expect tab.texts(css(".legend b"))
      == ["Pip", "Clover", "Tern", "Moon", "Anchor", "Sol", "Button", "Washer"]
    expect tab.texts(css(".legend small"))
      == ["1 pip", "2 pips", "5 pips", "10 pips", "20 pips", "50 pips", "worthless", "worthless"]
    expect not tab.overflows_horizontally(css("html, .legend, .legend li"))
  })
}

test "a finished set waits on Count with its legend, and the other screens keep their voiceprints"
    with Crowd = FakeCrowd { tosses: [[:pip, :tern], [:sol, :button, :tern], [:pip, :pip]] } {
  tab = open_with_history([Attempt { fell: [:pip], listed: [:tern] }])
  tab.set_frame_rate(2)
  for target in ["Count", "Play a set"] { tab.click(target) }
  finish_set(tab, 3, "63")

  for target in ["Learn", "Hear the Moon"] { tab.click(target) }
  expect tab.is_visible(role(:img, "Voiceprint: Moon")) and tab.count(css(".legend")) == 0
  for target in ["Mix-ups", "Compare Pip and Tern"] { tab.click(target) }
  expect tab.is_visible(role(:img, "Voiceprint: Pip, Tern")) and tab.count(css(".legend")) == 0

  tab.click("Count")
  expect tab.texts(css(".takings b, h2")) == ["63 pips", "Spot on!"]
  expect tab.count(css(".dropped")) == 7 and tab.count(css(".legend li")) == 4
  expect tab.count(css(".prints")) == 0
  tab.click("Change street")
  expect tab.texts(css(".sets tr:has(.right, .wrong)")) == ["Quiet Lane 3 63 63 ✓"]
}
