import test_tabs { BrowserTab, css, wait }
import ../helpers { FakeCrowd, FakeSpeaker, finish_set, start_set }
import ../sound/speaker { Speaker }
import ../state/crowd { Crowd }

with test_tabs, Speaker = FakeSpeaker {}

// Checks a set of three while listening, answering and looking down.
fn at_each_stage(tab: BrowserTab, check: fn()) {
  check()
  wait(18s)
  check()
  finish_set(tab, 0, "1")
  check()
}

test "a set's legend has all of its street's kinds, whatever falls, and pressing one sounds nothing"
    with Crowd = FakeCrowd { tosses: [[:tern, :pip]] } {
  tab = start_set("Quiet Lane", 3)
  at_each_stage(tab, () => {
    expect tab.texts(css(".legend li"))
      == ["Pip 1 pip", "Tern 5 pips", "Sol 50 pips", "Button worthless"]
    calls = (Speaker.play.calls.size, Speaker.stop.calls.size)
    for i, name in ["pip", "tern", "sol", "button"] {
      expect tab.count(css(".legend li:nth-child({i + 1}) .face.kind-{name}")) == 1
      tab.click(css(".legend li:nth-child({i + 1})"))
    }

    expect (Speaker.play.calls.size, Speaker.stop.calls.size) == calls
  })

  tab.click("Change street")
  expect tab.count(css(".legend")) == 0
}

test "Festival Night's legend has all eight, and fits a phone" {
  set_time_limit(120s)
  tab = start_set("Festival Night", 3)
  tab.resize(390, 800)
  at_each_stage(tab, () => {
    expect tab.texts(css(".legend b"))
      == ["Pip", "Clover", "Tern", "Moon", "Anchor", "Sol", "Button", "Washer"]
    expect tab.texts(css(".legend small"))
      == ["1 pip", "2 pips", "5 pips", "10 pips", "20 pips", "50 pips", "worthless", "worthless"]
    expect not tab.overflows_horizontally(css("html, .legend, .legend li"))
  })
}
