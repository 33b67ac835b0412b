import test_tabs { BrowserTab, css, open_tab, wait }
import ../helpers { FakeSpeaker }
import ../sound/speaker { Speaker }

with test_tabs, Speaker = FakeSpeaker {}

fn new_kinds(tab: BrowserTab) -> List<Text> { tab.texts(css(".coin-card:has(.new) b")) }

fn type_keys(tab: BrowserTab, keys: [Str], apart: Duration) {
  for i, key in keys {
    if i > 0 { wait(apart) }
    tab.press(key)
  }
}

test "keys that cut each other's drops short don't open a street" {
  tab = open_tab("/")
  tab.click("Count")
  type_keys(tab, ["p", "t", "s", "b"], 160ms)
  wait(1s)
  for _ in 0..2 {
    expect new_kinds(tab) == ["Pip", "Tern", "Sol"] and tab.is_visible("First hear 3 more, below.")
    expect tab.is_disabled("Start busking") and tab.is_disabled("Play a set")
    tab.reload()
    tab.click("Count")
  }

  type_keys(tab, ["p", "t", "s"], 500ms)
  wait(259ms)
  expect tab.is_disabled("Start busking")
  wait(1ms)
  expect tab.is_enabled("Start busking") and tab.is_enabled("Play a set")
}

test "a drop that's left for another screen counts for nothing, and takes nothing away" {
  tab = open_tab("/")
  for (ms, is_new) in [(100, true), (300, false), (100, false)] {
    for target in ["Learn", "Hear the Pip"] { tab.click(target) }
    wait(1ms * ms)
    tab.click("Count")
    wait(1s)
    expect new_kinds(tab).has("Pip") == is_new
  }
}

test "with no sound, the landing in the picture counts" with Speaker = FakeSpeaker { works: false } {
  tab = open_tab("/")
  tab.click("Count")
  for name in ["Pip", "Tern", "Sol", "Button"] {
    expect tab.is_disabled("Start busking")
    tab.click("Hear the {name}")
    wait(1s)
  }

  expect tab.is_enabled("Start busking")
}
