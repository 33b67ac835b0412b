import test_tabs { BrowserTab, css, open_tab, role }
import ../helpers { FakeSpeaker, SameCrowd, finish_set, heard, last_played, start_round, start_set }
import ../sound/speaker { Speaker }
import ../state/crowd { Crowd }

with test_tabs, Speaker = FakeSpeaker {}

test "each kind's first letter drops it" {
  tab = open_tab("/")
  for i, key in ["p", "c", "t", "m", "a", "s", "b", "w"] {
    tab.press(key)
    expect heard() == [Kind.all[i]]
  }
}

test "a handful can be played by the keys alone, and none acts out of its turn" {
  tab = start_round("Quiet Lane")
  handful = last_played()
  for key in ["backspace", "d", "n", "y", "m", "s", "t", "p", "backspace", "r"] { tab.press(key) }
  expect tab.texts(css(".sum b")) == ["55 pips"] and last_played() == handful
  expect tab.count(css(".dropped, .trace")) == 0

  for key in ["d", "d", "p", "backspace", "y"] { tab.press(key) }
  expect heard().sorted_by(kind => kind.pips) == [:tern, :sol]
  for key in ["n", "n"] { tab.press(key) }
  expect tab.texts(css(".where")) == ["Quiet Lane, 2 of 5"] and tab.is_visible("What fell?")

  tab.click("Mix-ups")
  expect tab.has_text(css(".panel"), "your last handful.")
}

test "a key that's held down adds just one" {
  tab = start_round("Quiet Lane")
  tab.key_down("t")
  tab.key_repeat("t")
  tab.key_up("t")
  expect tab.texts(css(".sum b")) == ["5 pips"]
}

test "the sheet lists the keys that work now" {
  tab = start_round("Quiet Lane")
  tab.press("?")
  expect tab.has_text(role(:dialog), "Add Sol") and not tab.has_text(role(:dialog), "Add Moon")
  tab.click("Close")
  expect tab.count(role(:dialog)) == 0
}

fn keys_on_sheet(tab: BrowserTab) -> List<Text> {
  tab.click("Keys")
  labels = tab.texts(css("dialog dt"))
  tab.click("Close")
  labels
}

test "a set has no letter keys while it's on show, and Learn keeps its own"
    with Crowd = SameCrowd {} {
  tab = start_set("Quiet Lane", 3)
  expect keys_on_sheet(tab) == ["Show these keys"]
  finish_set(tab, 3, "168")
  expect keys_on_sheet(tab) == ["Show these keys"]
  tab.press("m")
  expect Speaker.play.calls.size == 3

  tab.click("Learn")
  expect keys_on_sheet(tab) == Kind.all.map(kind => "Hear the {kind.label}") + ["Show these keys"]
}
