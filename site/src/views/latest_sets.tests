import json
import test_tabs { BrowserTab, css, open_blank_tab, open_tab, wait }
import ../helpers { FakeCrowd, FakeSpeaker, answer, finish_set, heard, saved_in, start_set }
import ../rules/progress { Progress }
import ../sound/speaker { Speaker }
import ../state/crowd { Crowd }

with test_tabs, Speaker = FakeSpeaker {}, Crowd = FakeCrowd {}

fn listed(tab: BrowserTab) -> List<Text> { tab.texts(css(".sets tr:has(.right, .wrong)")) }

// The one best set that there is has to be this street's.
fn best_set(tab: BrowserTab, street: Str) -> Text {
  expect tab.count(css(".best-set")) == 1
  tab.texts(css("[aria-label='{street}'] .best-set")).join("")
}

test "each set is listed once, newest first, and only one that's spot on is a best" {
  tab = start_set("Quiet Lane", 3)
  for typed in ["65", "73", "0"] {
    finish_set(tab, 3, typed)
    tab.click("Change street")
    expect tab.count(css(".best-set")) == 0
    tab.click("Play a set")
  }

  finish_set(tab, 3, "72")
  tab.click("Play passerby 2")
  tab.reload()
  tab.click("Count")
  expect listed(tab) == ["72 ✓", "0 ✕", "73 ✕", "65 ✕"].map(it => "Quiet Lane 3 72 {it}")
  expect best_set(tab, "Quiet Lane") == "Best set: 3"
}

test "a best set outlasts a shorter one, and its own place in the list" {
  set_time_limit(120s)
  tab = start_set("Market Square", 6)
  finish_set(tab, 6, "144")
  for (length, counted) in [(3, 72)] + List.filled_by(9, i => (10, i + 1)) {
    for target in ["Change street", "{length}", "Play a set"] { tab.click(target) }
    finish_set(tab, length, "{counted}")
  }

  tab.click("Change street")
  expect listed(tab)
    == List.filled_by(9, i => "Market Square 10 222 {9 - i} ✕") + ["Market Square 3 72 72 ✓"]
  expect best_set(tab, "Market Square") == "Best set: 6"
}

test "a set with one silent handful can be finished, but isn't kept, and the next one is" {
  silent = each(1, 2, 3)
  tab = start_set("Quiet Lane", 3)
  tab.click("Pack up")
  for number in 1..=3 {
    if number == silent { Speaker.play.answer_next(false) }
    if number == 1 { tab.click("Play a set") } else { wait(6s) }
  }

  finish_set(tab, 1, "72")
  tab.click("Play passerby {silent}")
  expect tab.texts(css(".unkept, h2"))
    == ["A handful couldn't be sounded, so this set won't be kept.", "Spot on!"]
  tab.click("Change street")
  expect listed(tab) == [] and tab.count(css(".best-set")) == 0

  // A guitar that fails is no handful.
  tab.click("Play a set")
  Speaker.set_guitar.answer_next(false)
  tab.click("Guitar")
  finish_set(tab, 3, "72")
  expect tab.count(css(".unkept")) == 0
  tab.click("Change street")
  expect listed(tab) == ["Quiet Lane 3 72 72 ✓"]
}

fn mixups_in(tab: BrowserTab) -> List<Text> {
  tab.click("Mix-ups")
  tab.texts(css(".pairs tr:has(.pair), .matrix tr"))
}

test "a save from before sets opens whole, and sets change nothing that it practices" {
  set_time_limit(120s)
  recent = List.filled(4, `{"fell":["pip"],"listed":["tern"]}`)
    + List.filled(26, `{"fell":["sol"],"listed":["sol"]}`)
  earlier = `{"heard":["pip","tern","sol","button"],"recent":[`
    + recent.join(",")
    + `],"best_scores":[["lane",4]]}`
  tab = open_blank_tab()
  tab.store(:local, "progress", earlier)
  tab.visit("/")
  tab.set_frame_rate(2)
  tables = mixups_in(tab)
  expect tables[0] == "Pip and Tern 4"

  tab.click("Count")
  for _ in 0..3 {
    tab.click("Play a set")
    finish_set(tab, 3, "1")
    tab.click("Change street")
  }

  expect tab.texts(css(".best")) == ["Best: 4 of 5"] and mixups_in(tab) == tables
  expect saved_in(tab).recent == json.decode<Progress>(earlier).recent

  for target in ["Count", "Start busking"] { tab.click(target) }
  var drills = 0
  for _ in 0..5 {
    pair = heard().filter(kind => kind is :pip | :tern)
    if pair.size == 3 and pair.has(:pip) and pair.has(:tern) { drills += 1 }
    answer(tab, heard())
    tab.press("n")
  }

  expect drills == 3
  for target in ["Move on to Market Square", "Mix-ups", "Forget my mix-ups", "Forget", "Count"] {
    tab.click(target)
  }

  expect listed(tab) == List.filled(3, "Quiet Lane 3 72 1 ✕") and mixups_in(tab) == []
}

test "two tabs that play sets at once both keep theirs" {
  first = start_set("Quiet Lane", 6)
  second = open_tab("/")
  for target in ["Count", "Play a set"] { second.click(target) }
  finish_set(first, 6, "144")
  finish_set(second, 0, "72")
  for tab in [first, second] {
    tab.click("Change street")
    expect listed(tab) == ["Quiet Lane 3 72 72 ✓", "Quiet Lane 6 144 144 ✓"]
    expect best_set(tab, "Quiet Lane") == "Best set: 6"
  }
}
