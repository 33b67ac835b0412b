import test_tabs { css }
import ../helpers { FakeCrowd, FakeSpeaker, finish_set, start_set }
import ../sound/speaker { Speaker }
import ../state/crowd { Crowd }

with test_tabs, Speaker = FakeSpeaker {}, Crowd = FakeCrowd {}

test "the verdict says how far over or short the answer is" {
  (typed, said) =
    each(("72", "Spot on!"), ("65", "7 pips short"), ("73", "1 pip over"), ("0", "72 pips short"))
  tab = start_set("Quiet Lane", 3)
  finish_set(tab, 3, typed)
  expect tab.texts(css("h2, .totals")) == [said, "You took 72 pips, and counted {typed}."]
}

test "another set is as long as the last, unless its street has closed" {
  tab = start_set("Market Square", 6)
  finish_set(tab, 6, "144")
  tab.click("Play another set")
  expect tab.texts(css(".where, h2")) == ["Market Square, a set of 6", "Passerby 1 of 6"]
  expect tab.count(css(".dropped, .takings")) == 0

  finish_set(tab, 6, "144")
  tab.store(:local, "progress", none)
  tab.click("Play another set")
  expect tab.is_visible("First hear 6 more, below.")
}
