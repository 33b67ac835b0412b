import test_tabs { BrowserTab, css, wait }
import ../helpers { FakeCrowd, FakeSpeaker, case_total, finish_set, last_played, start_set }
import ../rules/kinds { Kind }
import ../sound/speaker { Speaker }
import ../state/crowd { Crowd }

with test_tabs, Speaker = FakeSpeaker {}, Crowd = FakeCrowd {}

test "the verdict says how far over or short the answer is" {
  (typed, said) =
    each(("72", "Spot on!"), ("65", "7 pips short"), ("73", "1 pip over"), ("0", "72 pips short"))
  tab = start_set("Quiet Lane", 3)
  finish_set(tab, 3, typed)
  expect tab.texts(css("h2, .totals")) == [said, "You took 72 pips, and counted {typed}."]
}

test "another set is as long as the last, unless its street has closed" {
  tab = start_set("Market Square", 6)
  finish_set(tab, 6, "144")
  tab.click("Play another set")
  expect tab.texts(css(".where, h2")) == ["Market Square, a set of 6", "Passerby 1 of 6"]
  expect tab.count(css(".dropped, .takings")) == 0

  finish_set(tab, 6, "144")
  tab.store(:local, "progress", none)
  tab.click("Play another set")
  expect tab.is_visible("First hear 6 more, below.")
}

fn rows(tab: BrowserTab) -> List<Text> { tab.texts(css(".gifts tr:has(.heap)")) }

test "everything lies in the case, with a row for each passerby, even after another screen" {
  tab = start_set("Quiet Lane", 3)
  finish_set(tab, 3, "65")
  expect case_total(tab) == "In the case 72 pips" and tab.count(css(".dropped")) == 8
  expect tab.count(css(".amount")) == 0
  expect Speaker.play.calls.size == 3

  for target in ["Learn", "Hear the Sol", "Count"] { tab.click(target) }
  expect case_total(tab) == "In the case 72 pips" and tab.count(css(".dropped")) == 8
  expect rows(tab) == ["1 6 6", "2 55 61", "3 11 72"]
  for i, names in ["Pip, Tern", "Sol, Button, Tern", "Tern, Tern, Pip"] {
    expect tab.name_of(css(".gifts tr:nth-child({i + 1} of :has(.heap)) .heap")) == names
  }
}

test "a row plays its handful just as it was, and then everything is back in the case" {
  tab = start_set("Quiet Lane", 3)
  finish_set(tab, 3, "72")
  saved = tab.stored(:local, "progress")
  tab.click("Play passerby 2")
  expect last_played() == Speaker.play.calls[1].args.drops
  wait(3s)
  expect case_total(tab) == "Passerby 2 gave 55 pips" and tab.count(css(".dropped")) == 3
  expect tab.texts(css(".playing")) == ["2"]
  wait(3s)
  expect case_total(tab) == "In the case 72 pips" and tab.count(css(".dropped")) == 8
  expect Speaker.play.calls.size == 4
  expect tab.stored(:local, "progress") == saved
}

test "sixty Sols come to 3000 pips, lie apart inside the case, and fit a phone"
    with Crowd = FakeCrowd { tosses: [List.filled(6, Kind.sol)] } {
  set_time_limit(120s)
  tab = start_set("Festival Night", 10)
  tab.resize(each(360, 390), 800)
  tab.set_reduced_motion(true)
  for _ in 0..2 {
    wait(30s)
    expect not tab.overflows_horizontally(css("html"))
  }

  finish_set(tab, 0, "3000")
  expect tab.texts(css("h2")) == ["Spot on!"]
  expect case_total(tab) == "In the case 3000 pips" and tab.count(css(".dropped")) == 60
  expect rows(tab) == List.filled_by(10, i => "{i + 1} 300 {300 * (i + 1)}")
  expect not tab.overflows_horizontally(css("html, .gifts, td"))

  // In the picture's own units, the velvet covers x from 80 to 500 and y from 172 to 332.
  ground = tab.bounding_box(css("[fill='url(#cobbles)']"))
  unit = ground.width / 640.0
  coins = tab.bounding_boxes(css(".dropped"))
  for i, box in coins {
    expect 80.0 * unit <= box.x - ground.x <= 500.0 * unit - box.width
    expect 172.0 * unit <= box.y - ground.y <= 332.0 * unit - box.height
    expect not coins[..i].any(other => other.overlaps(box))
  }

  tab.click("Change street")
  expect tab.count(css(".sets")) == 1
  expect not tab.overflows_horizontally(css("html, .sets, td, .street"))
}
