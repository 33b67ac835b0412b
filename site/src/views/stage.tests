import test_tabs { BoundingBox, BrowserTab, css, open_tab, role, wait }
import ../helpers {
  FakeSpeaker, SameCrowd, Snapshot, answer, finish_set, heard, open_with_history, play_to,
  start_round, watch,
}
import ../rules/kinds { Kind }
import ../rules/round { Attempt }
import ../sound/speaker { Speaker }
import ../state/crowd { Crowd }

with test_tabs, Speaker = FakeSpeaker {}

test "the page opens in silence, with one of each coin in the case" {
  tab = open_tab("/")
  expect tab.count(css(".dropped")) == 6 and tab.texts(css(".takings b")) == ["88 pips"]
  expect Speaker.play.calls.size == 0
}

test "a coin counts when it lands, and none of its bounces counts again" {
  tab = open_tab("/")
  tab.click(each("Gently", "Firmly", "Hard"))
  tab.click("Hear the Moon")
  wait(200ms)
  expect tab.texts(css(".takings b")) == ["0 pips"]
  for _ in 0..30 {
    wait(100ms)
    expect tab.texts(css(".takings b")) == ["10 pips"]
    expect tab.count(css(".dropped")) == 1
  }

  expect tab.attribute(css(".dropped"), "data-kind") == "moon"
}

test "a coin's worth floats beside it just after it lands" {
  tab = open_tab("/")
  tab.click("Hear the Sol")
  wait(600ms)
  expect tab.texts(css(".amount")) == ["+50"]
  wait(700ms)
  expect tab.count(css(".amount")) == 0
}

test "the busker watches a passerby go by, and sees the case only on looking down" {
  tab = start_round("Market Square")
  expect tab.is_visible(role(:img, "Market Square")) and tab.count(css(".passerby")) == 1
  wait(6s)
  expect tab.count(css(".passerby")) == 0
  answer(tab, [:pip])
  expect tab.is_visible(role(:img, "The open guitar case")) and tab.count(css(".up")) == 0
}

fn coat_and_hat(tab: BrowserTab) -> (Text?, Text?) {
  (tab.attribute(css(".passerby"), "class"), tab.attribute(css(".passerby .hat"), "d"))
}

test "each passerby has a coat and a hat of their own, and a set has the same people as a round" {
  tab = start_round("Market Square")
  var people = List<(Text?, Text?)>()
  for _ in 0..3 {
    (coat, hat) = coat_and_hat(tab)
    expect people.all(other => other.0 != coat and other.1 != hat)
    people.push((coat, hat))
    answer(tab, [:pip])
    tab.click("Next handful")
  }

  for target in ["Pack up", "Play a set"] { tab.click(target) }
  for person in people {
    expect coat_and_hat(tab) == person
    wait(6s)
  }
}

fn watch_replay(tab: BrowserTab) -> List<Snapshot> {
  tab.click("Hear it again")
  watch(tab, List.filled(24, 500ms))
}

test "watching the street doesn't tell whether a Sol fell, at either pace" {
  tab = start_round("Quiet Lane")
  tab.set_frame_rate(4)
  if each(false, true) { tab.click("Slow replays") }
  (had_sol, first_seen) = (heard().has(:sol), watch_replay(tab))
  expect first_seen[0].passerby != first_seen[1].passerby and first_seen[0].lit == 1
  expect first_seen[23].passerby is none and first_seen[23].lit == 0

  while heard().has(:sol) == had_sol {
    tab.click("Pack up")
    tab.click("Start busking")
  }

  expect watch_replay(tab) == first_seen
}

const phones: List<(Int, Int)> = [(844, 390), (667, 375), (932, 430), (375, 553), (320, 568)]

// A page scrolls by whole pixels.
fn is_on_screen(box: BoundingBox, width: Int, height: Int) -> Bool {
  0.0 <= box.x <= F64(width) - box.width and -0.5 <= box.y <= F64(height) - box.height + 0.5
}

fn expect_case_in_view(tab: BrowserTab, width: Int, height: Int) {
  for box in tab.bounding_boxes(css(".stage, .takings")) { expect is_on_screen(box, width, height) }
  expect tab.count(css(".takings")) == 1 and not tab.overflows_horizontally(css("html"))
}

// Scrolls just far enough to show all of a control, and presses it there.
fn reach(tab: BrowserTab, control: Str, height: Int) {
  box = tab.bounding_box(control)
  tab.scroll_by(css(".page"), 0.0, max(0.0, box.y + box.height - F64(height)).ceil())
  tab.click(control)
}

test "on a short phone, the case and its total are in view for a drop, a look down and a replay"
    with Crowd = SameCrowd {} {
  set_time_limit(120s)
  (width, height) = each(phones)
  tab = open_with_history([])
  tab.resize(width, height)
  tab.set_frame_rate(2)
  reach(tab, "Hear the Washer", height)
  wait(2s)
  expect_case_in_view(tab, width, height)
  expect is_on_screen(tab.bounding_box(css(".dropped")), width, height)

  for target in ["Count", "Start busking", "Add Pip"] { tab.click(target) }
  for target in ["Look down", "Your version"] {
    reach(tab, target, height)
    expect_case_in_view(tab, width, height)
  }

  for target in ["Pack up", "10", "Play a set"] { tab.click(target) }
  finish_set(tab, 10, "560")
  reach(tab, "Play passerby 10", height)
  expect_case_in_view(tab, width, height)
}

// Each of the panels that can have coins in the case, at its longest.
type Panel = learn | streets | review | summary | finished_set | mixups

fn open_panel(panel: Panel) -> BrowserTab {
  tab = open_with_history(Kind.all[1..].map(kind => Attempt { fell: [:pip], listed: [kind] }))
  tab.set_frame_rate(1)
  for target in ["Count", "Festival Night", "10"] { tab.click(target) }
  match panel {
    :learn | :mixups => tab.click(if panel == :learn { "Learn" } else { "Mix-ups" })
    :streets => {}
    :review => play_to(tab, :review, listed: [:moon, :clover, :anchor, :button, :washer])
    :summary => play_to(tab, :summary)
    :finished_set => play_to(tab, :finished_set, passersby: 10, typed: "560")
  }

  // This drops a Washer wherever the case is empty.
  tab.press("w")
  tab
}

test "on any phone held either way, the case is in view from the page's top to its bottom"
    with Crowd = SameCrowd {} {
  set_time_limit(120s)
  tab = open_panel(each(Panel.all))
  for short in [320, 390, 540] {
    for long in [480, 568, 740, 932].filter(side => side > short) {
      for (width, height) in [(short, long), (long, short)] {
        tab.resize(width, height)
        for distance in [-9000.0, 9000.0] {
          tab.scroll_by(css(".page"), 0.0, distance)
          expect_case_in_view(tab, width, height)
        }
      }
    }
  }
}

test "on a phone, no control that's reached by Tab is under the case" with Crowd = SameCrowd {} {
  set_time_limit(120s)
  tab = open_panel(each(Panel.all))
  control = css(":is(button, input):focus")
  for (width, height) in phones + [(480, 320)] {
    tab.resize(width, height)
    tab.focus("Guitar")
    stops = tab.count(css(".panel :is(button, input)")) + 1
    for key in List.filled(stops, "tab") + List.filled(stops, "shift+tab") {
      tab.press(key)
      if tab.count(control) == 0 { continue }
      box = tab.bounding_box(control)
      expect is_on_screen(box, width, height) and not box.overlaps(tab.bounding_box(css(".stage")))
    }
  }
}

test "the voiceprint is under the case on a desktop, and under the cards on a tall phone" {
  tab = open_tab("/")
  (stage, prints) = (tab.bounding_box(css(".stage")), tab.bounding_box(css(".prints")))
  expect (stage.width.round(), stage.height.round()) == (623.0, 390.0)
  expect prints.x == stage.x and tab.bounding_box(css(".panel")).y == stage.y

  tab.resize(390, 844)
  boxes = tab.bounding_boxes(css(".stage, .panel, .prints"))
  expect boxes.all(box => box.width.round() == 364.0) and boxes[0].height.round() == 172.0
  expect boxes[0].y < boxes[1].y < boxes[2].y
}

// The first thing that matches, in a window of this size.
fn box_at(tab: BrowserTab, width: Int, height: Int, selector: Str) -> BoundingBox {
  tab.resize(width, height)
  tab.bounding_boxes(css(selector))[0]
}

test "each layout of a review begins at just its limit" with Crowd = SameCrowd {} {
  tab = start_round("Quiet Lane")
  answer(tab, [:pip])
  for (width, is_above) in [(480, true), (481, false)] {
    (title, print) =
      (box_at(tab, width, 800, ".lane figcaption"), box_at(tab, width, 800, ".lane svg"))
    expect (title.y + title.height <= print.y) == is_above and title.overlaps(print) != is_above
  }

  for (width, size) in [(544, (518.0, 244.0)), (545, (519.0, 325.0))] {
    stage = box_at(tab, width, 800, ".stage")
    expect (stage.width.round(), stage.height.round()) == size
  }

  for (height, column) in [(544, ".panel"), (545, ".stage")] {
    (prints, above) = (box_at(tab, 1000, height, ".prints"), box_at(tab, 1000, height, column))
    expect prints.x == above.x and prints.y >= above.y + above.height
  }
}

test "a review's prints take the phone's frame just when their titles go above them" {
  tab = start_round("Quiet Lane")
  answer(tab, [:pip])
  for (width, height) in [(480, 800), (481, 800), (1000, 544), (1000, 545)] {
    is_above = not box_at(tab, width, height, ".lane figcaption")
      .overlaps(box_at(tab, width, height, ".lane svg"))
    expect tab.count(css(".lane svg[viewBox='0 0 320 180']")) == if is_above { 2 } else { 0 }
  }
}
