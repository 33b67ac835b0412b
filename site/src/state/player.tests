import test_tabs { BrowserTab, css, open_blank_tab, open_tab, wait }
import ../helpers { FakeSpeaker, saved_in }
import ../sound/speaker { Speaker }

with test_tabs, Speaker = FakeSpeaker {}

fn new_kinds(tab: BrowserTab) -> List<Text> { tab.texts(css(".coin-card:has(.new) b")) }

fn type_keys(tab: BrowserTab, keys: [Str], apart: Duration) {
  for i, key in keys {
    if i > 0 { wait(apart) }
    tab.press(key)
  }
}

test "keys that cut each other's drops short don't open a street" {
  tab = open_tab("/")
  tab.click("Count")
  type_keys(tab, ["p", "t", "s", "b"], 160ms)
  wait(1s)
  for _ in 0..2 {
    expect new_kinds(tab) == ["Pip", "Tern", "Sol"] and tab.is_visible("First hear 3 more, below.")
    expect tab.is_disabled("Start busking") and tab.is_disabled("Play a set")
    tab.reload()
    tab.click("Count")
  }

  type_keys(tab, ["p", "t", "s"], 500ms)
  wait(259ms)
  expect tab.is_disabled("Start busking")
  wait(1ms)
  expect tab.is_enabled("Start busking") and tab.is_enabled("Play a set")
}

test "a drop that's left for another screen counts for nothing, and takes nothing away" {
  tab = open_tab("/")
  for (ms, is_new) in [(100, true), (300, false), (100, false)] {
    for target in ["Learn", "Hear the Pip"] { tab.click(target) }
    wait(1ms * ms)
    tab.click("Count")
    wait(1s)
    expect new_kinds(tab).has("Pip") == is_new
  }
}

test "with no sound, the landing in the picture counts"
    with Speaker = FakeSpeaker { works: false } {
  tab = open_tab("/")
  tab.click("Count")
  for name in ["Pip", "Tern", "Sol", "Button"] {
    expect tab.is_disabled("Start busking")
    tab.click("Hear the {name}")
    wait(1s)
  }

  expect tab.is_enabled("Start busking")
}

// Each way to start a drop alone or to stop one, and two that do neither.
type Act =
  | press_key(Kind)
  | press_card(Kind)
  | toss
  | compare
  | change_screen
  | change_street
  | reload
  | guitar
  | hide_and_show

// A drop lands 260 ms after it's started.
table Gap     | ms: Int {
  none_at_all | 0
  short       | 130
  almost      | 259
  just_enough | 260
}

type Steps = List<(Act, Gap)> where it.size <= 6

// `falling` is the drop that's in the air, with how long it has been there.
data Model { heard: List<Kind>, in_case: Kind? = none, falling: (Kind, Int)? = none }

fn Model.drop(edit self, kind: Kind?) {
  @in_case = kind
  @falling = kind.map(it => (it, 0))
}

fn Model.pass(edit self, ms: Int) {
  (kind, so_far) = @falling else return
  @falling = (kind, so_far + ms)
  if so_far + ms >= 260 and not @heard.has(kind) { @heard.push(kind) }
}

// Another screen clears the case.
fn go_to(tab: BrowserTab, screen: Str, edit model: Model) {
  if tab.texts(css("[aria-selected=true]")) != [screen] { model.drop(none) }
  tab.click(screen)
}

test "whatever the player does, a kind is heard just when a drop of it alone has landed" (
  steps: Steps,
) {
  set_time_limit(120s)
  tab = open_blank_tab()
  tab.store(:local, "progress", `{"heard":["moon"],"recent":[{"fell":["pip"],"listed":["sol"]}]}`)
  tab.visit("/")
  tab.set_frame_rate(4)
  var model = Model { heard: [:moon] }
  for (act, gap) in steps + [(Act.guitar, Gap.just_enough)] {
    match act {
      :press_key(kind) => {
        tab.press(kind.name.first_bytes(1))
        model.drop(kind)
      }
      :press_card(kind) => {
        go_to(tab, "Learn", edit model)
        tab.click("Hear the {kind.label}")
        model.drop(kind)
      }
      :toss => {
        go_to(tab, "Learn", edit model)
        tab.click("Hard")
        model.drop(model.in_case)
      }
      :compare => {
        go_to(tab, "Mix-ups", edit model)
        tab.click("Compare Pip and Sol")
        model.drop(none)
      }
      :change_screen => go_to(tab, "Count", edit model)
      :change_street => {
        go_to(tab, "Count", edit model)
        tab.click("Market Square")
        model.drop(none)
      }
      :reload => {
        tab.reload()
        model.drop(none)
      }
      :guitar => tab.click("Guitar")
      :hide_and_show => tab.hide()
    }

    wait(1ms * gap.ms)
    model.pass(gap.ms)
    expect saved_in(tab).heard == model.heard
    if act == :hide_and_show { tab.show() }
  }
}
