import test_tabs { BrowserTab, css, wait }
import ../helpers { FakeSpeaker, SameCrowd, finish_set, last_played, start_set }
import ../rules/drops { Drop }
import ../sound/speaker { Speaker }
import ../state/crowd { Crowd }

with test_tabs, Speaker = FakeSpeaker {}, Crowd = SameCrowd {}

const switch = "Slow replays"

fn landings() -> List<Int> { last_played().map(drop => drop.at_ms) }

fn takings(tab: BrowserTab) -> Text { tab.texts(css(".takings")).join("") }

fn lit(tab: BrowserTab) -> List<Text> { tab.texts(css(".playing")) }

// Switches it, which must neither start a sound nor stop one.
fn flip(tab: BrowserTab) {
  calls = (Speaker.play.calls.size, Speaker.stop.calls.size)
  tab.click(switch)
  expect (Speaker.play.calls.size, Speaker.stop.calls.size) == calls
}

const sol_button_tern: List<Drop> = [
  Drop { kind: :sol, at_ms: 700 },
  Drop { kind: :button, at_ms: 1100 },
  Drop { kind: :tern, at_ms: 1600 },
]

test "a set's row is replayed slowly to its end, even if the switch goes off meanwhile"
    with Crowd = SameCrowd { drops: sol_button_tern } {
  tab = start_set("Quiet Lane", 3)
  finish_set(tab, 3, "165")
  tab.set_frame_rate(20)
  saved = tab.stored(:local, "progress")
  flip(tab)
  tab.click("Play passerby 2")
  expect landings() == [700, 1900, 3400]
  wait(2s)
  flip(tab)
  wait(1200ms)
  expect takings(tab) == "Passerby 2 gave 50 pips"
  wait(1600ms)
  expect takings(tab) == "Passerby 2 gave 55 pips" and lit(tab) == ["2"]
  wait(1s)
  expect takings(tab) == "In the case 165 pips" and tab.count(css(".dropped")) == 9
  expect lit(tab) == [] and Speaker.play.calls.size == 4

  tab.click("Play passerby 2")
  expect last_played() == sol_button_tern
  tab.click("Change street")
  expect tab.count(css(".sets tbody tr")) == 1 and tab.stored(:local, "progress") == saved
}

test "a set's passersby keep their pace, and the switch is offered only once it's over" {
  tab = start_set("Station Steps", 3)
  finish_set(tab, 3, "1")
  flip(tab)
  tab.click("Play another set")
  for _ in 0..4 {
    expect landings() == [700, 900, 1100] and not tab.is_visible(switch)
    wait(6s)
  }

  finish_set(tab, 0, "1")
  expect tab.is_checked(switch)
}

test "the switch is reached by Tab, and worked by Space or Enter" {
  tab = start_set("Station Steps", 3)
  finish_set(tab, 3, "1")
  tab.press("tab")
  expect tab.is_focused(switch) and not tab.is_checked(switch)
  key = each("space", "enter")
  for is_on in [true, false, true] {
    tab.press(key)
    expect tab.is_checked(switch) == is_on
  }

  // The table takes the focus before its first row does.
  for next in ["tab", "tab", "enter"] { tab.press(next) }
  expect landings() == [700, 1300, 1900]
}
