import test_tabs { BrowserTab, css, wait }
import ../helpers {
  FakeSpeaker, SameCrowd, answer, case_total, finish_set, heard, last_played, pip_tern_sol,
  start_round, start_set,
}
import ../rules/drops { Drop }
import ../rules/kinds { Kind }
import ../rules/timing { latest_sol }
import ../rules/tones
import ../sound/speaker { Speaker }
import ../state/crowd { Crowd }

with test_tabs, Speaker = FakeSpeaker {}, Crowd = SameCrowd {}

const switch = "Slow replays"

fn landings() -> List<Int> { last_played().map(drop => drop.at_ms) }

fn lit(tab: BrowserTab) -> List<Text> { tab.texts(css(".playing")) }

// Switches it, which must neither start a sound nor stop one.
fn flip(tab: BrowserTab) {
  calls = (Speaker.play.calls.size, Speaker.stop.calls.size)
  tab.click(switch)
  expect (Speaker.play.calls.size, Speaker.stop.calls.size) == calls
}

const sol_button_tern: List<Drop> = [
  Drop { kind: :sol, at_ms: 700 },
  Drop { kind: :button, at_ms: 1100 },
  Drop { kind: :tern, at_ms: 1600 },
]

test "a set's row is replayed slowly to its end, even if the switch goes off meanwhile"
    with Crowd = SameCrowd { drops: sol_button_tern } {
  tab = start_set("Quiet Lane", 3)
  finish_set(tab, 3, "165")
  tab.set_frame_rate(20)
  saved = tab.stored(:local, "progress")
  flip(tab)
  tab.click("Play passerby 2")
  expect landings() == [700, 1900, 3400]
  wait(2s)
  flip(tab)
  wait(1200ms)
  expect case_total(tab) == "Passerby 2 gave 50 pips"
  wait(1600ms)
  expect case_total(tab) == "Passerby 2 gave 55 pips" and lit(tab) == ["2"]
  wait(1s)
  expect case_total(tab) == "In the case 165 pips" and tab.count(css(".dropped")) == 9
  expect lit(tab) == [] and Speaker.play.calls.size == 4

  tab.click("Play passerby 2")
  expect last_played() == sol_button_tern
  tab.click("Change street")
  expect tab.count(css(".sets tbody tr")) == 1 and tab.stored(:local, "progress") == saved
}

test "a set's passersby keep their pace, and the switch is offered only once it's over" {
  tab = start_set("Station Steps", 3)
  finish_set(tab, 3, "1")
  flip(tab)
  tab.click("Play another set")
  for _ in 0..4 {
    expect landings() == [700, 900, 1100] and not tab.is_visible(switch)
    wait(6s)
  }

  finish_set(tab, 0, "1")
  expect tab.is_checked(switch)
}

test "the switch is reached by Tab, and worked by Space or Enter" {
  tab = start_set("Station Steps", 3)
  finish_set(tab, 3, "1")
  tab.press("tab")
  expect tab.is_focused(switch) and not tab.is_checked(switch)
  key = each("space", "enter")
  for is_on in [true, false, true] {
    tab.press(key)
    expect tab.is_checked(switch) == is_on
  }

  // The table takes the focus before its first row does.
  for next in ["tab", "tab", "enter"] { tab.press(next) }
  expect landings() == [700, 1300, 1900]
}

// The review of a Pip, a Tern and a Sol at 700, 900 and 1100 ms, with the switch on.
fn slow_review(listed: [Kind]) -> BrowserTab {
  tab = start_round("Station Steps")
  tab.set_frame_rate(20)
  answer(tab, listed)
  flip(tab)
  tab
}

test "what fell lands three times as far apart, and the case and the button keep up" {
  tab = slow_review([:pip, :tern, :sol])
  tab.click("What fell")
  expect last_played()
    == List.filled_by(3, i => Drop { ..pip_tern_sol[i], at_ms: [700, 1300, 1900][i] })
  for (time, total) in [(1s, "1 pip"), (600ms, "6 pips"), (600ms, "56 pips"), (2400ms, "56 pips")] {
    wait(time)
    expect case_total(tab) == "In the case {total}" and lit(tab) == ["What fell"]
  }

  wait(1400ms)
  expect lit(tab) == []
  tab.press_in(switch, "r")
  expect landings() == [700, 1300, 1900] and lit(tab) == ["What fell"]
  flip(tab)
  tab.press("r")
  expect last_played() == pip_tern_sol
}

test "a slow version that lacks the first thing is still timed from it" {
  tab = slow_review([:tern, :sol])
  tab.click("Your version")
  expect landings() == [1300, 1900] and heard() == [:tern, :sol]
  wait(6s)
  expect case_total(tab) == "In the case 56 pips" and tab.count(css(".dropped")) == 3
}

test "what was imagined is slowed too, and the verdict and the save stay as they were" {
  tab = slow_review([:pip, :tern, :sol, :sol])
  saved = tab.stored(:local, "progress")
  tab.press("y")
  expect landings() == [700, 1300, 1900, 3040]
  for total in [56, 106] {
    wait(2900ms)
    expect case_total(tab) == "Your version {total} pips" and lit(tab) == ["Your version"]
  }

  wait(1s)
  expect tab.texts(css("h2")) == ["50 pips over"] and tab.stored(:local, "progress") == saved
}

test "a first toss and a look down keep their pace, and the switch stays on until a reload" {
  tab = slow_review([:pip])
  tab.click("Next handful")
  expect last_played() == pip_tern_sol and tab.is_checked(switch)
  answer(tab, [:pip, :tern, :sol])
  expect last_played() == pip_tern_sol and tab.is_visible("Spot on!")

  tab.click("Next handful")
  answer(tab, [:tern, :sol])
  wait(5s)
  expect landings() == [900, 1100] and lit(tab) == ["Your version"]

  for target in ["Pack up", "Learn", "Count", "Start busking"] { tab.click(target) }
  expect last_played() == pip_tern_sol and tab.is_checked(switch)
  tab.reload()
  for target in ["Count", "Start busking", "Hear it again"] { tab.click(target) }
  expect last_played() == pip_tern_sol and not tab.is_checked(switch)
}

test "Compare and Hear it alone sound the same with the switch on or off" {
  tab = slow_review([:pip, :moon, :sol, :sol])
  button = each("Compare Tern and Moon", "Hear the Sol alone")
  tab.click(button)
  when_on = last_played()
  flip(tab)
  tab.click(button)
  expect last_played() == when_on
}

test "a list is marked and saved the same way after a slow replay as after an ordinary one" {
  var outcomes = List<(Text?, List<Text>)>()
  for is_slow in [false, true] {
    tab = start_round("Station Steps")
    if is_slow { flip(tab) }
    tab.click("Hear it again")
    expect landings()[2] == if is_slow { 1900 } else { 1100 }
    answer(tab, [:pip, :moon])
    outcomes.push((tab.stored(:local, "progress"), tab.texts(css("h2, .marks, .mistakes"))))
    tab.close()
  }

  expect outcomes[0] == outcomes[1]
}

fn number_in(text: Str?) -> F64 { text?.to_float() else panic("it isn't a number") }

// How far across a lane this kind lands. The path of its ticks begins "M x".
fn printed_at(tab: BrowserTab, lane: Int, kind: Kind) -> F64 {
  path = tab.attribute(css(".lane:nth-child({lane}) [data-kind={kind.name}] .ticks"), "d") else ""
  number_in(path.split(' ').list().get(1))
}

test "the playhead meets each slow landing in its print, even if the switch goes off meanwhile" {
  tab = slow_review([:tern, :sol])
  usual_place = printed_at(tab, 1, :sol)
  (lane, button) = each((1, "What fell"), (2, "Your version"))
  tab.click(button)
  wait(700ms)
  for kind in [Kind.tern, :sol] {
    wait(600ms)
    playhead = number_in(tab.attribute(css(".lane:nth-child({lane}) .playhead"), "x1"))

    // It may be a frame behind, which is six of the print's 640 units.
    expect 0.0 <= printed_at(tab, lane, kind) - playhead <= 6.0
    expect printed_at(tab, 1, kind) == printed_at(tab, 2, kind)
    flip(tab)
  }

  wait(4s)
  expect printed_at(tab, 1, :sol) == usual_place and tab.count(css(".playhead")) == 0
}

test "on a phone, the passerby is in sight and the button lit until the longest replay rings out"
    with Crowd = SameCrowd { drops: [pip_tern_sol[0], latest_sol] } {
  set_time_limit(120s)
  tab = start_round("Station Steps")
  tab.resize(390, 800)
  tab.set_frame_rate(10)
  for target in [switch, "Hear it again"] { tab.tap(target) }
  calls = (Speaker.play.calls.size, Speaker.stop.calls.size)
  expect landings() == [700, 5740]

  wait(Duration.from_ms(tones.silent_ms(last_played())))
  (stage, coat) = (tab.bounding_box(css(".stage")), tab.bounding_box(css(".passerby .coat")))
  expect coat.x + coat.width / 2.0 > stage.x and lit(tab) == ["Hear it again"]
  expect tab.count(css(".dropped, .trace, .takings")) == 0

  wait(2s)
  expect tab.count(css(".passerby, .playing")) == 0
  expect (Speaker.play.calls.size, Speaker.stop.calls.size) == calls
}
