import test_tabs { BrowserTab, css, open_blank_tab, wait }
import ../helpers { FakeSpeaker, answer, heard, land, last_played, saved_in, start_round }
import ../rules/drops { Drop }
import ../rules/round { Attempt }
import ../sound/speaker { Speaker }

with test_tabs, Speaker = FakeSpeaker {}

// Each step is a key or a control that's there at any point of a round.
type Step =
  | add_sol
  | take_back
  | look_down
  | next
  | replay
  | switch_pace
  | visit_learn
  | pause
  | start_over
  | reload

type Steps = List<Step> where it.size <= 12

test "whatever the player does, a handful shows and is saved once they've looked, and not before" (
  steps: Steps,
) {
  set_time_limit(120s)
  tab = start_round("Quiet Lane")
  tab.set_frame_rate(4)
  tab.press("t")

  var fell = heard(), listed: List<Kind> = [:tern], has_looked = false, number = 1
  var saved = List<Attempt>(), tossed = last_played(), is_slow = false
  for step in steps {
    var is_new = false
    match step {
      :add_sol => {
        tab.press("s")
        if not has_looked and listed.size < 8 { listed.push(:sol) }
      }
      :take_back => {
        tab.press("backspace")
        if not has_looked { _ = listed.pop() }
      }
      :look_down => {
        tab.press("d")
        if not has_looked and not listed.is_empty() {
          saved.push(Attempt { fell, listed })
          has_looked = true
        }
      }
      :next => {
        tab.press("n")
        if has_looked and number == 5 { tab.click("Play another round") }
        if has_looked { (number, is_new) = (number % 5 + 1, true) }
      }
      :replay => {
        tab.press("r")
        slowed = tossed.map(drop => Drop { ..drop, at_ms: 3 * drop.at_ms - 1400 })
        expect last_played() == if is_slow { slowed } else { tossed }
      }
      :switch_pace => {
        tab.click("Slow replays")
        is_slow = not is_slow
      }
      :visit_learn => for target in ["Learn", "Hear the Moon", "Count"] { tab.click(target) }
      :pause => wait(1s)
      :start_over | :reload => {
        if step == :reload { tab.reload() } else { tab.click("Pack up") }
        for target in ["Count", "Start busking"] { tab.click(target) }
        (number, is_new) = (1, true)
        if step == :reload { is_slow = false }
      }
    }

    if is_new {
      (fell, listed, has_looked) = (heard(), [Kind.tern], false)
      tossed = last_played()
      tab.press("t")
    }

    expect saved_in(tab).recent == saved
    expect tab.texts(css(".where")) == ["Quiet Lane, {number} of 5"]
    expect (tab.count(css(".dropped, .trace, .takings")) > 0) == has_looked
  }
}

test "a round's score is saved with its last handful, and for its own street" {
  tab = start_round("Market Square")
  for number in 1..=4 {
    answer(tab, if number == 2 { heard() + [:pip] } else { heard() })
    tab.click("Next handful")
  }

  expect saved_in(tab).best_scores.size == 0
  answer(tab, heard())
  expect saved_in(tab).best_scores.size == 1 and saved_in(tab).best_scores.get(:market) == 4
}

test "hearing, playing and forgetting each keep the rest of what an earlier visit saved" {
  tab = open_blank_tab()
  earlier = `{"heard":["pip","moon","tern","sol"],"recent":[{"fell":["moon"],"listed":["sol"]}],`
    + `"best_scores":[["festival",3]]}`
  tab.store(:local, "progress", earlier)
  tab.visit("/")
  land(tab, "Button")
  for target in ["Count", "Start busking"] { tab.click(target) }
  var handfuls: List<Attempt> = [Attempt { fell: [:moon], listed: [:sol] }]
  for _ in 1..=5 {
    handfuls.push(Attempt { fell: heard(), listed: heard() })
    answer(tab, heard())
    tab.press("n")
  }

  expect saved_in(tab).recent == handfuls
  for target in ["Mix-ups", "Forget my mix-ups", "Forget"] { tab.click(target) }
  saved = saved_in(tab)
  expect saved.recent == [] and saved.heard == [:pip, :moon, :tern, :sol, :button]
  expect Street.all.map(street => saved.best_scores.get(street)) == [5, none, none, 3]
}
