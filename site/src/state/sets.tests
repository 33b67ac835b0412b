// The tests of a set's steps in game.stet. Those of a round's are in game.tests.
import random
import test_tabs { BrowserTab, css, open_tab, wait }
import ../helpers {
  FakeCrowd, FakeSpeaker, SameCrowd, finish_set, heard, land, open_with_history, saved_in,
  start_set, watch,
}
import ../rules/dealing
import ../rules/drops { Drop }
import ../rules/streets { Street }
import ../rules/tones
import ../sound/speaker { Speaker }
import ./crowd { Crowd }

with test_tabs, Speaker = FakeSpeaker {}

fn plays() -> Int { Speaker.play.calls.size }

// The heading changes to this after just so long.
fn expect_after(tab: BrowserTab, time: Duration, heading: Str) {
  wait(time - 1ms)
  expect tab.texts(css("h2")) != [heading]
  wait(1ms)
  expect tab.texts(css("h2")) == [heading]
}

test "a set is offered once its street is open, with 3 chosen at first" {
  tab = open_tab("/")
  tab.click("Count")
  for name in ["Pip", "Tern", "Sol", "Button"] {
    expect tab.is_disabled("Play a set")
    land(tab, name)
  }

  expect tab.texts(css(".segmented button")) == ["3", "6", "10"]
  tab.click("Play a set")
  expect tab.texts(css("h2")) == ["Passerby 1 of 3"] and tab.count(css(".passerby")) == 1
}

test "passersby come every six seconds, and no key adds to their sound or cuts it short"
    with Crowd = FakeCrowd {} {
  tab = start_set("Quiet Lane", 6)
  stops = Speaker.stop.calls.size
  for number in 1..=6 {
    wait(1s)
    for key in ["r", "s", "d", "n", "y"] { tab.press(key) }
    tab.click("Guitar")
    expect plays() == number and heard() == FakeCrowd {}.tosses[(number - 1) % 3]
    expect_after(
      tab,
      5s,
      if number < 6 { "Passerby {number + 1} of 6" } else { "What did you take?" },
    )
  }

  wait(20s)
  expect plays() == 6 and Speaker.stop.calls.size == stops and Speaker.set_guitar.calls.size == 6
}

test "a pause that ends before the next passerby is due changes nothing" {
  tab = start_set("Quiet Lane", 6)
  wait(7s)
  tab.click("Pause")
  wait(1s)
  tab.click("Carry on")
  expect_after(tab, 4s, "Passerby 3 of 6")
  expect plays() == 3
}

test "a pause or a hidden tab lets a passerby finish, and holds the next until Carry on" {
  tab = start_set("Quiet Lane", 6)
  stops = Speaker.stop.calls.size
  is_hidden = each(false, true)
  wait(7s)
  if is_hidden { tab.hide() } else { tab.click("Pause") }
  wait(43s)
  if is_hidden { tab.show() }
  wait(10s)
  expect plays() == 2 and tab.texts(css("h2")) == ["Passerby 2 of 6"]
  tab.click("Carry on")
  expect plays() == 3 and tab.texts(css("h2")) == ["Passerby 3 of 6"]
  expect_after(tab, 24s, "What did you take?")
  expect plays() == 6 and Speaker.stop.calls.size == stops
}

test "a pause during the last passerby doesn't hold the question" {
  tab = start_set("Quiet Lane", 3)
  wait(13s)
  tab.click("Pause")
  expect_after(tab, 5s, "What did you take?")
}

test "leaving ends a set and saves nothing, and the next set keeps its own time" {
  tab = start_set("Quiet Lane", 3)
  saved = tab.stored(:local, "progress")
  wait(each(7s, 19s))
  (played, stops) = (plays(), Speaker.stop.calls.size)
  way = each("Learn", "Mix-ups", "Pack up", "reload")
  if way == "reload" { tab.reload() } else { tab.click(way) }
  expect way == "reload" or Speaker.stop.calls.size > stops
  tab.click("Count")
  wait(each(1s, 20s))
  expect plays() == played and tab.texts(css("h2")) == ["Where will you play?"]
  expect tab.stored(:local, "progress") == saved

  tab.click("Play a set")
  expect_after(tab, 6s, "Passerby 2 of 3")
}

test "a set looks the same whatever falls" {
  tab = start_set("Festival Night", 3)
  each_second = List.filled(20, 1s)
  first_seen = watch(tab, each_second)
  expect first_seen.all(seen => seen.revealed == 0)
  for target in ["Pack up", "Play a set"] { tab.click(target) }
  expect watch(tab, each_second) == first_seen

  fell = Speaker.play.calls.map(call => drops.kinds_of(call.args.drops))
  expect fell[..3] != fell[3..] and fell.all(things => 4 <= things.size <= 6)
}

type Step = short_wait | long_wait | pause_or_carry_on | hide_and_show | visit_learn | answer
type Steps = List<Step> where it.size <= 8

// A set's rules, a second at a time. `left` is what the present passerby has left.
data Model { come: Int = 1, left: Int = 6, is_paused: Bool = false, has_looked: Bool = false }

fn Model.is_over(self) -> Bool { @come == 3 and @left == 0 }

fn Model.pass(edit self, seconds: Int) {
  for second in 0..=seconds {
    if second > 0 and @left > 0 { @left -= 1 }
    if @left == 0 and @come < 3 and not @is_paused { (@come, @left) = (@come + 1, 6) }
  }
}

test "whatever the player does, each handful sounds in its turn, and a set is saved once" (
  steps: Steps,
) with Crowd = FakeCrowd {} {
  set_time_limit(120s)
  tab = start_set("Quiet Lane", 3)
  var model = Model {}, earlier_plays = 0, saved = 0
  for step in steps + [Step.long_wait, :answer] {
    match step {
      :short_wait | :long_wait => {
        seconds = if step == :short_wait { 5 } else { 13 }
        wait(1s * seconds)
        model.pass(seconds)
      }
      :pause_or_carry_on => if not model.is_over() {
        tab.click(if model.is_paused { "Carry on" } else { "Pause" })
        model.is_paused = not model.is_paused
        model.pass(0)
      }
      :hide_and_show => {
        tab.hide()
        tab.show()
        model.is_paused = true
      }
      :visit_learn => {
        for target in ["Learn", "Count"] { tab.click(target) }
        tab.click(if model.has_looked { "Play another set" } else { "Play a set" })
        earlier_plays += model.come
        model = Model {}
      }
      :answer => if model.is_over() and not model.has_looked {
        finish_set(tab, 0, "72")
        model.has_looked = true
        saved += 1
      }
    }

    expect plays() == earlier_plays + model.come and heard() == FakeCrowd {}.tosses[model.come - 1]
    expect tab.is_visible("Look down") == (model.is_over() and not model.has_looked)
    expect (tab.count(css(".dropped")) > 0) == model.has_looked
    expect saved_in(tab).sets.size == saved
  }
}

// `halts` says how far into each handful the browser halts its sound, until that passerby has gone.
data HaltingSpeaker { halts: List<Int?>, played: Int = 0 }

HaltingSpeaker is Speaker {
  fn play(edit self, _drops: List<Drop>) -> Bool {
    @played += 1
    true
  }

  fn stop(self) {}
  fn halted_at_ms(self) -> Int? { @halts[@played - 1] }
  fn set_guitar(self, is_on: Bool) -> Bool { is_on }
}

// Whether the player is told that the set isn't kept, and how many are saved.
fn fate(tab: BrowserTab) -> (Bool, Int) {
  (tab.count(css(".unkept")) == 1, saved_in(tab).sets.size)
}

test "a set is kept if its sound is halted once a handful has rung out"
    with Crowd = FakeCrowd { tosses: [[:pip, :tern], [:sol, :button, :tern], [:pip, :pip]] },
      Speaker = HaltingSpeaker { halts: each<List<Int?>>([none, none, 3200], [3200, none, none]) } {
  tab = start_set("Quiet Lane", 3)
  finish_set(tab, 3, "63")
  expect fate(tab) == (false, 1)
  tab.click("Change street")
  expect tab.texts(css(".best-set")) == ["Best set: 3"]
}

const long_ring: List<Drop> = [Drop { kind: :pip, at_ms: 700 }, Drop { kind: :sol, at_ms: 1375 }]

expect tones.silent_ms(long_ring) == 4500

test "a set isn't kept if its sound is halted late in a long ring, or never comes back"
    with Crowd = SameCrowd { drops: long_ring },
      Speaker = HaltingSpeaker { halts: each<List<Int?>>([4100, none, none], [4800, 0, 0]) } {
  tab = start_set("Quiet Lane", 3)
  finish_set(tab, 3, "153")
  expect fate(tab) == (true, 0)
}

test "a set is kept if its sound is halted just after a long ring"
    with Crowd = SameCrowd { drops: long_ring },
      Speaker = HaltingSpeaker { halts: [4800, none, none] } {
  tab = start_set("Quiet Lane", 3)
  finish_set(tab, 3, "153")
  expect fate(tab) == (false, 1)
}

test "a halt that would cut any handful short is warned of once its passerby has gone"
    with Speaker = HaltingSpeaker { halts: [none, each(0, 1399), none] } {
  tab = start_set("Quiet Lane", 3)
  wait(6s)
  expect fate(tab) == (false, 0)
  wait(6s)
  expect fate(tab) == (true, 0) and tab.texts(css("h2")) == ["Passerby 3 of 3"]
}

test "a halt at 1.4 seconds is warned of only at the look down, and the warning waits with its set"
    with Crowd = SameCrowd {}, Speaker = HaltingSpeaker { halts: [1400, none, none] } {
  tab = start_set("Quiet Lane", 3)
  for _ in 0..3 {
    wait(6s)
    expect fate(tab) == (false, 0)
  }

  finish_set(tab, 0, "168")
  expect fate(tab) == (true, 0) and tab.texts(css("h2")) == ["Spot on!"]
  tab.click("Learn")
  expect fate(tab) == (false, 0)
  tab.click("Count")
  expect fate(tab) == (true, 0)
  expect tab.texts(css(".takings, h2")) == ["In the case 168 pips", "Spot on!"]
  tab.click("Change street")
  expect tab.count(css(".sets, .best-set")) == 0
}

// How long before its passerby's time is up a handful is halted, in fifths of a second.
type Lead = Int where 1 <= it <= 30

fn halts_of(leads: [Lead?]) -> List<Int?> { leads.map(lead => lead.map(it => 6000 - 200 * it)) }

test "halts cost a set just when they cut a ring, and say nothing of what fell until the look down" (
  street: Street,
  seed: u64,
  leads: [Lead?; 3],
) with Crowd = FakeCrowd {}, Speaker = HaltingSpeaker { halts: halts_of(leads) + halts_of(leads) } {
  set_time_limit(120s)
  tab = open_with_history([])
  tab.set_frame_rate(1)
  for target in ["Count", street.label] { tab.click(target) }

  // Two sets are halted at the same moments, with different handfuls.
  var rng = random.new(seed), seen = List<Text>(), saved = 0
  for start in ["Play a set", "Play another set"] {
    handfuls = dealing.deal_set(street, 3, edit rng)
    Crowd.deal_set.answer_next(handfuls)
    tab.click(start)
    var is_whole = true
    for i, halt in halts_of(leads) {
      if halt is some(ms) and ms < tones.silent_ms(handfuls[i].drops) { is_whole = false }
      wait(6s)
      seen.push(tab.screen())
    }

    finish_set(tab, 0, "1")
    if is_whole { saved += 1 }
    expect fate(tab) == (not is_whole, saved)
  }

  expect seen[..3] == seen[3..]
}
