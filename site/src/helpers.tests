import json
import random
import test_tabs { BrowserTab, css, open_blank_tab, wait }
import ./rules/busking_set { Length }
import ./rules/dealing { Handful }
import ./rules/drops { Drop }
import ./rules/kinds { Kind }
import ./rules/marking { Mark }
import ./rules/progress { Progress }
import ./rules/round { Attempt }
import ./rules/streets { Street }
import ./sound/speaker { Speaker }
import ./state/crowd { Crowd }

// A speaker that makes no sound, so that a test can ask what it was given.
pub data FakeSpeaker { works: Bool = true }

pub FakeSpeaker is Speaker {
  fn play(self, _drops: List<Drop>) -> Bool { @works }
  fn stop(self) {}
  fn halted_at_ms(self) -> Int? { none }
  fn set_guitar(self, is_on: Bool) -> Bool { is_on and @works }
}

// A set's passersby toss these things in turn, over and over. The usual three come to 72 pips.
pub data FakeCrowd {
  tosses: List<List<Kind>> = [[:pip, :tern], [:sol, :button, :tern], [:tern, :tern, :pip]],
}

pub FakeCrowd is Crowd {
  fn deal_round(self, street: Street, marks: List<Mark>) -> List<Handful> {
    var rng = random.new(7)
    dealing.deal_round(street, marks, edit rng)
  }

  fn deal_set(self, _street: Street, length: Length) -> List<Handful> {
    List.filled_by(length, place => {
      things = @tosses[place % @tosses.size]
      Handful {
        drops: List.filled_by(things.size, i => Drop {
          kind: things[i],
          at_ms: 700 + (200 + place) * i,
          force: 60 + place + 5 * i,
        }),
      }
    })
  }
}

pub const pip_tern_sol: List<Drop> = [
  Drop { kind: :pip, at_ms: 700, force: 55, across: 66, depth: -20 },
  Drop { kind: :tern, at_ms: 900, force: 100, across: -67, depth: -90 },
  Drop { kind: :sol, at_ms: 1100, force: 70, across: 0, depth: -45 },
]

// Passersby who all toss just this handful.
pub data SameCrowd { drops: List<Drop> = pip_tern_sol }

pub SameCrowd is Crowd {
  fn deal_round(self, _street: Street, _marks: List<Mark>) -> List<Handful> {
    List.filled(dealing.handfuls_in_round, Handful { drops: @drops })
  }

  fn deal_set(self, _street: Street, length: Length) -> List<Handful> {
    List.filled(length, Handful { drops: @drops })
  }
}

pub fn last_played() -> List<Drop> {
  (Speaker.play.calls.last() else panic("nothing has been played")).args.drops
}

// What the player has just heard.
pub fn heard() -> List<Kind> { drops.kinds_of(last_played()) }

pub fn progress_of(heard_alone: [Kind], recent: [Attempt]) -> Progress {
  var progress = Progress()
  for kind in heard_alone { progress.hear(kind) }
  for attempt in recent { progress.record(attempt) }
  progress
}

// A history in which each of the 28 pairs has been confused once.
pub fn every_mixup() -> List<Attempt> {
  Kind.all.flat_map(fell => Kind.all[Int(fell) + 1..].map(listed => Attempt {
    fell: [fell],
    listed: [listed],
  }))
}

// Opens the page for a player who has heard every kind, and has counted these handfuls.
pub fn open_with_history(recent: [Attempt]) -> BrowserTab {
  tab = open_blank_tab()
  tab.store(:local, "progress", json.encode(progress_of(Kind.all, recent)))
  tab.visit("/")
  tab
}

pub fn saved_in(tab: BrowserTab) -> Progress {
  json.decode<Progress>(tab.stored(:local, "progress") else panic("the test saved some progress"))
}

// The words over the case, such as "In the case 56 pips".
pub fn case_total(tab: BrowserTab) -> Text { tab.texts(css(".takings")).join("\n") }

// The page at one moment, to compare with another that should look the same. `passerby` is where
// any passerby is, `lit` counts the buttons that are playing, and `revealed` what shows a handful.
pub data Snapshot { words: Text, elements: Int, passerby: Text?, lit: Int, revealed: Int }

pub fn snapshot(tab: BrowserTab) -> Snapshot {
  passerby = css(".passerby")
  Snapshot {
    words: tab.screen(),
    elements: tab.count(css("body *")),
    passerby: if tab.count(passerby) == 1 { tab.attribute(passerby, "transform") } else { none },
    lit: tab.count(css(".playing")),
    revealed: tab.count(css(".dropped, .trace, .takings")),
  }
}

// A snapshot after each of these waits.
pub fn watch(tab: BrowserTab, waits: [Duration]) -> List<Snapshot> {
  var seen = List<Snapshot>()
  for time in waits {
    wait(time)
    seen.push(snapshot(tab))
  }

  seen
}

// Drops a kind alone, and waits until it has landed.
pub fn land(tab: BrowserTab, name: Str) {
  tab.click("Hear the {name}")
  wait(260ms)
}

pub fn start_round(street: Str, history: List<Attempt> = []) -> BrowserTab {
  tab = open_with_history(history)
  tab.click("Count")
  tab.click(street)
  tab.click("Start busking")
  tab
}

pub fn start_set(street: Str, length: Length) -> BrowserTab {
  tab = open_with_history([])
  tab.set_frame_rate(2)
  for target in ["Count", street, "{length}", "Play a set"] { tab.click(target) }
  tab
}

pub const takings_field = "The takings, in pips"

// Waits for this many passersby, and then answers.
pub fn finish_set(tab: BrowserTab, passersby: Int, typed: Str) {
  wait(6s * passersby)
  tab.type(takings_field, typed)
  tab.click("Look down")
}

pub fn answer(tab: BrowserTab, listed: [Kind]) {
  for kind in listed { tab.click("Add {kind.label}") }
  tab.click("Look down")
}

// Lists the same things for all five handfuls, by these keys, and goes on to the summary.
pub fn finish_round(tab: BrowserTab, keys: List<Str> = ["p"]) {
  for _ in 1..=5 {
    for key in keys + ["d", "n"] { tab.press(key) }
  }
}

// Each point that a round or a set can have got to.
pub type Point = list | review | summary | set_under_way | unanswered_set | finished_set

// Plays from the streets, with the street and the length that are chosen there. `listed` is for a
// review, and the rest is for a set.
pub fn play_to(
  tab: BrowserTab,
  point: Point,
  listed: List<Kind> = [:pip],
  passersby: Length = 3,
  typed: Str = "1",
) {
  tab.click(if point is :list | :review | :summary { "Start busking" } else { "Play a set" })
  match point {
    :list => tab.press("p")
    :review => answer(tab, listed)
    :summary => finish_round(tab)
    :set_under_way => {}
    :unanswered_set => wait(6s * passersby)
    :finished_set => finish_set(tab, passersby, typed)
  }
}

// The tests add up with values of their own, and not with the page's.
pub fn worth_of(things: [Kind]) -> Int {
  things.sum(kind => match kind {
    :pip => 1
    :clover => 2
    :tern => 5
    :moon => 10
    :anchor => 20
    :sol => 50
    :button | :washer => 0
  })
}
