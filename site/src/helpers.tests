import json
import test_tabs { BrowserTab, open_blank_tab }
import ./rules/drops { Drop }
import ./rules/kinds { Kind }
import ./rules/progress { Progress }
import ./rules/round { Attempt }
import ./sound/speaker { Speaker }

// A speaker that makes no sound, so that a test can ask what it was given.
pub data FakeSpeaker { works: Bool = true }

pub FakeSpeaker is Speaker {
  fn play(self, _drops: List<Drop>) -> Bool { @works }
  fn stop(self) {}
  fn set_guitar(self, is_on: Bool) -> Bool { is_on and @works }
}

pub fn last_played() -> List<Drop> {
  (Speaker.play.calls.last() else panic("nothing has been played")).args.drops
}

// What the player has just heard.
pub fn heard() -> List<Kind> { drops.kinds_of(last_played()) }

pub fn progress_of(heard_alone: [Kind], recent: [Attempt]) -> Progress {
  var progress = Progress()
  for kind in heard_alone { progress.hear(kind) }
  for attempt in recent { progress.record(attempt) }
  progress
}

// Opens the page for a player who has heard every kind, and has counted these handfuls.
pub fn open_with_history(recent: [Attempt]) -> BrowserTab {
  tab = open_blank_tab()
  tab.store(:local, "progress", json.encode(progress_of(Kind.all, recent)))
  tab.visit("/")
  tab
}

pub fn start_round(street: Str, history: List<Attempt> = []) -> BrowserTab {
  tab = open_with_history(history)
  tab.click("Count")
  tab.click(street)
  tab.click("Start busking")
  tab
}

pub fn answer(tab: BrowserTab, listed: [Kind]) {
  for kind in listed { tab.click("Add {kind.label}") }
  tab.click("Look down")
}

// The tests add up with values of their own, and not with the page's.
pub fn worth_of(things: [Kind]) -> Int {
  things.sum(kind => match kind {
    :pip => 1
    :clover => 2
    :tern => 5
    :moon => 10
    :anchor => 20
    :sol => 50
    :button | :washer => 0
  })
}
