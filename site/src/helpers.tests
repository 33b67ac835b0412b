import ./rules/drops { Drop }
import ./sound/speaker { Speaker }

// A speaker that makes no sound, so that a test can ask what it was given.
pub data FakeSpeaker { works: Bool = true }

pub FakeSpeaker is Speaker {
  fn play(self, _drops: List<Drop>) -> Bool { @works }
  fn stop(self) {}
}

pub fn last_played() -> List<Drop> {
  (Speaker.play.calls.last() else panic("nothing has been played")).args.drops
}
