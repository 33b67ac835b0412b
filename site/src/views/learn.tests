import test_tabs { css, open_tab, wait }
import ../helpers { FakeSpeaker, SameCrowd, answer, last_played, open_with_history }
import ../sound/speaker { Speaker }
import ../state/crowd { Crowd }

with test_tabs, Speaker = FakeSpeaker {}

test "each card gives its kind's worth, and drops that kind alone" {
  tab = open_tab("/")
  expect tab.texts(css(".worth"))
    == ["1 pip", "2 pips", "5 pips", "10 pips", "20 pips", "50 pips", "worthless", "worthless"]
  for kind in Kind.all {
    tab.click("Hear the {kind.label}")
    expect drops.kinds_of(last_played()) == [kind]
  }
}

test "a card is lit while it sounds, and is new until it has been heard, even after a reload" {
  tab = open_tab("/")
  expect tab.count(css(".new")) == 8
  tab.click("Hear the Tern")
  expect tab.texts(css(".sounding b")) == ["Tern"]
  wait(3s)
  expect tab.count(css(".sounding")) == 0
  tab.reload()
  expect tab.count(css(".new")) == 7 and tab.count(css(".kind-tern .new")) == 0
}

test "choosing a toss replays the last coin at that force" {
  tab = open_tab("/")
  tab.click("Hard")
  expect Speaker.play.calls.size == 0
  tab.click("Hear the Moon")
  expect last_played()[0].force == 100
  tab.click("Gently")
  expect last_played()[0].kind == :moon and last_played()[0].force == 50
}

test "the toss holds for a key among the streets, and not for a review's Hear it alone"
    with Crowd = SameCrowd {} {
  tab = open_with_history([])
  for target in ["Hard", "Count"] { tab.click(target) }
  tab.press("p")
  expect last_played().map(drop => (drop.kind, drop.force)) == [(Kind.pip, 100)]
  tab.click("Start busking")
  answer(tab, [:tern, :sol])
  tab.click("Hear the Pip alone")
  expect last_played().map(drop => (drop.kind, drop.force)) == [(Kind.pip, 80)]
}
