import json
import test_tabs { BrowserTab, css, open_tab, role, wait }
import ../helpers {
  FakeSpeaker, Snapshot, answer, finish_round, heard, land, last_played, open_with_history, play_to,
  progress_of, start_round, start_set, watch, worth_of,
}
import ../rules/kinds { Kind }
import ../rules/streets { Street }
import ../sound/speaker { Speaker }

with test_tabs, Speaker = FakeSpeaker {}

test "a street can't be played until each of its kinds has been heard alone" {
  tab = open_tab("/")
  land(tab, "Pip")
  tab.click("Count by ear →")
  expect tab.texts(css(".coin-card b")) == ["Tern", "Sol", "Button"]
  for name in ["Tern", "Sol", "Button"] {
    expect tab.is_disabled("Start busking")
    land(tab, name)
  }

  expect tab.is_enabled("Start busking")

  tab.click("Market Square")
  expect tab.texts(css(".coin-card b")) == ["Moon", "Washer"]
  expect tab.is_disabled("Start busking") and tab.is_visible("First hear 2 more, below.")
}

test "a street that closes again, as the saved progress is cleared, shows what to hear" {
  tab = open_with_history([])
  tab.click("Count")
  tab.store(:local, "progress", none)
  expect tab.is_visible("First hear 4 more, below.")
  expect tab.texts(css(".coin-card b")) == ["Pip", "Tern", "Sol", "Button"]
}

test "another round in a street that has closed again leads to what to hear" {
  tab = start_round("Quiet Lane")
  finish_round(tab)
  tab.store(:local, "progress", none)
  tab.click("Play another round")
  expect tab.is_visible("First hear 4 more, below.")
}

test "however the saved progress changes, hearing the cards on show leads to a round" (
  before: List<Kind>,
  after: List<Kind>,
  street: Street,
  is_after_round: Bool,
) {
  set_time_limit(120s)
  tab = open_with_history([])
  tab.set_frame_rate(2)
  save_heard(tab, if is_after_round { Kind.all } else { before })
  for target in ["Count", street.label] { tab.click(target) }
  if is_after_round { play_to(tab, :summary) }
  save_heard(tab, after)
  if is_after_round { tab.click("Play another round") }
  unheard = street.kinds().filter(kind => not after.has(kind))
  for kind in unheard { land(tab, kind.label) }
  if not is_after_round or not unheard.is_empty() { tab.click("Start busking") }
  expect tab.texts(css(".where")) == ["{street.label}, 1 of 5"]
}

fn save_heard(tab: BrowserTab, heard_alone: [Kind]) {
  tab.store(:local, "progress", json.encode(progress_of(heard_alone, [])))
}

test "nothing on any screen shows a handful until the player looks down" {
  tab = start_round("Station Steps")
  fell = heard()
  for screen in ["Count", "Learn", "Count"] {
    tab.click(screen)
    wait(2s)
    expect tab.count(css(".dropped, .trace, .takings")) == 0
  }

  answer(tab, fell.reversed())
  wait(4s)
  expect tab.texts(css("h2")) == ["Spot on!"]
  expect tab.count(css(".dropped")) == fell.size
  expect tab.texts(css(".takings b")) == ["{worth_of(fell)} pips"]

  tab.click("Next handful")
  expect tab.count(css(".dropped, .trace, .takings")) == 0
}

fn seen_while_listing(tab: BrowserTab) -> List<Snapshot> {
  var seen = List<Snapshot>()
  for step in ["Hear it again", "Add Sol", "Learn", "Mix-ups", "Count"] {
    tab.click(step)
    seen.append(watch(tab, [800ms, 8s]))
  }

  seen
}

test "the page looks the same whatever fell, until the player looks down" {
  set_time_limit(120s)
  tab = start_round("Festival Night")
  tab.set_frame_rate(4)
  (first_size, first_seen) = (heard().size, seen_while_listing(tab))
  first_worth = worth_of(heard())

  while heard().size == first_size or worth_of(heard()) == first_worth {
    tab.click("Pack up")
    tab.click("Start busking")
  }

  expect seen_while_listing(tab) == first_seen
}

test "a list adds up as it's made, and things can be taken back" {
  tab = start_round("Market Square")
  expect tab.is_disabled("Look down")
  for name in ["Sol", "Washer", "Tern", "Tern", "Pip"] { tab.click("Add {name}") }
  expect tab.texts(css(".sum b")) == ["61 pips"]
  tab.click("Take back Tern, number 3")
  expect tab.texts(css(".sum b")) == ["56 pips"]
  for _ in 0..4 { tab.click("Add Moon") }
  expect tab.is_disabled("Add Pip")
  expect tab.texts(role(:status)) == ["You make it 96 pips Your list is full."]
}

test "a half-made list and its handful wait while the player checks a coin" {
  tab = start_round("Quiet Lane")
  handful = last_played()
  tab.click("Add Sol")
  tab.click("Learn")
  expect Speaker.stop.calls.size > 0
  tab.click("Hear the Tern")
  tab.click("Count")
  tab.click("Hear it again")
  expect last_played() == handful and tab.texts(css(".sum b")) == ["50 pips"]
}

test "the verdict says which way a total is out, and junk has to be right too" {
  tab = start_round("Market Square")
  answer(tab, heard() + [:moon])
  expect tab.texts(css("h2")) == ["10 pips over"]

  tab.click("Next handful")
  fell = heard()
  answer(tab, [:washer])
  expect tab.texts(css("h2")) == ["{worth_of(fell)} pips short"]

  tab.click("Next handful")
  answer(tab, heard() + [:button])
  expect tab.texts(css("h2")) == ["Right total, but not what fell"]
  expect tab.texts(css(".where")) == ["Market Square, 3 of 5"]
  expect tab.count(css(".dots .wrong")) == 3 and tab.count(css(".dots .right")) == 0
}

test "packing up stops the sound, and leaves no score" {
  tab = start_round("Quiet Lane")
  answer(tab, heard())
  stops = Speaker.stop.calls.size
  tab.click("Pack up")
  expect Speaker.stop.calls.size == stops + 1
  expect tab.is_focused(role(:heading, "Where will you play?")) and tab.count(css(".best")) == 0
}

test "the street and a set's length stay chosen until a reload" {
  tab = start_set("Station Steps", 6)
  for target in ["Pack up", "Start busking"] { tab.click(target) }
  answer(tab, [:pip])
  for target in ["Pack up", "Learn", "Count"] { tab.click(target) }
  chosen = css(".street[aria-pressed=true] b, .segmented [aria-pressed=true]")
  expect tab.texts(chosen) == ["Station Steps", "6"]
  tab.reload()
  tab.click("Count")
  expect tab.texts(chosen) == ["Quiet Lane", "3"]
}
