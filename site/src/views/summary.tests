import test_tabs { BrowserTab, css, role, wait }
import ../helpers { FakeSpeaker, SameCrowd, answer, case_total, heard, start_round, worth_of }
import ../sound/speaker { Speaker }
import ../state/crowd { Crowd }

with test_tabs, Speaker = FakeSpeaker {}

// Plays a round as someone who hears every Tern as `tern_as`, and returns what fell.
fn play_round(tab: BrowserTab, tern_as: Kind) -> List<List<Kind>> {
  var handfuls = List<List<Kind>>()
  for number in 1..=5 {
    handfuls.push(heard())
    answer(tab, heard().map(kind => if kind == :tern { tern_as } else { kind }))
    tab.click(if number < 5 { "Next handful" } else { "Finish the round" })
  }

  handfuls
}

fn heap_name(tab: BrowserTab, row: Int, column: Int) -> Text {
  tab.name_of(css(".round tr:nth-child({row} of :has(.heap)) > :nth-child({column}) .heap"))
}

test "a perfect round is added up, kept as a best score, and leads to the next street" {
  set_time_limit(120s)

  // The lane has no Clovers, so this mix-up isn't one to practice there.
  tab = start_round("Quiet Lane", history: [Attempt { fell: [:pip], listed: [:clover] }])
  takings = play_round(tab, :tern).sum(worth_of)
  expect tab.texts(css("h2")) == ["5 of 5 spot on"]
  expect tab.texts(css(".totals"))
    == ["You took {takings} pips at Quiet Lane, and counted {takings}."]
  expect tab.has_text(css(".plan"), "no mix-ups") and tab.count(css(".pairs")) == 0

  tab.click("Move on to Market Square")
  expect tab.attribute("Market Square", "aria-pressed") == "true"
  tab.reload()
  tab.click("Count")
  expect tab.texts(css("[aria-label='Quiet Lane'] .best")) == ["Best: 5 of 5"]
  expect tab.count(css(".best")) == 1
}

test "a pair that's confused in one round is tabled, and fills most of the next" {
  set_time_limit(120s)
  tab = start_round("Festival Night")
  handfuls = play_round(tab, :clover)
  terns = handfuls.map(fell => fell.count(kind => kind == :tern))
  takings = handfuls.sum(worth_of)
  expect terns.sum() > 0

  // Each Tern that's taken for a Clover loses 3 pips.
  expect tab.texts(css("h2")) == ["{terns.count(n => n == 0)} of 5 spot on"]
  expect tab.texts(css(".totals"))
    == ["You took {takings} pips at Festival Night, and counted {takings - 3 * terns.sum()}."]
  for i, row in tab.texts(css(".round tr:has(.heap)")) {
    names = handfuls[i].map(kind => kind.label).join(", ")
    expect heap_name(tab, i + 1, 1) == names
    expect heap_name(tab, i + 1, 3) == names.replace("Tern", "Clover")

    real = worth_of(handfuls[i])
    expect row == "{real} {real - 3 * terns[i]} {if terns[i] == 0 { "✓" } else { "✕" }}"
  }

  expect tab.count(css(".heap")) == 10
  expect tab.texts(css(".pairs tr:has(.pair)")) == ["Clover and Tern {terns.sum()}"]
  expect tab.texts(css(".plan")) == ["3 of its 5 handfuls will drill Clover and Tern."]

  tab.click("Play another round")
  drills = play_round(tab, :tern).count(
    fell => fell.has(:tern)
      and fell.has(:clover)
      and fell.count(kind => kind is :tern | :clover) >= 3
  )
  expect drills >= 3
}

expect plan([
  Pair { first: :pip, second: :tern },
  Pair { first: :pip, second: :tern },
  Pair { first: :sol, second: :button },
]) == "3 of its 5 handfuls will drill pairs that you've confused, and Pip and Tern will be one."

fn expect_street_alone(tab: BrowserTab) {
  expect tab.is_visible(role(:img, "Quiet Lane")) and tab.count(css(".dropped, .prints")) == 0
}

test "a summary has the street beside it, or a coin that's dropped until another screen is visited"
    with Crowd = SameCrowd {} {
  tab = start_round("Quiet Lane")
  _ = play_round(tab, :tern)
  summary: List<Text> = ["5 of 5 spot on", "You took 280 pips at Quiet Lane, and counted 280."]
  expect tab.texts(css("h2, .totals")) == summary
  expect_street_alone(tab)

  tab.press("m")
  wait(1s)
  expect heard() == [:moon] and tab.is_visible(role(:img, "Voiceprint: Moon"))
  expect case_total(tab) == "In the case 10 pips"
  expect tab.texts(css("h2, .totals")) == summary

  for screen in ["Learn", "Count"] { tab.click(screen) }
  expect tab.texts(css("h2, .totals")) == summary
  expect_street_alone(tab)
}
