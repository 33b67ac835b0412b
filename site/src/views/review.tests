import test_tabs { BrowserTab, becomes_true, css, role, wait }
import ../helpers {
  FakeSpeaker, SameCrowd, answer, case_total, heard, last_played, pip_tern_sol, start_round,
  worth_of,
}
import ../rules/drops { Drop }
import ../sound/speaker { Speaker }
import ../sound/synth
import ../state/crowd { Crowd }

with test_tabs, Speaker = FakeSpeaker {}

// A kind of Station Steps that isn't among these.
fn absent_from(fell: [Kind]) -> Kind {
  Kind.all.first_where(kind => kind.is_coin() and not fell.has(kind))
    else panic("six coins can't all be in five things")
}

test "looking down plays the real handful and then the player's, which differs only by their mistake" {
  tab = start_round("Station Steps")
  real = last_played()
  wrong = absent_from(heard())
  listed = [wrong] + heard()[1..]
  answer(tab, listed)
  expect last_played() == real and tab.texts(css(".playing")) == ["What fell"]

  expect becomes_true(10s, () => case_total(tab) == "Your version {worth_of(listed)} pips")
  expect last_played() == [Drop { ..real[0], kind: wrong }] + real[1..]

  tab.click("What fell")
  expect last_played() == real
  tab.click("Your version")
  expect heard() == listed and tab.texts(css(".playing")) == ["Your version"]
}

test "the lists are lined up, totaled and printed, and a mix-up can be compared" {
  tab = start_round("Station Steps")
  fell = heard()
  wrong = absent_from(fell)
  listed = [wrong] + fell[1..]
  answer(tab, listed)

  expect tab.texts(css(".slot:first-child")) == fell.map(kind => "{kind.label}")
  expect tab.texts(css(".slot:last-child")) == listed.map(kind => "{kind.label}")
  expect tab.count(css(".marks .right")) == fell.size - 1
  expect tab.texts(css(".comparison b")) == ["{worth_of(fell)} pips", "{worth_of(listed)} pips"]
  expect tab.is_visible(
    role(:img, "Voiceprint of what fell: {fell.map(it => it.label).join(", ")}")
  )
  expect tab.is_visible(
    role(:img, "Voiceprint of your version: {listed.map(it => it.label).join(", ")}")
  )

  expect tab.texts(css(".mistakes li > span")) == ["You took {one(fell[0])} for {one(wrong)}."]
  tab.click(css(".mistakes button"))
  expect heard().size == 2 and heard().has(wrong) and heard().has(fell[0])
}

test "a version with eight Sols comes to 400 pips, and doesn't clip" {
  tab = start_round("Festival Night")
  answer(tab, List.filled(8, Kind.sol))
  expect becomes_true(15s, () => case_total(tab) == "Your version 400 pips")
  expect heard() == List.filled(8, Kind.sol)
  sound = synth.render(last_played())
  expect sound.left.all(it => it.abs() < 0.86) and sound.right.all(it => it.abs() < 0.86)
}

test "what was missed or imagined is named, and can be heard alone" {
  tab = start_round("Station Steps")
  answer(tab, heard() + [:anchor])
  expect tab.texts(css(".mistakes li > span")) == ["You listed an Anchor too many."]
  tab.click("Hear the Anchor alone")
  expect heard() == [:anchor]

  tab.click("Next handful")
  fell = heard()
  answer(tab, fell[1..])
  expect tab.texts(css(".mistakes li > span")) == ["You missed {one(fell[0])}."]
}

test "moving on cuts the review short, so the last handful never plays over the next" {
  tab = start_round("Quiet Lane")
  answer(tab, heard() + [:sol])
  tab.click("Next handful")
  plays = Speaker.play.calls.size
  wait(10s)
  expect Speaker.play.calls.size == plays
}

test "the player's version waits for a hidden tab, and plays when it's shown again" {
  tab = start_round("Quiet Lane")
  fell = heard()
  answer(tab, [:button])
  wait(500ms)
  tab.hide()
  wait(12s)
  expect heard() == fell
  tab.show()
  wait(100ms)
  expect heard() == [:button]
}

test "the real handful is back in the case after a visit to another screen" {
  tab = start_round("Station Steps")
  fell = heard()
  answer(tab, [:button])
  tab.click("Learn")
  tab.click("Hear the Sol")
  tab.click("Count")
  expect case_total(tab) == "In the case {worth_of(fell)} pips"
}

// Passersby who all toss these two things.
fn tossing(first: Kind, second: Kind) -> SameCrowd {
  SameCrowd { drops: [Drop { kind: first, at_ms: 700 }, Drop { kind: second, at_ms: 1200 }] }
}

test "six Sols too many are one line" with Crowd = tossing(:pip, :sol) {
  tab = start_round("Quiet Lane")
  answer(tab, [Kind.pip] + List.filled(7, Kind.sol))
  expect tab.texts(css("h2")) == ["300 pips over"]
  expect tab.texts(css(".mistakes li > span")) == ["You listed 6 Sols too many."]
}

test "each different mistake has a line and a count of its own" with Crowd = tossing(:pip, :pip) {
  tab = start_round("Quiet Lane")
  answer(tab, List.filled(5, Kind.tern) + [:sol])
  expect tab.texts(css(".mistakes li > span"))
    == ["You took 2 Pips for Terns.", "You listed 3 Terns too many.", "You listed a Sol too many."]
}

expect mistake_in(Mark { place: 0, fell: :anchor, listed: none }, 3) == "You missed 3 Anchors."

test "once the player's version has played, the case silently shows what fell"
    with Crowd = tossing(:pip, :sol) {
  tab = start_round("Quiet Lane")
  tab.set_frame_rate(4)
  for name in ["Pip"] + List.filled(7, "Sol") { tab.click("Add {name}") }
  for button in ["Look down", "Your version"] {
    tab.click(button)
    expect becomes_true(15s, () => case_total(tab) == "Your version 351 pips")
    wait(4s)
    expect case_total(tab) == "In the case 51 pips" and tab.count(css(".dropped")) == 2
    expect heard().size == 8 and tab.count(css(".playing, .amount")) == 0
  }
}

test "a missed first thing leaves a gap at the start of the player's version"
    with Crowd = SameCrowd {} {
  tab = start_round("Station Steps")
  answer(tab, [:tern, :sol])
  tab.click("Your version")
  expect last_played() == pip_tern_sol[1..] and tab.texts(css("h2")) == ["1 pip short"]
}

test "once Compare or Hear it alone has played, the case silently shows what fell"
    with Crowd = SameCrowd {} {
  tab = start_round("Station Steps")
  tab.set_frame_rate(4)
  is_mixup = each(true, false)
  if is_mixup { answer(tab, [:pip, :moon, :sol]) } else { answer(tab, [:tern, :sol]) }
  tab.click(if is_mixup { "Compare Tern and Moon" } else { "Hear the Pip alone" })
  plays = Speaker.play.calls.size
  own_total = if is_mixup { "In the case 15 pips" } else { "In the case 1 pip" }
  expect becomes_true(3s, () => case_total(tab) == own_total)

  wait(5s)
  expect case_total(tab) == "In the case 56 pips" and tab.count(css(".dropped")) == 3
  for name in ["pip", "tern", "sol"] { expect tab.count(css(".dropped[data-kind={name}]")) == 1 }
  expect Speaker.play.calls.size == plays and tab.count(css(".playing, .amount")) == 0
}
