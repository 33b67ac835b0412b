import test_tabs { BrowserTab, css, open_tab, role, wait }
import ../helpers { FakeSpeaker, answer, start_round }
import ../sound/speaker { Speaker }

with test_tabs, Speaker = FakeSpeaker {}

// The height of a tone's first streak, whose path begins "M x y Q x y".
fn tone_height(tab: BrowserTab, number: Int) -> Text {
  path = tab.attribute(css(".tone:nth-of-type({number})"), "d") else panic("a tone has a path")
  path.split(' ').list()[5]
}

test "a print has its kind's tones at the same heights for any toss, and a tick for each strike" {
  tab = open_tab("/")
  tab.click("Count")
  tab.click("Learn")
  expect tab.is_visible(role(:img, "Voiceprint: nothing yet"))
  tab.click("Hear the Anchor")
  for toss in ["Gently", "Hard"] {
    tab.click(toss)
    expect tab.is_visible(role(:img, "Voiceprint: Anchor")) and tab.count(css(".tone")) == 4

    // 880 Hz is at 30 + 154 * ln(9600 / 880) / ln(20), and the highest is 4650 Hz.
    expect tone_height(tab, 1) == "152.8" and tone_height(tab, 4) == "67.3"
    expect (tab.attribute(css(".ticks"), "d") else "").bytes.count(c => c == 'M') == 3
  }
}

test "a print's coin is over its landing" {
  tab = open_tab("/")
  tab.click("Hear the Tern")

  // It lands at 260 ms, so that's 16 + 576 * 260 / 3200 across.
  expect tab.attribute(css(".trace > g"), "transform") == "translate(62.8 16) scale(0.38)"
  expect (tab.attribute(css(".ticks"), "d") else "").starts_with("M 62.8 ")
}

test "the playhead shows only while the sound plays" {
  tab = open_tab("/")
  tab.click("Hear the Pip")
  expect tab.count(css(".playhead")) == 1
  wait(2s)
  expect tab.count(css(".playhead")) == 0
}

test "a review's prints are as tall on a phone as on a desktop, and their words as large" {
  tab = start_round("Festival Night")
  answer(tab, [:pip])
  for (width, height) in [
    (1280, 800), (390, 800), (360, 800), (667, 375), (844, 390), (1280, 800),
  ] {
    tab.resize(width, height)
    prints = tab.bounding_boxes(css(".lane svg"))
    expect prints.size == 2 and prints.all(print => 135.0 < print.height < 220.0)
    labels = tab.bounding_boxes(css(".lane text"))
    expect labels.size == 8 and labels.all(label => label.height >= 10.0)
  }
}
