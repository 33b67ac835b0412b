import test_tabs { BrowserTab, css, open_tab, role }
import ../helpers { FakeSpeaker, every_mixup, heard, open_with_history }
import ../rules/round { Attempt }
import ../sound/speaker { Speaker }

with test_tabs, Speaker = FakeSpeaker {}

const history: List<Attempt> = [
  Attempt { fell: [:pip, :sol], listed: [:clover, :sol] },
  Attempt { fell: [:clover, :pip, :sol], listed: [:pip, :pip, :sol] },
  Attempt { fell: [:pip, :anchor], listed: [:clover] },
  Attempt { fell: [:washer], listed: [:moon, :tern] },
]

test "a new player is told how to fill the table" {
  tab = open_tab("/")
  tab.click("Mix-ups")
  expect tab.count(role(:table)) == 0
  tab.click("Count by ear →")
  expect tab.is_visible("Where will you play?")
}

test "the tables count each pair both ways, and each cell one way" {
  tab = open_with_history(history)
  tab.click("Mix-ups")
  expect tab.has_text(css("hgroup"), "From your last 4 handfuls.")
  expect tab.texts(css(".pairs tr:has(.pair)")) == ["Pip and Clover 3", "Moon and Washer 1"]
  expect tab.texts(css(".matrix tr:has(.fell)")) == [
    "Pip 1 2 0 0 0 0 0 0 0",
    "Clover 1 0 0 0 0 0 0 0 0",
    "Tern 0 0 0 0 0 0 0 0 0",
    "Moon 0 0 0 0 0 0 0 0 0",
    "Anchor 0 0 0 0 0 0 0 0 1",
    "Sol 0 0 0 0 0 2 0 0 0",
    "Button 0 0 0 0 0 0 0 0 0",
    "Washer 0 0 0 1 0 0 0 0 0",
    "Nothing 0 0 1 0 0 0 0 0 0",
  ]
  expect tab.texts(css(".matrix th"))[2] == "Listed as Clover"
  expect tab.texts(css(".tally.right")) == ["1", "2"]

  tab.click("Compare Moon and Washer")
  expect heard() == [:moon, :washer]
}

test "a miss alone makes no pair" {
  tab = open_with_history([Attempt { fell: [:pip, :sol], listed: [:sol] }])
  tab.click("Mix-ups")
  expect tab.count(css(".pairs")) == 0 and tab.count(css(".matrix")) == 1
}

test "mix-ups are forgotten only once the player has confirmed it" {
  tab = open_with_history(history)
  tab.click("Mix-ups")
  tab.click("Forget my mix-ups")
  tab.click("Cancel")
  expect tab.count(role(:table)) == 2
  tab.click("Forget my mix-ups")
  tab.click("Forget")
  tab.reload()
  expect tab.count(css(".new")) == 0
  tab.click("Mix-ups")
  expect tab.count(role(:table)) == 0
}

// The Mix-ups screen of someone who has taken a Pip for this many other kinds.
fn open_with_pairs(count: Int) -> BrowserTab {
  tab = open_with_history(Kind.all[1..=count].map(kind => Attempt { fell: [:pip], listed: [kind] }))
  tab.click("Mix-ups")
  tab
}

fn whole_rows(tab: BrowserTab) -> Int {
  table = tab.bounding_box(css(".pairs"))
  rows = tab.bounding_boxes(css(".pairs tr:has(.pair)"))
  expect rows.all(row => row.y + row.height <= table.y + table.height)
  rows.size
}

test "no row of pairs is cut, and a button says when there are more than five" {
  tab = open_with_pairs(7)
  expect whole_rows(tab) == 5
  tab.click("Show all 7 pairs")
  expect whole_rows(tab) == 7
  tab.click("Show just the worst 5")
  expect whole_rows(tab) == 5 and tab.count(css("[aria-expanded]")) == 1

  fewer = open_with_pairs(5)
  expect whole_rows(fewer) == 5 and fewer.count(css("[aria-expanded]")) == 0
}

test "all 28 pairs fit a narrow phone, each with its whole name, count and button" {
  tab = open_with_history(every_mixup())
  tab.resize(320, 568)
  for target in ["Mix-ups", "Show all 28 pairs"] { tab.click(target) }
  expect whole_rows(tab) == 28 and tab.texts(css(".pairs tr")).has("Anchor and Washer 1")
  table = tab.bounding_box(css(".pairs"))
  for box in tab.bounding_boxes(css(".pairs :is(.pair > span, td, button)")) {
    expect table.x <= box.x and box.x + box.width <= table.x + table.width
  }

  expect not tab.overflows_horizontally(css("html, .pairs, .pairs td"))
}
