import ./round

fn told(fell: [Kind], listed: [Kind]) -> Text {
  compare(fell, listed).map(it => "{it.fell?.label else "-"}/{it.listed?.label else "-"}").join(" ")
}

expect told([], []) == ""
expect told([:pip, :sol], [:sol, :pip]) == "Pip/Pip Sol/Sol"
expect told([:pip, :sol], []) == "Pip/- Sol/-"
expect told([:pip], [:pip, :pip]) == "Pip/Pip -/Pip"

test "wrong names go with the coins that fell at about their place in the list" {
  expect told([:pip, :sol], [:clover, :moon]) == "Pip/Clover Sol/Moon"
  expect told([:pip, :moon, :tern], [:moon, :clover]) == "Pip/- Moon/Moon Tern/Clover"
  expect told([:pip, :moon, :pip], [:clover, :moon, :pip]) == "Pip/Clover Moon/Moon Pip/Pip"
}

test "a wrong name stays between the right ones that it was listed between" {
  expect told([:moon, :tern, :sol, :clover, :tern], [:sol, :pip, :tern])
    == "Moon/- Tern/- Sol/Sol Clover/Pip Tern/Tern"
  expect told([:sol, :pip, :tern], [:moon, :tern, :sol, :clover, :tern])
    == "Sol/Sol Pip/Clover Tern/Tern -/Moon -/Tern"
}

test "a right name is never spent on a nearer coin of another kind" {
  expect told([:pip, :tern, :sol], [:sol, :moon, :pip]) == "Pip/Pip Tern/Moon Sol/Sol"
}

test "the marks follow the handful, and are all right just when the list is" (
  fell: List<Kind>,
  listed: List<Kind>,
) {
  marks = compare(fell, listed)
  expect marks.size == max(fell.size, listed.size)
  for place, kind in fell {
    expect marks[place].place == place and marks[place].fell == kind
  }

  expect marks.all(mark => mark.is_right()) == is_all_right(fell, listed)
  expect compare(fell, fell.reversed()).all(mark => mark.is_right())
}

// What a player who lists things in order did about one thing.
type Heard = rightly(Kind) | wrongly(Kind, Kind) | not_at_all(Kind)

type Story = List<Heard> where it.size <= round.longest_list

fn is_in_same_order(few: [Kind], many: [Kind]) -> Bool {
  var found = 0
  for kind in many {
    if few.get(found) == kind { found += 1 }
  }

  found == few.size
}

// The marks have to be a story that could be the player's, unless they find one with fewer
// mistakes. With the two lists swapped, what was missed becomes what was imagined.
test "a list that's made in order is marked in order" (story: Story) {
  var longer = List<Kind>(), shorter = List<Kind>(), mistakes = 0
  for heard in story {
    (thing, name): (Kind, Kind?) = match heard {
      :rightly(kind) => (kind, kind)
      :wrongly(kind, named) => (kind, named)
      :not_at_all(kind) => (kind, none)
    }

    longer.push(thing)
    if name is some(named) { shorter.push(named) }
    if name != thing { mistakes += 1 }
  }

  for (fell, listed) in [(longer, shorter), (shorter, longer)] {
    marks = compare(fell, listed)
    if marks.count(mark => not mark.is_right()) < mistakes { continue }
    expect is_in_same_order(marks[..fell.size].filter_map(mark => mark.listed), listed)
  }
}
