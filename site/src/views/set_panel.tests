import test_tabs { css, role, wait }
import ../helpers { FakeCrowd, FakeSpeaker, finish_set, start_set, takings_field }
import ../sound/speaker { Speaker }
import ../state/crowd { Crowd }

with test_tabs, Speaker = FakeSpeaker {}, Crowd = FakeCrowd {}

test "an answer that isn't 0 to 9999 in digits is refused with a reason, and reveals nothing" {
  tab = start_set("Quiet Lane", 3)
  wait(18s)
  for typed in ["", "-3", "7.5", "7e1", "7 2", "seventy", "10000"] {
    finish_set(tab, 0, typed)
    expect tab.texts(role(:alert)) == [
      match typed {
        "" => "Type the takings first, even if it's a guess."
        "10000" => "That's too many. The most you can answer is 9999."
        else => "That isn't a whole number in digits. Use only 0 to 9."
      },
    ]
    expect tab.count(css(".dropped, .trace, .takings")) == 0 and not tab.screen().contains("72")
    expect tab.is_focused(takings_field)
  }

  finish_set(tab, 0, " 072 ")
  expect tab.texts(css("h2")) == ["Spot on!"] and not tab.is_visible(takings_field)
}

test "a half-typed answer isn't left for the next set" {
  tab = start_set("Quiet Lane", 3)
  wait(18s)
  tab.type(takings_field, "72")
  if each(true, false) { tab.reload() } else { tab.click("Pack up") }
  for target in ["Count", "Play a set"] { tab.click(target) }
  wait(18s)
  expect tab.value(takings_field) == ""
}

test "a set can be paused and answered by the keys alone" {
  tab = start_set("Quiet Lane", 3)
  for key in ["tab", "enter"] { tab.press(key) }
  wait(30s)
  expect tab.is_focused("Carry on") and tab.texts(css("h2")) == ["Passerby 1 of 3"]
  tab.press("enter")
  wait(12s)
  for key in ["7", "2", "enter"] { tab.press(key) }
  expect tab.is_focused(role(:heading, "Spot on!"))
}
