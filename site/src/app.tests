import test_tabs { css, open_tab, role, wait }
import ./helpers { FakeSpeaker }

test "the real speaker plays one coin after another" with test_tabs {
  tab = open_tab("/")
  tab.click("Hear the Sol")
  wait(300ms)
  tab.click("Hear the Pip")
  wait(300ms)
  expect tab.count(role(:alert)) == 0
  expect tab.texts(css(".sounding b")) == ["Pip"]
}

test "a browser with no sound is told so" with test_tabs, Speaker = FakeSpeaker { works: false } {
  tab = open_tab("/")
  tab.click("Hear the Pip")
  expect tab.texts(role(:alert)) == ["This browser can't make sound, and the game needs it."]
}
