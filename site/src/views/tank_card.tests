import test_tabs { open_tab, role, wait }
import ../bench { choose, open_tanks, states }

with test_tabs

test "a wet tank is taken off the board only after a question" {
  tab = open_tanks(1)
  tab.press("1")
  choose(tab, "tank 1", "Take off the board")
  tab.click("Cancel")
  choose(tab, "tank 1", "Take off the board")
  expect states(tab) == ["Developing 4:00"]
  tab.click("Stop timing it")
  expect tab.is_visible("No tanks are loaded.")
}

test "the keyboard can find out why a bath's time was changed" {
  tab = open_tab("/")
  tab.focus("More for tank 1")
  tab.press("tab")
  wait(1s)
  expect tab.texts(role(:tooltip)) == ["7:15 supplied, plus 0:44 for a used bottle"]
}
