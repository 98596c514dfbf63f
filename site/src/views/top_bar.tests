import test_tabs { css }
import ../bench { open_pace_form, open_tanks }

with test_tabs

test "the board is emptied only after a yes" {
  tab = open_tanks(1)
  for (answer, tanks_left) in [("Cancel", 1), ("Remove them", 0)] {
    tab.click("Settings")
    tab.click("Empty the board")
    tab.click(answer)
    expect tab.count(css("article")) == tanks_left
  }
}

test "emptying the board keeps the volunteer's pace" {
  tab = open_tanks(1)
  open_pace_form(tab)
  tab.type(css("#pour-seconds"), "40")
  for label in ["Save", "Settings", "Empty the board", "Remove them"] { tab.click(label) }
  open_pace_form(tab)
  expect tab.value(css("#pour-seconds")) == "40"
}
