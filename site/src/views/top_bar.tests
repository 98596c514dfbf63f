import test_tabs { css, open_tab, wait }
import ../bench {
  counts, mix_fresh, open_board, open_pace_form, open_tanks, pour_after, row, start_tank_unheard,
  states,
}
import ../rules/sample

with test_tabs

test "Undo takes back a pour and its count, and Redo brings back its real time" {
  tab = open_tab("/")
  tab.press("space")
  tab.click("Undo")
  expect states(tab)[0] == "Can start now Ready"
  expect counts(tab)[0] == "2 of 10 rolls treated"
  wait(9s)
  tab.click("Redo")
  expect states(tab)[0] == "Developing 7:50"
}

test "the sample gives way to an empty board, for good" {
  tab = open_tab("/")
  tab.click("Start my own")
  tab.reload()
  expect tab.is_visible("The bench is clear") and not tab.is_visible("Start my own")
}

test "a slower pour spaces the starts further apart" {
  tab = open_tanks(2)
  open_pace_form(tab)
  tab.type(css("#pour-seconds"), "24")
  tab.click("Save")
  expect states(tab)[1] == "Starts at 9:00 AM, in 0:29"
}

test "clearing the finished tanks leaves the others" {
  tab = open_tanks(2)
  pour_after(tab, [0s, 4m, 1m, 3m, 5m])
  tab.click("Clear finished tanks")
  expect tab.texts(css("article .tank-number")) == ["2"]
}

test "Undo can't take back a pour that another tab has made since" {
  (tab, other) = (open_tab("/"), open_tab("/"))
  tab.press("space")
  expect not tab.is_disabled("Undo")
  pour_after(other, [25s])
  tab.press("ctrl+z")
  expect tab.is_disabled("Undo")
  expect counts(tab)[0] == "6 of 10 rolls treated"
}

test "the keys undo and redo, and a save that changed nothing isn't a step" {
  tab = open_tanks(1)
  tab.press("space")
  open_pace_form(tab)
  tab.click("Save")
  tab.press("ctrl+z")
  expect states(tab) == ["Can start now Ready"]
  tab.press("ctrl+shift+z")
  expect states(tab) == ["Developing 4:00"]
}

test "a longer leeway spaces the starts further apart" {
  tab = open_tanks(2)
  open_pace_form(tab)
  tab.type(css("#leeway"), "8")
  tab.click("Save")
  expect states(tab)[1] == "Starts at 9:00 AM, in 0:28"
}

test "the board is emptied only after a yes" {
  tab = open_tanks(1)
  for (answer, tanks_left) in [("Cancel", 1), ("Remove them", 0)] {
    tab.click("Settings")
    tab.click("Empty the board")
    tab.click(answer)
    expect tab.count(css("article")) == tanks_left
  }
}

test "Undo and Redo keep a pour that this tab hadn't heard of" {
  (tab, is_redo) = (open_board(sample.evening()), each(false, true))
  mix_fresh(tab, "Rapid fixer")
  if is_redo { tab.click("Undo") }
  start_tank_unheard(tab)
  tab.click(if is_redo { "Redo" } else { "Undo" })
  expect counts(tab)[0] == "4 of 10 rolls treated"
  expect tab.is_disabled("Undo") and tab.is_disabled("Redo")
}

test "undoing a change that was made on top of such a pour takes back only that change" {
  tab = open_board(sample.evening())
  start_tank_unheard(tab)
  mix_fresh(tab, "Rapid fixer")
  tab.click("Undo")
  expect counts(tab) == ["4 of 10 rolls treated", "8 of 15 rolls treated", "9 of 24 rolls treated"]
}

test "emptying the board keeps the volunteer's pace" {
  tab = open_tanks(1)
  open_pace_form(tab)
  tab.type(css("#pour-seconds"), "40")
  for label in ["Save", "Settings", "Empty the board", "Remove them"] { tab.click(label) }
  open_pace_form(tab)
  expect tab.value(css("#pour-seconds")) == "40"
}

test "the leeway is 10 seconds at most, so a developer that's 29 seconds over says so" {
  tab = open_tanks(1)
  open_pace_form(tab)
  before = tab.stored(:unsent, "board")
  for refused in ["1", "11"] {
    tab.type(css("#leeway"), refused)
    tab.click("Save")
    expect tab.stored(:unsent, "board") == before
    expect tab.has_text(css("dialog"), "The leeway is 2 to 10 seconds.")
  }

  tab.type(css("#leeway"), "10")
  tab.click("Save")
  pour_after(tab, [0s, 269s])
  expect row(tab, :develop) == ["4:00 →", "4:29"]
  expect states(tab) == ["Stopping 1:00"]
}
