// Undo and Redo, alone and beside another tab.
import test_tabs { open_tab, wait }
import ./bench {
  counts, mix_fresh, open_board, open_pace_form, open_tanks, pour_after, start_tank_unheard, states,
}
import ./rules/sample

with test_tabs

test "Undo takes back a pour and its count, and Redo brings back its real time" {
  tab = open_tab("/")
  tab.press("space")
  tab.click("Undo")
  expect states(tab)[0] == "Can start now Ready"
  expect counts(tab)[0] == "2 of 10 rolls treated"
  wait(9s)
  tab.click("Redo")
  expect states(tab)[0] == "Developing 7:50"
}

test "the keys undo and redo, and a save that changed nothing isn't a step" {
  tab = open_tanks(1)
  tab.press("space")
  open_pace_form(tab)
  tab.click("Save")
  tab.press("ctrl+z")
  expect states(tab) == ["Can start now Ready"]
  tab.press("ctrl+shift+z")
  expect states(tab) == ["Developing 4:00"]
}

test "Undo can't take back a pour that another tab has made since" {
  (tab, other) = (open_tab("/"), open_tab("/"))
  tab.press("space")
  expect not tab.is_disabled("Undo")
  pour_after(other, [25s])
  tab.press("ctrl+z")
  expect tab.is_disabled("Undo")
  expect counts(tab)[0] == "6 of 10 rolls treated"
}

test "Undo and Redo keep a pour that this tab hadn't heard of" {
  (tab, is_redo) = (open_board(sample.evening()), each(false, true))
  mix_fresh(tab, "Rapid fixer")
  if is_redo { tab.click("Undo") }
  start_tank_unheard(tab)
  tab.click(if is_redo { "Redo" } else { "Undo" })
  expect counts(tab)[0] == "4 of 10 rolls treated"
  expect tab.is_disabled("Undo") and tab.is_disabled("Redo")
}

test "undoing a change that was made on top of such a pour takes back only that change" {
  tab = open_board(sample.evening())
  start_tank_unheard(tab)
  mix_fresh(tab, "Rapid fixer")
  tab.click("Undo")
  expect counts(tab) == ["4 of 10 rolls treated", "8 of 15 rolls treated", "9 of 24 rolls treated"]
}
