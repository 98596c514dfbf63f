import json
import test_tabs { css, open_tab }
import ../bench { counts, is_warned, states }
import ../rules/sample

with test_tabs

test "the warning outlasts a press and a reload, and comes back with the sample" {
  tab = open_tab("/")
  tab.press("space")
  tab.reload()
  expect is_warned(tab) and states(tab)[0] == "Developing 7:59"
  tab.click("Start my own")
  expect tab.is_visible("Remove every tank and bottle?")
  tab.click("Remove them")
  expect tab.is_visible("The bench is clear") and not is_warned(tab)
  tab.press("ctrl+z")
  expect is_warned(tab) and states(tab)[0] == "Developing 7:59"
}

test "the sample gives way to an empty board, for good" {
  tab = open_tab("/")
  tab.click("Start my own")
  tab.reload()
  expect tab.is_visible("The bench is clear") and not tab.is_visible("Start my own")
}

test "a sample that's kept loses its warning for good, and nothing else" {
  tab = open_tab("/")
  tab.press("space")
  tab.click("Keep this board")
  tab.reload()
  expect not is_warned(tab) and states(tab)[0] == "Developing 7:59"
  expect counts(tab)[0] == "4 of 10 rolls treated"
}

test "whatever is done to the sample, its warning stays until it's kept or emptied" {
  set_time_limit(120s)
  tab = open_tab("/")
  (clicks, typing) = each<(List<Text>, (Text, Text)?)>(
    (["Tank 1: Pour the developer"], none),
    (["More for tank 2", "Take off the board"], none),
    (["More for Rapid fixer", "Mix a fresh batch"], none),
    (["More for tank 2", "Edit the card"], ("Stop time", "0:45")),
    (["More for Rapid fixer", "Edit the bottle"], ("Name", "Hypam")),
    (["Settings", "Your pace"], (css("#leeway"), "8")),
  )

  for label in clicks { tab.click(label) }
  if typing is some((field, text)) {
    tab.type(field, text)
    tab.click("Save")
  }

  tab.reload()
  expect is_warned(tab)
  changed = tab.screen()
  for label in each<List<Text>>(
    ["Keep this board"],
    ["Start my own", "Remove them"],
    ["Settings", "Empty the board", "Remove them"],
  ) {
    expect is_warned(tab)
    tab.click(label)
  }

  expect not is_warned(tab)
  tab.click("Undo")
  expect tab.screen().replace("[Redo]", "[Redo, disabled]") == changed
  tab.click("Redo")
  tab.reload()
  expect not is_warned(tab)
}

test "\"Start my own\" removes no change without a yes, even one that this tab hadn't heard of" {
  tab = open_tab("/")
  var started = sample.evening()
  started.pour(1, 0)
  theirs = json.encode(started)
  tab.store(:unsent, "board", theirs, is_heard: false)
  tab.click("Start my own")
  expect tab.stored(:unsent, "board") == theirs
  tab.click("Cancel")
  expect tab.stored(:unsent, "board") == theirs
}

test "a form that covers the warning gives its own, beside the sample's cue" {
  (tab, is_kept) = (open_tab("/"), each(false, true))
  tab.press("space")
  if is_kept { tab.click("Keep this board") }
  tab.click("Add a tank")
  expect tab.has_text(css("dialog"), "This is a sample evening.") == not is_kept
}
