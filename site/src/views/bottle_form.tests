import test_tabs { BrowserTab, css }
import ../bench { open_board, open_bottle_form, set_bottle_volume }
import ../rules/fixtures { sharing }

with test_tabs

fn saved_volume(tab: BrowserTab) -> Text {
  tab.reload()
  open_bottle_form(tab, "ID-11")
  tab.value("Volume in ml")
}

test "a bottle's volume is 100 to 20000 ml, or blank" {
  (tab, text) = (open_board(sharing([:develop], [none])), each("100", "20000", ""))
  set_bottle_volume(tab, "ID-11", text)
  expect saved_volume(tab) == text
}

test "any other volume is refused, and so is one that wouldn't fill a tank" {
  tab = open_board(sharing([:develop], [500, 500]))
  (text, message) = each(
    ("99", "A bottle's volume is 100 to 20000 ml."),
    ("20001", "A bottle's volume is 100 to 20000 ml."),
    ("500.5", "“500.5” isn't a whole number."),
    ("499", "A 500 ml tank can't be filled from 499 ml of ID-11."),
  )

  set_bottle_volume(tab, "ID-11", text)
  expect tab.texts(css("dialog [role=alert]")) == [message]
  expect saved_volume(tab) == "1000"
}
