import test_tabs { BrowserTab, css, open_tab }
import ../bench {
  choose, counts, open_board, open_bottle_form, open_card_form, open_tanks, out_of_date,
  set_bottle_volume,
}
import ../rules/fixtures { sharing, stocked_board }

with test_tabs

test "a new bottle needs a capacity, and can be discarded while it's unused" {
  tab = open_tab("/")
  tab.click("Add a bottle")
  tab.type("Name", "Xtol")
  tab.click("Save")
  expect tab.is_visible("Fill in every field.")
  tab.type("Capacity in rolls", "15")
  tab.click("Save")
  expect tab.texts(css(".promised"))[3] == "0 reserved, 15 free"
  choose(tab, "Xtol", "Discard")
  expect tab.count(css(".promised")) == 3
}

test "a new bottle's chemical, count and adjustment all reach the card that uses it" {
  tab = open_tanks(1)
  tab.click("Add a bottle")
  for (field, text) in [
    ("Name", "Hypam"),
    ("Holds", "fixer"),
    ("Capacity in rolls", "20"),
    ("Rolls treated so far", "7"),
    ("Add this % to the time", "25"),
    ("After every so many rolls", "3"),
  ] {
    tab.type(field, text)
  }

  tab.click("Save")
  open_card_form(tab, 1)
  tab.type("Fix bottle", "Hypam (13 free)")
  tab.click("Save")
  expect tab.texts(css("article time")) == ["4:00", "1:00", "4:30", "5:00"]
  expect tab.attribute(css("article em"), "data-tip")
    == "3:00 supplied, plus 1:30 for a used bottle"
}

test "a bottle's form says what's wrong with a number" {
  tab = open_board(stocked_board())
  open_bottle_form(tab, "Rapid")
  (field, text, message) = each(
    ("Capacity in rolls", "0", "A capacity is 1 to 999 rolls."),
    ("Rolls treated so far", "-1", "A count is 0 to 999 rolls."),
    ("Add this % to the time", "101", "Add 0 to 100 percent."),
    ("Add this % to the time", "12.5", "“12.5” isn't a whole number."),
    ("After every so many rolls", "1000", "Add it after every 1 to 999 rolls."),
  )

  tab.type(field, text)
  tab.click("Save")
  expect tab.texts(css("dialog [role=alert]")) == [message]
}

// Opens the form for the developer, which has had 2 rolls, and then pours 2 more in another tab.
fn edit_during_a_pour() -> BrowserTab {
  (editor, other) = (open_tab("/"), open_tab("/"))
  open_bottle_form(editor, "ID-11 stock")
  other.press("1")
  editor
}

test "renaming a bottle keeps the rolls that another tab has poured meanwhile" {
  tab = edit_during_a_pour()
  tab.type("Name", "ID-11, March")
  tab.click("Save")
  expect tab.is_visible("ID-11, March")
  expect tab.texts(css(".rule"))[0] == "+10% per 2 rolls, now +20%"
  expect counts(tab)[0] == "4 of 10 rolls treated"
}

test "a corrected count is refused if a pour has overtaken it, and taken on a second look" {
  tab = edit_during_a_pour()
  tab.type("Rolls treated so far", "3")
  tab.click("Save")
  expect tab.is_visible(out_of_date)
  tab.click("Cancel")
  expect counts(tab)[0] == "4 of 10 rolls treated"
  open_bottle_form(tab, "ID-11 stock")
  tab.type("Rolls treated so far", "5")
  tab.click("Save")
  expect counts(tab)[0] == "5 of 10 rolls treated"
}

fn saved_volume(tab: BrowserTab) -> Text {
  tab.reload()
  open_bottle_form(tab, "ID-11")
  tab.value("Volume in ml")
}

test "a bottle's volume is 100 to 20000 ml, or blank" {
  (tab, text) = (open_board(sharing([:develop], [none])), each("100", "20000", ""))
  set_bottle_volume(tab, "ID-11", text)
  expect saved_volume(tab) == text
}

test "any other volume is refused, and so is one that wouldn't fill a tank" {
  tab = open_board(sharing([:develop], [500, 500]))
  (text, message) = each(
    ("99", "A bottle's volume is 100 to 20000 ml."),
    ("20001", "A bottle's volume is 100 to 20000 ml."),
    ("500.5", "“500.5” isn't a whole number."),
    ("499", "A 500 ml tank can't be filled from 499 ml of ID-11."),
  )

  set_bottle_volume(tab, "ID-11", text)
  expect tab.texts(css("dialog [role=alert]")) == [message]
  expect saved_volume(tab) == "1000"
}

test "a bottle's form gives one problem at a time, its own before the board's, until it's saved" {
  tab = open_board(sharing([:develop], [600, 600]))
  open_bottle_form(tab, "ID-11")
  for (capacity, volume, problem) in [
    ("0", "99", "A capacity is 1 to 999 rolls."),
    ("1", "99", "A bottle's volume is 100 to 20000 ml."),
    ("1", "599", "ID-11 is good for 1 roll, and that would give it 2."),
    ("2", "599", "A 600 ml tank can't be filled from 599 ml of ID-11."),
  ] {
    tab.type("Capacity in rolls", capacity)
    tab.type("Volume in ml", volume)
    tab.click("Save")
    expect tab.texts(css("dialog [role=alert]")) == [problem]
  }

  tab.type("Volume in ml", "600")
  tab.click("Save")
  expect tab.count(css("dialog")) == 0
  expect tab.texts(css(".promised, .out")) == ["2 reserved, 0 free", "0 of 600 ml out"]
}
