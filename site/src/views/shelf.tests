import test_tabs { BrowserTab, css, open_tab, wait }
import ../bench {
  choose, counts, open_board, open_bottle_form, open_card_form, open_tanks, out_of_date, pour_after,
  set_bottle_volume, states,
}
import ../rules/card { Card, TankVolume }
import ../rules/fixtures { bottled_card, sharing, stocked_board }

with test_tabs

test "a pour turns a bottle's reserved rolls into treated ones" {
  tab = open_tab("/")
  expect tab.texts(css(".promised"))
    == ["5 reserved, 3 free", "6 reserved, 1 free", "6 reserved, 9 free"]
  tab.press("space")
  expect counts(tab) == ["4 of 10 rolls treated", "8 of 15 rolls treated", "9 of 24 rolls treated"]
  expect tab.texts(css(".promised"))[0] == "3 reserved, 3 free"
  expect tab.texts(css(".rule"))[0] == "+10% per 2 rolls, now +20%"
  expect tab.attribute(css("[data-bath=develop] .free"), "height") == "16"
}

test "a bottle that's promised to tanks can't shrink or be discarded" {
  tab = open_tab("/")
  open_bottle_form(tab, "Citric stop")
  tab.type("Capacity in rolls", "13")
  tab.click("Save")
  expect tab.is_visible("Citric stop is good for 13 rolls, and that would give it 14.")
  tab.click("Cancel")
  choose(tab, "Citric stop", "Discard")
  expect tab.is_visible("A tank on the board still needs Citric stop.")
}

test "a new bottle needs a capacity, and can be discarded while it's unused" {
  tab = open_tab("/")
  tab.click("Add a bottle")
  tab.type("Name", "Xtol")
  tab.click("Save")
  expect tab.is_visible("Fill in every field.")
  tab.type("Capacity in rolls", "15")
  tab.click("Save")
  expect tab.texts(css(".promised"))[3] == "0 reserved, 15 free"
  choose(tab, "Xtol", "Discard")
  expect tab.count(css(".promised")) == 3
}

// Opens the form for the developer, which has had 2 rolls, and then pours 2 more in another tab.
fn edit_during_a_pour() -> BrowserTab {
  (editor, other) = (open_tab("/"), open_tab("/"))
  open_bottle_form(editor, "ID-11 stock")
  other.press("1")
  editor
}

test "renaming a bottle keeps the rolls that another tab has poured meanwhile" {
  tab = edit_during_a_pour()
  tab.type("Name", "ID-11, March")
  tab.click("Save")
  expect tab.is_visible("ID-11, March")
  expect tab.texts(css(".rule"))[0] == "+10% per 2 rolls, now +20%"
  expect counts(tab)[0] == "4 of 10 rolls treated"
}

test "a corrected count is refused if a pour has overtaken it, and taken on a second look" {
  tab = edit_during_a_pour()
  tab.type("Rolls treated so far", "3")
  tab.click("Save")
  expect tab.is_visible(out_of_date)
  tab.click("Cancel")
  expect counts(tab)[0] == "4 of 10 rolls treated"
  open_bottle_form(tab, "ID-11 stock")
  tab.type("Rolls treated so far", "5")
  tab.click("Save")
  expect counts(tab)[0] == "5 of 10 rolls treated"
}

test "a new bottle's chemical, count and adjustment all reach the card that uses it" {
  tab = open_tanks(1)
  tab.click("Add a bottle")
  for (field, text) in [
    ("Name", "Hypam"),
    ("Holds", "fixer"),
    ("Capacity in rolls", "20"),
    ("Rolls treated so far", "7"),
    ("Add this % to the time", "25"),
    ("After every so many rolls", "3"),
  ] {
    tab.type(field, text)
  }

  tab.click("Save")
  open_card_form(tab, 1)
  tab.type("Fix bottle", "Hypam (13 free)")
  tab.click("Save")
  expect tab.texts(css("article time")) == ["4:00", "1:00", "4:30", "5:00"]
  expect tab.attribute(css("article em"), "data-tip")
    == "3:00 supplied, plus 1:30 for a used bottle"
}

test "a tank that's overtaken gets the time for the fixer as it finds it" {
  var board = stocked_board()
  board.set_waiting([Card { ..bottled_card(1, develop: 1000), rhythm: :still }, bottled_card(2)])
  tab = open_board(board)

  // Tank 2 is done before tank 1 leaves its developer, and its roll is the fixer's fourth.
  pour_after(tab, [0s, 25s, 288s, 60s, 225s, 300s, 202s])
  expect tab.texts(css(".rule"))[1] == "+25% per 4 rolls, now +25%"
  pour_after(tab, [60s])
  expect states(tab)[0] == "Fixing 3:45"
}

test "a bottle's form says what's wrong with a number" {
  tab = open_board(stocked_board())
  open_bottle_form(tab, "Rapid")
  (field, text, message) = each(
    ("Capacity in rolls", "0", "A capacity is 1 to 999 rolls."),
    ("Rolls treated so far", "-1", "A count is 0 to 999 rolls."),
    ("Add this % to the time", "101", "Add 0 to 100 percent."),
    ("Add this % to the time", "12.5", "“12.5” isn't a whole number."),
    ("After every so many rolls", "1000", "Add it after every 1 to 999 rolls."),
  )

  tab.type(field, text)
  tab.click("Save")
  expect tab.texts(css("dialog [role=alert]")) == [message]
}

test "a tank has its volume out, or the whole bottle, until it's moved on or taken off" {
  (volume, out) = each<(TankVolume?, Int)>((600, 600), (none, 1000))
  tab = open_board(sharing([:develop, :stop], [volume]))
  expect tab.texts(css(".out")) == ["0 of 1000 ml out", "0 of 1000 ml out"]
  tab.press("space")
  wait(10m)
  expect tab.texts(css(".out")) == ["{out} of 1000 ml out", "0 of 1000 ml out"]
  tab.press("space")
  expect tab.texts(css(".out")) == ["0 of 1000 ml out", "{out} of 1000 ml out"]
  for label in ["More for tank 1", "Take off the board", "Stop timing it"] { tab.click(label) }
  expect tab.texts(css(".out")) == ["0 of 1000 ml out", "0 of 1000 ml out"]
}

test "a volume can be corrected to less than is out, which moves no started tank" {
  tab = open_board(sharing([:develop], [500, 500]))
  pour_after(tab, [0s, 25s])
  set_bottle_volume(tab, "ID-11", "400")
  if each(false, true) { tab.reload() }
  expect tab.texts(css(".out")) == ["1000 of 400 ml out"]
  expect states(tab) == ["Developing 3:35", "Developing 4:00"]
}
