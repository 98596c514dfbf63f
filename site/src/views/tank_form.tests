import test_tabs { css, open_tab }
import ../bench {
  choose, open_board, open_card_form, open_pace_form, open_tanks, out_of_date, set_tank_volume,
}
import ../rules/fixtures { bottled_card, developer, sharing, stocked_board }

with test_tabs

test "a card is saved only once it has an owner and a readable time" {
  tab = open_tanks(0)
  tab.click("Add a tank")
  tab.click("Save")
  expect tab.is_visible("Say whose each roll is.")
  tab.type("Member for roll 1", " Ines ")
  tab.type("Develop time", "7.30")
  tab.click("Save")
  expect tab.is_visible("Develop needs a time such as 7:30, from 0:05 to 240:00.")
  tab.type("Develop time", "7:30")
  for _ in 0..2 { tab.click("Add a roll") }
  tab.click("Remove roll 3")
  tab.click("Save")
  expect tab.texts(css("article h3, .films")) == ["Ines", "2 rolls"]
  expect tab.texts(css("article time")) == ["7:30", "1:00", "5:00", "10:00"]
}

test "a card that would overfill a bottle is refused, until it's made one-shot" {
  tab = open_tab("/")
  open_card_form(tab, 3)
  for _ in 0..4 { tab.click("Add a roll") }
  tab.click("Save")
  expect tab.is_visible("ID-11 stock is good for 10 rolls, and that would give it 11.")
  tab.type("Develop bottle", "One-shot")
  tab.click("Save")
  expect tab.is_visible("Citric stop is good for 15 rolls, and that would give it 18.")
  tab.type("Stop bottle", "One-shot")
  tab.click("Save")
  expect tab.texts(css("article li[data-bath=develop] time"))[2] == "7:00"
}

test "a card can't be saved with a bottle that another tab has discarded" {
  (tab, other) = (open_board(stocked_board()), open_tab("/"))
  tab.click("Add a tank")
  tab.type("Member for roll 1", "Ines")
  tab.type("Develop time", "7:30")
  tab.type("Fix bottle", "Rapid (17 free)")
  choose(other, "Rapid", "Discard")
  tab.click("Save")
  expect tab.is_visible("That fixer is no longer on the shelf. Choose another, or one-shot.")
  tab.type("Fix bottle", "One-shot")
  tab.click("Save")
  expect tab.texts(css("article li[data-bath=fix] small")) == ["one-shot"]
}

test "a new card borrows the last tank's bottles, unless they've been discarded" {
  var board = stocked_board()
  board.add_card(bottled_card(1))
  board.pour(1, 0)
  board.remove_bottle(developer)
  tab = open_board(board)
  tab.click("Add a tank")
  tab.type("Member for roll 1", "Ines")
  tab.type("Develop time", "7:30")
  tab.click("Save")
  expect tab.texts(css("article li[data-bath=develop] small")) == ["a discarded bottle", "one-shot"]
  expect tab.texts(css("article li[data-bath=fix] small")) == ["Rapid", "Rapid"]
}

test "the shaking that's chosen on a card is planned, and outlasts an edit" {
  tab = open_tanks(1)
  for (field, text) in [
    ("Shaking in the developer", "10 s every 3 minutes"),
    ("Stop time", "0:45"),
  ] {
    open_card_form(tab, 1)
    tab.type(field, text)
    tab.click("Save")
    expect tab.texts(css(".preview li"))[0] == "1 Shake in 3:00"
  }
}

test "a new card has no developing time, and each bath offers only its own bottles" {
  tab = open_tab("/")
  tab.click("Add a tank")
  expect tab.value("Develop time") == "" and tab.value("Fix time") == "4:00"
  expect tab.texts(css(".step[data-bath=fix] option")) == ["One-shot", "Rapid fixer (9 free)"]
}

test "a developer that would be over before it has been poured is refused" {
  tab = open_tanks(1)
  open_card_form(tab, 1)
  tab.type("Develop time", "0:24")
  tab.click("Save")
  expect tab.is_visible("Tank 1's developing time is shorter than a pour and its leeway.")
  tab.type("Develop time", "0:25")
  tab.click("Save")
  open_pace_form(tab)
  tab.type(css("#leeway"), "6")
  tab.click("Save")
  expect tab.is_visible("Tank 1's developing time is shorter than a pour and its leeway.")
}

test "a card's form doesn't replace another member's tank that has since taken its number" {
  (tab, other) = (open_tanks(1), open_tab("/"))
  open_card_form(tab, 1)
  choose(other, "tank 1", "Take off the board")
  other.click("Add a tank")
  other.type("Member for roll 1", "Ines")
  other.type("Develop time", "7:30")
  other.click("Save")
  tab.click("Save")
  expect tab.texts(css("article h3")) == ["Ines"]
  expect tab.is_visible(out_of_date)
}

test "a card shows its tank's volume, which is 100 to 5000 ml or blank, and isn't borrowed" {
  tab = open_board(sharing([], [500]))
  (text, shown) =
    each<(Text, List<Text>)>(("100", ["100 ml tank"]), ("5000", ["5000 ml tank"]), ("", []))
  open_card_form(tab, 1)
  expect tab.value("Tank volume in ml") == "500"
  tab.click("Cancel")
  set_tank_volume(tab, 1, text)
  expect tab.texts(css(".volume")) == shown
  tab.click("Add a tank")
  expect tab.value("Tank volume in ml") == ""
}

test "any other volume is refused, and so is one that its bottle couldn't fill" {
  tab = open_board(sharing([:develop], [500, 500]))
  (text, message) = each(
    ("99", "A tank's volume is 100 to 5000 ml."),
    ("5001", "A tank's volume is 100 to 5000 ml."),
    ("500.5", "“500.5” isn't a whole number."),
    ("1001", "A 1001 ml tank can't be filled from 1000 ml of ID-11."),
  )

  set_tank_volume(tab, 2, text)
  expect tab.texts(css("dialog [role=alert]")) == [message]
  expect tab.texts(css(".volume")) == ["500 ml tank", "500 ml tank"]
}
