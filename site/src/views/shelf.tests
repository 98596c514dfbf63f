import test_tabs { css, open_tab, wait }
import ../bench {
  choose, counts, open_board, open_bottle_form, pour_after, set_bottle_volume, states,
}
import ../rules/card { Card, TankVolume }
import ../rules/fixtures { bottled_card, sharing, stocked_board }

with test_tabs

test "a pour turns a bottle's reserved rolls into treated ones" {
  tab = open_tab("/")
  expect tab.texts(css(".promised"))
    == ["5 reserved, 3 free", "6 reserved, 1 free", "6 reserved, 9 free"]
  tab.press("space")
  expect counts(tab) == ["4 of 10 rolls treated", "8 of 15 rolls treated", "9 of 24 rolls treated"]
  expect tab.texts(css(".promised"))[0] == "3 reserved, 3 free"
  expect tab.texts(css(".rule"))[0] == "+10% per 2 rolls, now +20%"
  expect tab.attribute(css("[data-bath=develop] .free"), "height") == "16"
}

test "a bottle that's promised to tanks can't shrink or be discarded" {
  tab = open_tab("/")
  open_bottle_form(tab, "Citric stop")
  tab.type("Capacity in rolls", "13")
  tab.click("Save")
  expect tab.is_visible("Citric stop is good for 13 rolls, and that would give it 14.")
  tab.click("Cancel")
  choose(tab, "Citric stop", "Discard")
  expect tab.is_visible("A tank on the board still needs Citric stop.")
}

test "a tank that's overtaken gets the time for the fixer as it finds it" {
  var board = stocked_board()
  board.set_waiting([Card { ..bottled_card(1, develop: 1000), rhythm: :still }, bottled_card(2)])
  tab = open_board(board)

  // Tank 2 is done before tank 1 leaves its developer, and its roll is the fixer's fourth.
  pour_after(tab, [0s, 25s, 288s, 60s, 225s, 300s, 202s])
  expect tab.texts(css(".rule"))[1] == "+25% per 4 rolls, now +25%"
  pour_after(tab, [60s])
  expect states(tab)[0] == "Fixing 3:45"
}

test "a tank has its volume out, or the whole bottle, until it's moved on or taken off" {
  (volume, out) = each<(TankVolume?, Int)>((600, 600), (none, 1000))
  tab = open_board(sharing([:develop, :stop], [volume]))
  expect tab.texts(css(".out")) == ["0 of 1000 ml out", "0 of 1000 ml out"]
  tab.press("space")
  wait(10m)
  expect tab.texts(css(".out")) == ["{out} of 1000 ml out", "0 of 1000 ml out"]
  tab.press("space")
  expect tab.texts(css(".out")) == ["0 of 1000 ml out", "{out} of 1000 ml out"]
  for label in ["More for tank 1", "Take off the board", "Stop timing it"] { tab.click(label) }
  expect tab.texts(css(".out")) == ["0 of 1000 ml out", "0 of 1000 ml out"]
}

test "a volume can be corrected to less than is out, which moves no started tank" {
  tab = open_board(sharing([:develop], [500, 500]))
  pour_after(tab, [0s, 25s])
  set_bottle_volume(tab, "ID-11", "400")
  if each(false, true) { tab.reload() }
  expect tab.texts(css(".out")) == ["1000 of 400 ml out"]
  expect states(tab) == ["Developing 3:35", "Developing 4:00"]
}
