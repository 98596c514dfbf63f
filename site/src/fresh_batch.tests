// What the page does when the volunteer chooses "Mix a fresh batch".
import test_tabs { css, open_tab, wait }
import ./bench { counts, cue, mix_fresh, open_board, pour_after, start_tank_unheard, states }
import ./rules/bottle { Bottle, BottleId }
import ./rules/fixtures { plain_bottle, sharing }

with test_tabs

test "a fresh batch clears one bottle's count" {
  tab = open_tab("/")
  mix_fresh(tab, "Citric stop")
  expect counts(tab) == ["2 of 10 rolls treated", "0 of 15 rolls treated", "9 of 24 rolls treated"]
}

test "a fresh batch shortens only the tanks that haven't started" {
  tab = open_tab("/")
  pour_after(tab, [0s, 479s])
  mix_fresh(tab, "ID-11 stock")
  expect tab.texts(css("article li[data-bath=develop] time")) == ["7:59", "8:20", "7:42", "20:00"]
}

const developer_is_out = "Tank 1 still has ID-11 in it. Drain it before you mix a fresh batch."

test "a fresh batch is refused until the developer that's in a tank has been drained" {
  tab = open_board(sharing([:develop], [600, 600]))
  tab.press("space")
  wait(30s)
  before = tab.stored(:unsent, "board")
  mix_fresh(tab, "ID-11")
  expect counts(tab) == ["1 of 20 rolls treated"] and tab.is_visible(developer_is_out)
  expect tab.stored(:unsent, "board") == before
  pour_after(tab, [210s])
  wait(10s)
  mix_fresh(tab, "ID-11")
  expect counts(tab) == ["0 of 20 rolls treated"]
}

test "a bottle with no volume is refused too, but not one that the tank has yet to reach" {
  var board = sharing([:develop, :fix], [none], holds: none)
  for seen in copy board.bottles { board.revise_bottle(seen, Bottle { ..seen, treated: 3 }) }
  tab = open_board(board)
  tab.press("space")
  wait(30s)
  for name in ["ID-11", "Rapid"] { mix_fresh(tab, name) }
  expect counts(tab) == ["4 of 20 rolls treated", "0 of 20 rolls treated"]
  expect tab.count(css(".toast")) == 1 and tab.is_visible(developer_is_out)
}

test "a tank that's in one developer doesn't hold up a fresh batch of another" {
  var board = sharing([:develop], [600])
  id = BottleId { bath: :develop, serial: 2 }
  board.add_bottle(Bottle { ..plain_bottle(:develop), id, name: "Xtol", treated: 5 })
  tab = open_board(board)
  tab.press("space")
  wait(30s)
  mix_fresh(tab, "Xtol")
  expect counts(tab) == ["1 of 20 rolls treated", "0 of 20 rolls treated"]
  expect tab.texts(css(".out")) == ["600 of 1000 ml out", "0 of 1000 ml out"]
  tab.click("Add a tank")
  expect tab.texts(css(".step[data-bath=develop] option"))
    == ["One-shot", "ID-11 (19 free)", "Xtol (20 free)"]
}

test "a tank that's stopping in water doesn't hold up a fresh stop bath" {
  tab = open_board(sharing([:stop], [600, 600]))
  pour_after(tab, [0s, 85s, 155s, 85s])
  expect cue(tab).has("Citric stop is short. Use water.")
  wait(5s)
  mix_fresh(tab, "Citric stop")
  expect counts(tab) == ["2 of 20 rolls treated"]
  expect tab.is_visible(
    "Tank 1 still has Citric stop in it. Drain it before you mix a fresh batch."
  )
  pour_after(tab, [15s])
  wait(5s)
  mix_fresh(tab, "Citric stop")
  expect counts(tab) == ["0 of 20 rolls treated"]
  expect states(tab) == ["Fixing 2:55", "Stopping 0:35"]
}

test "a fresh batch is refused for a start that this tab hadn't heard of" {
  tab = open_board(sharing([:develop], [600]))
  start_tank_unheard(tab)
  mix_fresh(tab, "ID-11")
  expect counts(tab) == ["1 of 20 rolls treated"] and tab.is_visible(developer_is_out)
}
