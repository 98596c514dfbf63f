// Keeping the board in the browser, where two tabs may share it.
import json
import test_tabs { css, open_tab, wait }
import ./bench { open_board, open_tanks, out_of_date, pour_after, start_tank_unheard, states }
import ./rules/baths { Pace }
import ./rules/board { Board }
import ./rules/bottle { Bottle }
import ./rules/fixtures { bottled_card, plain_card, stocked_board }

with test_tabs

test "the countdown survives a reload" {
  tab = open_tanks(1)
  tab.press("space")
  wait(100s)
  tab.reload()
  expect states(tab) == ["Developing 2:20"]
}

test "when storage is full, the page says so and goes on timing the film" {
  tab = open_tanks(1)
  tab.set_storage_full(true)
  pour_after(tab, [0s, 4m])
  expect tab.has_text(css("body"), "Your changes couldn't be saved on this device.")
  wait(10s)
  expect states(tab) == ["Stopping 0:50"]
}

test "a tab that wakes up shows the film that another tab has started" {
  tab = open_tanks(1)
  tab.hide()
  start_tank_unheard(tab)
  tab.show()
  wait(1s)
  expect tab.texts(css("article .current b")) == ["Develop"]
}

// Tank 1 is developing and tank 2 waits. Each version has its own cards, bottle name and pace.
fn version(number: Size) -> Board {
  var board = stocked_board()
  board.set_pace(Pace { pour_seconds: 20 + number })
  board.revise_bottle(copy board.bottles[1], Bottle { ..board.bottles[1], name: "Rapid {number}" })
  board.set_waiting([bottled_card(1, rolls: number), plain_card(2, rolls: number)])
  board.pour(1, Clock.now().ms() / 1000)
  board
}

test "no form or question changes something that another tab has replaced since it opened" {
  (opening, answer) = each<(List<Text>, Text)>(
    (["More for tank 2", "Edit the card"], "Save"),
    (["More for Rapid 1", "Edit the bottle"], "Save"),
    (["Settings", "Your pace"], "Save"),
    (["More for tank 1", "Take off the board"], "Stop timing it"),
    (["Tank 1: Pour the stop bath"], "Move it on"),
  )

  tab = open_board(version(1))
  wait(30s)
  for label in opening { tab.click(label) }
  theirs = json.encode(version(2))
  tab.store(:unsent, "board", theirs, is_heard: each(true, false))
  tab.click(answer)
  expect tab.stored(:unsent, "board") == theirs
  expect tab.is_visible(out_of_date)
}

test "whatever a tab showed, a second after a save that it didn't hear of it's like a new one" {
  tab = if each(true, false) { open_tab("/") } else { open_tanks(2) }
  tab.store(
    :unsent,
    "board",
    json.encode(each(Board(), stocked_board(), version(1))),
    is_heard: false,
  )
  wait(1s)
  expect tab.screen() == open_tab("/").screen()
}
