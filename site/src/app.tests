import json
import test_tabs { css, open_tab, role, wait }
import ./bench { open_board, open_tanks, out_of_date }
import ./rules/baths { Pace }
import ./rules/board { Board }
import ./rules/bottle { Bottle }
import ./rules/fixtures { bottled_card, plain_card, stocked_board }

with test_tabs

test "a newcomer sees a sample evening, with each bottle's adjustment applied" {
  tab = open_tab("/")
  expect tab.texts(css("article h3")) == ["Ada", "Ben & Noor", "Kenji", "Marta"]
  expect tab.texts(css(".films"))
    == ["2 × HP5 Plus", "2 × FP4 Plus", "1 × Tri-X 400", "1 × Fomapan 100"]

  // The developer will have had 2, 4 and 6 rolls, and the fixer 9, 11, 13 and 14.
  expect tab.texts(css("article li[data-bath=develop] time")) == ["7:59", "10:00", "9:06", "20:00"]
  expect tab.texts(css("article li[data-bath=develop] em")) == ["7:15 →", "8:20 →", "7:00 →"]
  expect tab.texts(css("article li[data-bath=fix] time")) == ["4:00", "4:00", "5:00", "5:00"]
}

test "random clicks and keys don't break the page, or save a board that can't be read" {
  set_time_limit(120s)
  tab = open_tab("/")
  tab.run_random_steps(60)
  tab.reload()
  expect not tab.has_text(css("main"), "Your saved board couldn't be read.")
}

// Tank 1 is developing and tank 2 waits. Each version has its own cards, bottle name and pace.
fn version(number: Size) -> Board {
  var board = stocked_board()
  board.set_pace(Pace { pour_seconds: 20 + number })
  board.revise_bottle(copy board.bottles[1], Bottle { ..board.bottles[1], name: "Rapid {number}" })
  board.set_waiting([bottled_card(1, rolls: number), plain_card(2, rolls: number)])
  board.pour(1, Clock.now().ms() / 1000)
  board
}

test "no form or question changes something that another tab has replaced since it opened" {
  (opening, answer) = each<(List<Text>, Text)>(
    (["More for tank 2", "Edit the card"], "Save"),
    (["More for Rapid 1", "Edit the bottle"], "Save"),
    (["Settings", "Your pace"], "Save"),
    (["More for tank 1", "Take off the board"], "Stop timing it"),
    (["Tank 1: Pour the stop bath"], "Move it on"),
  )

  tab = open_board(version(1))
  wait(30s)
  for label in opening { tab.click(label) }
  theirs = json.encode(version(2))
  tab.store(:unsent, "board", theirs, is_heard: each(true, false))
  tab.click(answer)
  expect tab.stored(:unsent, "board") == theirs
  expect tab.is_visible(out_of_date)
}

test "whatever a tab showed, a second after a save that it didn't hear of it's like a new one" {
  tab = if each(true, false) { open_tab("/") } else { open_tanks(2) }
  tab.store(
    :unsent,
    "board",
    json.encode(each(Board(), stocked_board(), version(1))),
    is_heard: false,
  )
  wait(1s)
  expect tab.screen() == open_tab("/").screen()
}

test "the keyboard can find out why a bath's time was changed" {
  tab = open_tab("/")
  tab.focus("More for tank 1")
  tab.press("tab")
  wait(1s)
  expect tab.texts(role(:tooltip)) == ["7:15 supplied, plus 0:44 for a used bottle"]
}

test "whatever has a tooltip can take the focus" {
  expect open_tab("/").count(css("[data-tip]:not(button):not([tabindex])")) == 0
}
