// Boards that earlier versions saved, and boards that can't be read.
import json
import test_tabs { css, open_tab }
import ./bench { add_minute, is_warned, open_bottle_form, open_pace_form, open_saved, states }
import ./rules/board { Board }

with test_tabs

// The first version saved this. Both tanks name a discarded fixer, and tank 1 is developing.
const first_board: Str = embed "first_board.json"

// The second saved this, with a leeway of 30. Its one plain tank starts as a test's clock does.
const second_board: Str = embed "second_board.json"

// The third saved this, before there were volumes. Its two tanks share both bottles, and tank 1
// starts as a test's clock does.
const third_board: Str = embed "third_board.json"

test "a board that was saved with a discarded bottle opens with that bath one-shot" {
  tab = open_saved(first_board)
  expect tab.texts(css("article li[data-bath=fix] small")) == ["one-shot", "one-shot"]
  expect tab.texts(css("article li[data-bath=develop] small")) == ["ID-11", "ID-11"]
  expect tab.texts(css(".count, .promised")) == ["2 of 6 rolls treated", "1 reserved, 3 free"]
}

test "the first version's leeway is read as 10 at most too, and its started tank keeps its own" {
  board = json.decode_saved<Board>(
    first_board.replace(`{"pace":{"pour_seconds":20,"leeway":5}`, `{"pace":{"leeway":30}`)
  )

  expect board.pace.leeway == 10 and board.started.runs[0].pace.leeway == 5
  expect board.started.runs[0].pours.map(pour => pour.from) == [0, 264, 324, 504, 804]
}

test "a board that was saved with a leeway of 30 opens with 10, and its tank keeps its times" {
  tab = open_saved(second_board)
  open_pace_form(tab)
  expect tab.value(css("#leeway")) == "10" and states(tab) == ["Developing 4:00"]
}

test "a board that was saved before there were volumes opens with none, and keeps its times" {
  tab = open_saved(third_board)
  expect states(tab) == ["Developing 4:24", "Starts at 9:09 AM, in 9:01"]
  expect tab.count(css(".volume, .out")) == 0
  tab.reload()
  open_bottle_form(tab, "ID-11")
  expect tab.value("Volume in ml") == ""
}

test "a tank that an earlier version started can have a minute more" {
  tab = open_saved(third_board)
  add_minute(tab, 1)
  tab.reload()
  expect states(tab)[0] == "Developing 5:24"
}

test "a board that an earlier version saved is the volunteer's own" {
  tab = open_saved(each(first_board, second_board))
  expect not is_warned(tab) and tab.texts(css("article .current b")) == ["Develop"]
}

test "\"Start my own\" removes no such board without a yes, though this tab hadn't heard of it" {
  tab = open_tab("/")
  tab.store(:unsent, "board", second_board, is_heard: false)
  tab.click("Start my own")
  expect tab.stored(:unsent, "board") == second_board
  tab.click("Cancel")
  expect tab.stored(:unsent, "board") == second_board
}

test "a saved board that breaks a rule is set aside, and the page says so" {
  (sound, broken) = each((`"capacity":6`, `"capacity":2`), (`"number":2`, `"number":1`))
  tab = open_saved(first_board.replace(sound, broken))
  expect tab.has_text(css("main"), "Your saved board couldn't be read.")
}

test "the sample that stands in for an unreadable board keeps its warning too" {
  tab = open_saved("?")
  tab.press("space")
  tab.reload()
  expect is_warned(tab)
}
