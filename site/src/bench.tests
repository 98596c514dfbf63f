// A small evening in round numbers, and the questions that the page's tests share.
import json
import test_tabs { BrowserTab, css, open_tab, wait }
import ./rules/board { Board }
import ./rules/fixtures { plain_card }

// The first version saved this. Both tanks name a discarded fixer, and tank 1 is developing.
pub const first_board: Str = embed "first_board.json"

// The second saved this, with a leeway of 30. Its one plain tank starts as a test's clock does.
pub const second_board: Str = embed "second_board.json"

// The third saved this, before there were volumes. Its two tanks share both bottles, and tank 1
// starts as a test's clock does.
pub const third_board: Str = embed "third_board.json"

pub fn open_saved(text: Str, browser: Str = "tab") -> BrowserTab {
  tab = open_tab("/", browser: browser)
  tab.store(:unsent, "board", text)
  tab.reload()
  tab
}

pub fn open_board(board: Board) -> BrowserTab { open_saved(json.encode(board)) }

// Each tank is poured 0:00, 4:00, 5:00, 8:00 and 13:00 after it starts.
pub fn open_tanks(count: Int) -> BrowserTab {
  var board = Board()
  board.set_waiting(List.filled_by(count, index => plain_card(index + 1)))
  open_board(board)
}

// Waits for each of these pauses in turn, and presses Space after it.
pub fn pour_after(tab: BrowserTab, pauses: [Duration]) {
  for pause in pauses {
    wait(pause)
    tab.press("space")
  }
}

pub fn cue(tab: BrowserTab) -> List<Text> {
  tab.texts(css(".countdown, .instruction h2, .instruction p"))
}

pub fn states(tab: BrowserTab) -> List<Text> { tab.texts(css(".state p")) }

// A tab that was frozen doesn't hear of another's saves.
pub fn start_tank_unheard(tab: BrowserTab) {
  var board = json.decode_saved<Board>(tab.stored(:unsent, "board") else panic("nothing is saved"))
  board.pour(1, 0)
  tab.store(:unsent, "board", json.encode(board), is_heard: false)
}

pub fn set_bottle_volume(tab: BrowserTab, name: Str, text: Str) {
  tab.click("More for {name}")
  tab.click("Edit the bottle")
  tab.type("Volume in ml", text)
  tab.click("Save")
}

pub fn set_tank_volume(tab: BrowserTab, number: Int, text: Str) {
  tab.click("More for tank {number}")
  tab.click("Edit the card")
  tab.type("Tank volume in ml", text)
  tab.click("Save")
}

pub fn add_minute(tab: BrowserTab, number: Int) {
  tab.click("More for tank {number}")
  tab.click("One more minute")
}

pub fn mix_fresh(tab: BrowserTab, name: Str) {
  tab.click("More for {name}")
  tab.click("Mix a fresh batch")
}
