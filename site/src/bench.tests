// A small evening in round numbers, and the steps and questions that the page's tests share.
import json
import test_tabs { BoundingBox, BrowserTab, css, open_tab, wait }
import ./rules/baths { Bath }
import ./rules/board { Board, Refusal }
import ./rules/fixtures { plain_card }

pub fn open_saved(text: Str, browser: Str = "tab") -> BrowserTab {
  tab = open_tab("/", browser: browser)
  tab.store(:unsent, "board", text)
  tab.reload()
  tab
}

pub fn open_board(board: Board) -> BrowserTab { open_saved(json.encode(board)) }

// Each tank is poured 0:00, 4:00, 5:00, 8:00 and 13:00 after it starts.
pub fn open_tanks(count: Int) -> BrowserTab {
  var board = Board()
  board.set_waiting(List.filled_by(count, index => plain_card(index + 1)))
  open_board(board)
}

// Waits for each of these pauses in turn, and presses Space after it.
pub fn pour_after(tab: BrowserTab, pauses: [Duration]) {
  for pause in pauses {
    wait(pause)
    tab.press("space")
  }
}

pub fn cue(tab: BrowserTab) -> List<Text> {
  tab.texts(css(".countdown, .instruction h2, .instruction p"))
}

pub fn states(tab: BrowserTab) -> List<Text> { tab.texts(css(".state p")) }

pub fn counts(tab: BrowserTab) -> List<Text> { tab.texts(css(".count")) }

// A bath's supplied time, if that has been changed, and the time that it has now.
pub fn row(tab: BrowserTab, bath: Bath) -> List<Text> {
  tab.texts(css("article li[data-bath={bath.name}] :is(em, time)"))
}

pub fn is_warned(tab: BrowserTab) -> Bool {
  tab.has_text(css("main"), "Try it out, but don't develop real film by its times.")
}

pub const out_of_date = "The board has changed since then, so nothing was done."

// Expects each match to be wholly inside the window, and inside each of the frames.
pub fn expect_in_sight(tab: BrowserTab, parts: Str, frames: [Text], width: Int, height: Int) {
  window = BoundingBox { x: 0.0, y: 0.0, width: F64(width), height: F64(height) }
  for frame in frames.map(it => tab.bounding_box(css(it))) + [window] {
    for part in tab.bounding_boxes(css(parts)) {
      expect frame.x <= part.x and part.x + part.width <= frame.x + frame.width
      expect frame.y <= part.y and part.y + part.height <= frame.y + frame.height
    }
  }
}

// Changes the saved board as another tab would while this one was frozen, and so didn't hear of it.
pub fn change_unheard(tab: BrowserTab, make_change: fn(edit Board) fails Refusal) {
  var board = json.decode_saved<Board>(tab.stored(:unsent, "board") else panic("nothing is saved"))
  make_change(edit board)
  tab.store(:unsent, "board", json.encode(board), is_heard: false)
}

pub fn start_tank_unheard(tab: BrowserTab) { change_unheard(tab, board => board.pour(1, 0)) }

// Chooses an item from the menu of a bottle, or of a tank such as "tank 1".
pub fn choose(tab: BrowserTab, owner: Str, item: Str) {
  tab.click("More for {owner}")
  tab.click(item)
}

pub fn open_card_form(tab: BrowserTab, number: Int) {
  choose(tab, "tank {number}", "Edit the card")
}

pub fn open_bottle_form(tab: BrowserTab, name: Str) { choose(tab, name, "Edit the bottle") }

pub fn open_pace_form(tab: BrowserTab) {
  tab.click("Settings")
  tab.click("Your pace")
}

pub fn set_bottle_volume(tab: BrowserTab, name: Str, text: Str) {
  open_bottle_form(tab, name)
  tab.type("Volume in ml", text)
  tab.click("Save")
}

pub fn set_tank_volume(tab: BrowserTab, number: Int, text: Str) {
  open_card_form(tab, number)
  tab.type("Tank volume in ml", text)
  tab.click("Save")
}

pub fn add_minute(tab: BrowserTab, number: Int) { choose(tab, "tank {number}", "One more minute") }
pub fn mix_fresh(tab: BrowserTab, name: Str) { choose(tab, name, "Mix a fresh batch") }
