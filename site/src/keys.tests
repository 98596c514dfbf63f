// Space and the tanks' numbers, wherever they're pressed.
import json
import test_tabs { BrowserTab, css, role, wait }
import ./bench { open_board, open_saved, open_tanks, states }
import ./rules/board { Board }
import ./rules/fixtures { plain_bottle, plain_card, sharing }

with test_tabs

// It's 4:00, and a plain tank's stop bath is due. These were clicked at 3:55.
fn stop_is_due_after(clicks: [Text]) -> BrowserTab {
  var board = sharing([], [none])
  board.add_bottle(plain_bottle(:fix))
  tab = open_board(board)
  tab.press("space")
  wait(235s)
  for label in clicks { tab.click(label) }
  wait(5s)
  tab
}

test "with a menu open, a number or a letter and then Space record one pour" {
  tab = stop_is_due_after([each<Text>("More for tank 1", "Settings", "More for Rapid")])
  tab.press(each("1", "o"))
  wait(500ms)
  tab.press("space")
  wait(29500ms)
  expect states(tab) == ["Stopping 0:30"] and tab.count(css("dialog")) == 0
}

// What has been recorded, and what's being said or asked.
fn outcome(tab: BrowserTab) -> (Text?, List<Text>) {
  (tab.stored(:unsent, "board"), tab.texts(css(".toast, dialog.confirm")))
}

// Gives two browsers the same evening and the same keys, but does `prepare` in just one of them
// before each key. Tank 1's stop bath is due in 10 s, and tank 2 is waiting for its developer.
fn expect_same_keys_after(prepare: fn(BrowserTab)) {
  var board = sharing([:develop], [600, 600])
  board.pour(1, Clock.now().ms() / 1000 - 230)
  (tab, twin) = (open_saved(json.encode(board)), open_saved(json.encode(board), browser: "twin"))

  // Space is told to wait and 1 asks first. Later 1 pours, 2 is refused and Space starts tank 2.
  presses = [
    (0s, "space"), (0s, "1"), (10s, "1"), (2s, "2"), (0s, "0"), (23s, "space"),
    (0s, "ctrl+z"), (0s, "ctrl+shift+z"),
  ]

  for (pause, key) in presses {
    wait(pause)
    prepare(tab)
    for either in [tab, twin] { either.press(key) }
    expect outcome(tab) == outcome(twin)
    if twin.is_visible("Move it on") {
      for either in [tab, twin] { either.click("Wait") }
    }
  }

  expect states(tab) == ["Stopping 0:35", "Developing 4:00"]
}

const menu_buttons: List<Text> = [
  "Settings", "More for tank 1", "More for tank 2", "More for ID-11",
]

type Fidget = keys(List<Text>) | point_and_leave

test "in any menu, after any other key, Space and a digit do just what they do with none open" {
  set_time_limit(120s)
  button = menu_buttons[each(0..menu_buttons.size)]
  (opens_by_key, fidget) = each<(Bool, Fidget)>(
    (false, :keys([])),
    (false, :keys(["x"])),
    (false, :keys(["down", "t"])),
    (true, :keys([])),
    (true, :point_and_leave),
  )

  expect_same_keys_after(tab => {
    expect tab.count(css("[aria-haspopup]")) == menu_buttons.size
    if not tab.is_visible(role(:menu)) {
      if opens_by_key { tab.press_in(button, "enter") } else { tab.click(button) }
    }

    match fidget {
      :keys(keys) => for key in keys { tab.press(key) }
      :point_and_leave => for target in ["[role=menuitem]:last-child", ".floating-backdrop"] {
        tab.hover(css(target))
      }
    }

    expect tab.is_visible(role(:menu))
  })
}

test "a menu still has its arrows, letters, Enter and Escape, and Space picks nothing in it" {
  tab = open_tanks(1)
  tab.click("More for tank 1")
  for (key, item) in [("up", "Take off the board"), ("e", "Edit the card")] {
    tab.press(key)
    expect tab.is_focused(item)
  }

  // The start takes away the item that has the focus.
  tab.press("space")
  wait(2s)
  tab.press("1")
  tab.click("Wait")
  for key in ["o", "enter"] { tab.press(key) }
  expect states(tab) == ["Developing 4:58"]
  tab.click("More for tank 1")
  tab.press("escape")
  expect not tab.is_visible(role(:menu)) and tab.is_focused("More for tank 1")
}

test "a key that's held down records one pour" {
  tab = open_tanks(1)
  tab.key_down("space")
  wait(4m)
  tab.key_repeat("space")
  expect states(tab) == ["Developing 0:00"]
}

test "a key that's held down in a menu records one pour" {
  (tab, key) = (open_tanks(2), each("space", "1"))
  tab.click("Settings")
  tab.key_down(key)
  wait(25s)
  tab.key_repeat(key)
  expect states(tab) == ["Developing 3:35", "Can start now Ready"] and tab.count(css("dialog")) == 0
}

test "a number or Space closes the list of keys and pours, and Escape or Enter only closes it" {
  (key, state) = each(
    ("1", "Stopping 1:00"),
    ("space", "Stopping 1:00"),
    ("escape", "Developing 0:00"),
    ("enter", "Developing 0:00"),
  )

  tab = stop_is_due_after(["Settings", "Keys"])
  expect tab.is_visible("The keys")
  tab.press(key)
  expect states(tab) == [state] and tab.count(css("dialog")) == 0
  expect not tab.is_visible(role(:menu))
}

fn open_key_list(tab: BrowserTab) {
  if tab.is_visible("The keys") { return }
  for label in ["Settings", "Keys"] { tab.click(label) }
}

test "wherever the focus is in the list of keys, each key does just what it does with that closed" {
  focused = each<Text?>(none, css("dialog h2"), css("dialog dl"))
  expect_same_keys_after(tab => {
    open_key_list(tab)
    if focused is some(target) { tab.click(target) }
  })
}

test "each key on the list closes it, even if it pours nothing, and so does Enter from anywhere" {
  tab = open_tanks(1)
  tab.press("space")
  for key in ["space", "ctrl+z", "ctrl+shift+z", "enter", "1"] {
    wait(2s)
    open_key_list(tab)
    tab.click(css("dialog h2"))
    tab.press(key)
    expect not tab.is_visible("The keys") and not tab.is_visible(role(:menu))
  }

  expect tab.is_visible("Move tank 1 on early?") and tab.count(css("dialog.confirm :focus")) == 1
}

test "an Enter that's held down opens the list of keys, and leaves it open" {
  tab = open_tanks(1)
  tab.click("Settings")
  tab.focus("Keys")
  tab.key_down("enter")
  tab.key_repeat("enter")
  expect tab.is_visible("The keys")
}

test "a key that's pressed in a form starts no tank" {
  tab = open_tanks(1)
  tab.click("Add a tank")
  tab.press_in("Develop time", "1")
  tab.click("Cancel")
  expect states(tab) == ["Can start now Ready"]
}

test "a button that has the focus takes none of the board's keys" {
  button = each<Text>("Settings", "Add a tank", "Tank 2: Pour the developer")
  expect_same_keys_after(tab => if tab.is_visible(button) { tab.focus(button) })
}

test "nor does a tooltip, or a message that has the focus" {
  tab = open_tanks(2)
  tab.press("space")
  wait(2s)
  tab.press("2")
  wait(1s)
  if each(true, false) { tab.focus("Dismiss") } else { tab.hover("Undo") }
  wait(22s)
  expect tab.is_visible(role(:tooltip)) or tab.is_focused("Dismiss")
  tab.press(each("space", "2"))
  expect states(tab) == ["Developing 3:35", "Developing 4:00"]
}

test "the ninth tank has a key" {
  tab = open_tanks(9)
  tab.press("9")
  expect tab.texts(css("article.wet .tank-number")) == ["9"]
}

const no_key = "No key. Use Space or this button."

fn no_tank(digit: Int) -> Text {
  "{digit} moves no tank. Only unfinished tanks from 1 to 9 have keys."
}

// Adds a plain tank with this number, and carries it through its baths some hours ago.
fn add_finished(edit board: Board, number: Int) {
  board.set_waiting([plain_card(number)])
  start = Clock.now().ms() / 1000 - (20 - number) * 1000
  for offset in [0, 240, 300, 480, 780] { board.pour(number, start + offset) }
}

test "tank 10's card says that it has no key, and so does a finished tank's number" {
  var board = Board()
  for number in 1..=9 { add_finished(edit board, number) }
  board.add_card(plain_card(0))
  tab = open_board(board)
  expect tab.has_text(css("article[aria-label='Tank 10']"), no_key)
  tab.press("space")
  wait(4m)
  tab.press("1")
  expect tab.is_visible(no_tank(1)) and states(tab)[9] == "Developing 0:00"
  tab.press("space")
  expect states(tab)[9] == "Stopping 1:00"
}

test "typing 10 starts tank 1 at once, and the 0 says that it moves no tank" {
  tab = open_tanks(10)
  for key in ["1", "0"] { tab.press(key) }
  expect states(tab)[0] == "Developing 4:00" and tab.count(css("article.wet")) == 1
  expect tab.is_visible(no_tank(0))
  expect tab.is_visible("Only tanks 1 to 9 have keys. Press a tank's number first, and then pour.")
}

test "every digit moves its own tank or says that it moves none, and every card shows which" {
  set_time_limit(120s)
  (finished, waiting) = each<(List<Int>, List<Int>)>(
    ([], []),
    ([2, 9, 11], [10, 1, 5, 12]),
    ([1], [2, 3, 4, 5, 6, 7, 8, 9, 19]),
  )

  var board = Board()
  for number in finished { add_finished(edit board, number) }
  board.set_waiting(waiting.map(number => plain_card(number)))
  tab = open_board(board)
  for number in finished + waiting {
    card = "article[aria-label='Tank {number}']"
    expect tab.has_text(css(card), no_key) == (waiting.has(number) and number >= 10)
    expect tab.texts(css("{card} kbd")).has("{number}") == (waiting.has(number) and number < 10)
  }

  before = tab.stored(:unsent, "board")
  for digit in 0..=9 {
    // Two pours have to be apart, but a digit that moves no tank may come straight after one.
    if waiting.has(digit) { wait(2s) }
    tab.press("{digit}")
    expect tab.is_visible(no_tank(digit)) == not waiting.has(digit)
    if waiting.has(digit) {
      expect tab.texts(css("article.wet .tank-number")) == ["{digit}"]
      tab.press("ctrl+z")
    }

    expect tab.stored(:unsent, "board") == before
  }
}

test "a digit that moves no tank isn't on the list of keys, and leaves that open" {
  tab = open_tanks(10)
  open_key_list(tab)
  tab.press("0")
  expect tab.is_visible(no_tank(0)) and tab.count(css("dialog dl kbd.shortcut")) == 3 + 9
}
