// Space and the tanks' numbers, wherever they're pressed.
import test_tabs { BrowserTab, css, wait }
import ./bench { open_board, states }
import ./rules/fixtures { plain_bottle, sharing }

with test_tabs

// It's 4:00, and a plain tank's stop bath is due. These were clicked at 3:55.
fn stop_is_due_after(clicks: [Text]) -> BrowserTab {
  var board = sharing([], [none])
  board.add_bottle(plain_bottle(:fix))
  tab = open_board(board)
  tab.press("space")
  wait(235s)
  for label in clicks { tab.click(label) }
  wait(5s)
  tab
}

test "with a menu open, a number or a letter and then Space record one pour" {
  tab = stop_is_due_after([each<Text>("More for tank 1", "Settings", "More for Rapid")])
  tab.press(each("1", "o"))
  wait(500ms)
  tab.press("space")
  wait(29500ms)
  expect states(tab) == ["Stopping 0:30"] and tab.count(css("dialog")) == 0
}
