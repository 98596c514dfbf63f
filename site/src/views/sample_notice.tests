import test_tabs { BrowserTab, css, open_tab }
import ../bench { first_board, open_saved, second_board, states }

with test_tabs

fn is_warned(tab: BrowserTab) -> Bool {
  tab.has_text(css("main"), "Try it out, but don't develop real film by its times.")
}

test "the warning outlasts a press and a reload, and comes back with the sample" {
  tab = open_tab("/")
  tab.press("space")
  tab.reload()
  expect is_warned(tab) and states(tab)[0] == "Developing 7:59"
  tab.click("Start my own")
  expect tab.is_visible("Remove every tank and bottle?")
  tab.click("Remove them")
  expect tab.is_visible("The bench is clear") and not is_warned(tab)
  tab.press("ctrl+z")
  expect is_warned(tab) and states(tab)[0] == "Developing 7:59"
}

test "a sample that's kept loses its warning for good, and nothing else" {
  tab = open_tab("/")
  tab.press("space")
  tab.click("Keep this board")
  tab.reload()
  expect not is_warned(tab) and states(tab)[0] == "Developing 7:59"
  expect tab.texts(css(".count"))[0] == "4 of 10 rolls treated"
}

test "a board that an earlier version saved is the volunteer's own" {
  tab = open_saved(each(first_board, second_board))
  expect not is_warned(tab) and tab.texts(css("article .current b")) == ["Develop"]
}
