import test_tabs { BrowserTab, css, wait }
import ../bench { open_tanks, states }

with test_tabs

const pour_button = css(".form-cue button")

fn cue_in_form(tab: BrowserTab) -> List<Text> { tab.texts(css(".form-cue .job > *")) }

test "on a phone, a developer is ended on time without leaving a new tank's form" {
  tab = open_tanks(1)
  tab.resize(390, 800)
  tab.press("space")
  wait(225s)
  tab.click("Add a tank")
  tab.type("Member for roll 1", "Ines 1")
  expect cue_in_form(tab) == ["Hands free for 0:15", "Pour the stop bath", "Tank 1 · Ada"]
  expect tab.count(pour_button) == 0
  wait(15s)
  tab.click(pour_button)
  expect states(tab) == ["Stopping 1:00"]
  expect tab.value("Member for roll 1") == "Ines 1"
}

test "a form shows no job until a film is in a bath, and then shows a shake with no button" {
  tab = open_tanks(1)
  tab.click("Add a bottle")
  expect tab.count(css(".form-cue")) == 0
  tab.click("Cancel")
  tab.press("space")
  wait(55s)
  tab.click("Add a bottle")
  wait(7s)
  expect cue_in_form(tab) == ["Keep going for 0:08", "Shake", "Tank 1 · Ada"]
  expect tab.count(pour_button) == 0
}
