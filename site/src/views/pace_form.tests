import test_tabs { css }
import ../bench { open_pace_form, open_tanks, pour_after, row, states }

with test_tabs

test "a slower pour spaces the starts further apart" {
  tab = open_tanks(2)
  open_pace_form(tab)
  tab.type(css("#pour-seconds"), "24")
  tab.click("Save")
  expect states(tab)[1] == "Starts at 9:00 AM, in 0:29"
}

test "a longer leeway spaces the starts further apart" {
  tab = open_tanks(2)
  open_pace_form(tab)
  tab.type(css("#leeway"), "8")
  tab.click("Save")
  expect states(tab)[1] == "Starts at 9:00 AM, in 0:28"
}

test "the leeway is 10 seconds at most, so a developer that's 29 seconds over says so" {
  tab = open_tanks(1)
  open_pace_form(tab)
  before = tab.stored(:unsent, "board")
  for refused in ["1", "11"] {
    tab.type(css("#leeway"), refused)
    tab.click("Save")
    expect tab.stored(:unsent, "board") == before
    expect tab.has_text(css("dialog"), "The leeway is 2 to 10 seconds.")
  }

  tab.type(css("#leeway"), "10")
  tab.click("Save")
  pour_after(tab, [0s, 269s])
  expect row(tab, :develop) == ["4:00 →", "4:29"]
  expect states(tab) == ["Stopping 1:00"]
}

test "a pour takes 5 to 120 seconds, which is said before anything about the leeway" {
  tab = open_tanks(2)
  open_pace_form(tab)
  tab.type(css("#leeway"), "11")
  for refused in ["4", "121"] {
    tab.type(css("#pour-seconds"), refused)
    tab.click("Save")
    expect tab.texts(css("dialog [role=alert]")) == ["A pour takes 5 to 120 seconds."]
  }

  tab.type(css("#pour-seconds"), "5")
  tab.type(css("#leeway"), "2")
  tab.click("Save")

  // Tank 2's shakes have to clear tank 1's.
  expect tab.count(css("dialog")) == 0 and states(tab)[1] == "Starts at 9:00 AM, in 0:12"
}
