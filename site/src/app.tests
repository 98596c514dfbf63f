import test_tabs { css, open_tab, wait }
import ./bench { counts, cue, states }

with test_tabs

test "a newcomer sees a sample evening, with each bottle's adjustment applied" {
  tab = open_tab("/")
  expect tab.texts(css("article h3")) == ["Ada", "Ben & Noor", "Kenji", "Marta"]
  expect tab.texts(css(".films"))
    == ["2 × HP5 Plus", "2 × FP4 Plus", "1 × Tri-X 400", "1 × Fomapan 100"]

  // The developer will have had 2, 4 and 6 rolls, and the fixer 9, 11, 13 and 14.
  expect tab.texts(css("article li[data-bath=develop] time")) == ["7:59", "10:00", "9:06", "20:00"]
  expect tab.texts(css("article li[data-bath=develop] em")) == ["7:15 →", "8:20 →", "7:00 →"]
  expect tab.texts(css("article li[data-bath=fix] time")) == ["4:00", "4:00", "5:00", "5:00"]
}

test "the example in README.md runs just as it's shown" {
  tab = open_tab("/")
  for label in ["Start my own", "Add a bottle"] { tab.click(label) }
  tab.type("Name", "ID-11")
  tab.type("Capacity in rolls", "20")
  for label in ["Save", "Add a tank"] { tab.click(label) }
  for (field, text) in [
    ("Member for roll 1", "Ada"),
    ("Develop time", "4:00"),
    ("Stop time", "1:00"),
    ("Fix time", "3:00"),
    ("Wash time", "5:00"),
    ("Develop bottle", "ID-11 (20 free)"),
  ] {
    tab.type(field, text)
  }

  tab.click("Save")
  for (pause, job, state) in [
    (0s, "Pour the developer", "Developing 4:00"),
    (4m, "Pour the stop bath", "Stopping 1:00"),
    (1m, "Pour the fixer", "Fixing 3:00"),
    (3m, "Start the wash", "Washing 5:00"),
    (5m, "Hang up the film", "Hung up at 9:13 AM Done"),
  ] {
    wait(pause)
    expect cue(tab)[0] == "It's time Now" and cue(tab)[1] == job
    tab.press("space")
    expect states(tab) == [state]
  }

  expect counts(tab) == ["1 of 20 rolls treated"]
}

test "random clicks and keys don't break the page, or save a board that can't be read" {
  set_time_limit(120s)
  tab = open_tab("/")
  tab.run_random_steps(60)
  tab.reload()
  expect not tab.has_text(css("main"), "Your saved board couldn't be read.")
}

test "whatever has a tooltip can take the focus" {
  expect open_tab("/").count(css("[data-tip]:not(button):not([tabindex])")) == 0
}
