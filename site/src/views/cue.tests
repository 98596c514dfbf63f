import test_tabs { css, open_tab, wait }
import ../bench { cue, open_board, pour_after }
import ../rules/fixtures { sharing }

with test_tabs

test "the cue gives each pour's amount and where to drain the last bath, in a form too" {
  tab = open_board(sharing([:develop, :fix], [600]))
  expect cue(tab)[1..] == ["Pour the developer", "Tank 1 · Ada · 600 ml from ID-11"]
  tab.press("space")
  wait(1m)
  expect cue(tab)[1..] == ["Shake", "Tank 1 · Ada"]
  tab.click("Add a bottle")
  pours: List<(Duration, List<Text>)> = [
    (3m, ["Pour the stop bath", "Tank 1 · Ada · 600 ml", "Drain into ID-11"]),
    (1m, ["Pour the fixer", "Tank 1 · Ada · 600 ml from Rapid"]),
    (3m, ["Start the wash", "Tank 1 · Ada", "Drain into Rapid"]),
    (5m, ["Hang up the film", "Tank 1 · Ada"]),
  ]

  for (pause, lines) in pours {
    wait(pause)
    expect cue(tab)[1..] == lines and tab.texts(css(".form-cue .job > *")) == cue(tab)
    tab.click(css(".form-cue button"))
    expect cue(tab)[1..] == lines
  }
}

test "with no volumes, the cue still names both bottles" {
  tab = open_board(sharing([:develop, :stop], [none], holds: none))
  pour_after(tab, [0s, 4m])
  expect cue(tab)[2..] == ["Tank 1 · Ada · from Citric stop", "Drain into ID-11"]
}

test "the sample's first cue gives its amount" {
  expect cue(open_tab("/"))[2..] == ["Tank 1 · Ada · 500 ml from ID-11 stock"]
}
