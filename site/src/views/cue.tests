import test_tabs { css, open_tab, wait }
import ../bench { choose, cue, expect_in_sight, open_board, open_tanks, pour_after }
import ../rules/board { Board }
import ../rules/bottle { Bottle }
import ../rules/card { Card, Roll }
import ../rules/fixtures { sharing }

with test_tabs

test "the cue gives each pour's amount and where to drain the last bath, in a form too" {
  tab = open_board(sharing([:develop, :fix], [600]))
  expect cue(tab)[1..] == ["Pour the developer", "Tank 1 · Ada · 600 ml from ID-11"]
  tab.press("space")
  wait(1m)
  expect cue(tab)[1..] == ["Shake", "Tank 1 · Ada"]
  tab.click("Add a bottle")
  pours: List<(Duration, List<Text>)> = [
    (3m, ["Pour the stop bath", "Tank 1 · Ada · 600 ml", "Drain into ID-11"]),
    (1m, ["Pour the fixer", "Tank 1 · Ada · 600 ml from Rapid"]),
    (3m, ["Start the wash", "Tank 1 · Ada", "Drain into Rapid"]),
    (5m, ["Hang up the film", "Tank 1 · Ada"]),
  ]

  for (pause, lines) in pours {
    wait(pause)
    expect cue(tab)[1..] == lines and tab.texts(css(".form-cue .job > *")) == cue(tab)
    tab.click(css(".form-cue button"))
    expect cue(tab)[1..] == lines
  }
}

test "with no volumes, the cue still names both bottles" {
  tab = open_board(sharing([:develop, :stop], [none], holds: none))
  pour_after(tab, [0s, 4m])
  expect cue(tab)[2..] == ["Tank 1 · Ada · from Citric stop", "Drain into ID-11"]
}

test "the cue names no discarded bottle to drain into, until Undo brings it back" {
  tab = open_board(sharing([:develop], [600]))
  tab.press("space")
  wait(30s)
  choose(tab, "ID-11", "Discard")
  wait(210s)
  expect cue(tab)[1..] == ["Pour the stop bath", "Tank 1 · Ada · 600 ml"]
  tab.click("Undo")
  expect cue(tab)[1..] == ["Pour the stop bath", "Tank 1 · Ada · 600 ml", "Drain into ID-11"]
  expect tab.texts(css(".count, .out")) == ["1 of 20 rolls treated", "600 of 1000 ml out"]
}

test "the sample's first cue gives its amount" {
  expect cue(open_tab("/"))[2..] == ["Tank 1 · Ada · 500 ml from ID-11 stock"]
}

test "the cue names the bottle to reach for, and its button pours the tank that's due" {
  tab = open_tab("/")
  tab.press("2")
  wait(547s)
  expect cue(tab) == [
    "Get ready 0:03",
    "Pour the stop bath",
    "Tank 2 · Ben & Noor · 500 ml from Citric stop",
    "Drain into ID-11 stock",
  ]
  tab.click(css(".instruction button"))
  wait(63s)
  expect cue(tab)[1..]
    == ["Pour the fixer", "Tank 2 · Ben & Noor · 500 ml from Rapid fixer", "Drain into Citric stop"]
}

test "of two pours in hand, the cue shows the one that was pressed last" {
  (pause, first, last) = each((235s, "1", "2"), (240s, "2", "1"))
  tab = open_tanks(2)
  pour_after(tab, [0s, 25s])
  wait(pause)
  tab.press(first)
  wait(5s)
  tab.press(last)
  expect cue(tab) == ["Keep going for 0:20", "Pour the stop bath", "Tank {last} · Ada"]
}

test "on a phone, a form's fields stay put when a drain is cued, however many owners there are" {
  var board = sharing([:develop, :stop], [600])
  if each(false, true) {
    share_first_tank(edit board, ["Benedict", "Marguerite", "Bartholomew", "Kenji"])
  }

  tab = open_board(board)
  tab.resize(390, 800)
  tab.press("space")
  wait(1m)
  tab.click("Add a tank")
  field = tab.bounding_box("Develop time")
  wait(3m)
  expect tab.texts(css(".form-cue .drain")) == ["Drain into ID-11"]
  expect tab.bounding_box("Develop time").y == field.y
}

const five_members: List<Text> = [
  "Margaret Hughes", "Kenji Watanabe", "Noor Rahman", "Ben Okafor", "Ines Carvalho",
]

fn share_first_tank(edit board: Board, members: [Text]) {
  rolls = members.map(member => Roll { member })
  board.replace_card(copy board.waiting[0], Card { ..board.waiting[0], rolls })
}

test "on a phone, five members' names leave a form's cue its amount, its bottles and its button" {
  var board = sharing([:develop, :stop], [1500], holds: 2000)
  share_first_tank(edit board, five_members)
  (tab, width) = (open_board(board), each(360, 320))
  tab.resize(width, 800)
  tab.press("space")
  wait(235s)
  tab.click("Add a tank")
  wait(5s)
  parts = ".form-cue :is(.tank, .filling, .drain, button)"
  expect tab.texts(css(parts))
    == ["Tank 1", "1500 ml from Citric stop", "Drain into ID-11", "Tank 1: Pour the stop bath"]
  expect_in_sight(tab, parts, [".form-cue", "dialog"], width, 800)
  expect_in_sight(tab, ".form-cue :is(.tank, .filling)", [".job h3 + p"], width, 800)
}

// The last would turn the rest of its line right to left.
fn awkward_members() -> List<Text> {
  each<List<Text>>(
    List.filled_by(15, index => "Maria-Theresa Featherstonehaugh of Kirkcudbright {index}"),
    five_members,
    ["W".repeat(2000)],
    ["שרה", "فاطمة"],
    ["Ada\u{202e}"],
  )
}

test "in any window, no names hide or split a cue's tank, amount, bottle, water or button" {
  set_time_limit(120s)
  var board = sharing([:develop, :stop], [600, 300])
  share_first_tank(edit board, awkward_members())

  // Tank 1's stop bath is due. If tank 2 has been left in that bottle, it's short.
  (start, is_short) = (Clock.now().ms() / 1000 - 240, each(false, true))
  if is_short {
    for offset in [-270, -30] { board.pour(2, start + offset) }
    board.revise_bottle(copy board.bottles[1], Bottle { ..board.bottles[1], volume: 600 })
  }

  board.pour(1, start)
  tab = open_board(board)
  for (cue_class, line) in [(".cue", ".instruction h2 + p"), (".form-cue", ".job h3 + p")] {
    if cue_class == ".form-cue" { tab.click("Add a bottle") }
    (members, filling) = (css("{cue_class} .members"), css("{cue_class} .filling"))
    expect tab.texts(filling)
      == [if is_short { "600 ml of water" } else { "600 ml from Citric stop" }]
    for (width, height) in [(320, 568), (360, 800), (800, 420), (1000, 600), (1920, 1080)] {
      tab.resize(width, height)
      parts = "{cue_class} :is(.tank, .filling, .drain, .use-water, button)"
      expect_in_sight(tab, parts, [cue_class], width, height)
      expect_in_sight(tab, "{line} :is(.tank, .members, .filling)", [line], width, height)
      expect not tab.overflows_horizontally(css("html"))
    }

    expect not tab.bounding_box(members).overlaps(tab.bounding_box(filling))
  }
}
