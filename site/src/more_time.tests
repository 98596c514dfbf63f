// What the page does when the volunteer chooses "One more minute".
import json
import test_tabs { BrowserTab, css, open_tab, wait }
import ./bench {
  add_minute, change_unheard, counts, cue, open_board, open_tanks, out_of_date, pour_after, row,
  states,
}
import ./rules/baths { Bath }
import ./rules/board { Board }
import ./rules/fixtures { bottled_card, plain_card, sharing, stocked_board }
import ./rules/minutes

with test_tabs

fn tip(tab: BrowserTab, bath: Bath) -> Text? {
  tab.attribute(css("article li[data-bath={bath.name}] em"), "data-tip")
}

// Follows the cue until every film is hung up, and lists when it called for each of one tank's
// jobs.
fn follow_cue(tab: BrowserTab, from: Int, number: Int = 1) -> Text {
  var jobs = List<Text>()
  for now in from..900 by 5 {
    if cue(tab) is [countdown, job, subject, ..] {
      is_due = countdown == "It's time Now"
      is_shake = countdown == "Keep going for 0:10" and job == "Shake"
      if (is_due or is_shake) and subject.starts_with("Tank {number}") {
        jobs.push("{if is_shake { "shake" } else { "pour" }} {minutes.show(now)}")
      }

      if is_due { tab.press("space") }
    }

    wait(5s)
  }

  jobs.join(", ")
}

// It's 2:30, and a plain tank's developer has just been given a minute.
fn developing_for_longer() -> BrowserTab {
  tab = open_tanks(1)
  tab.press("space")
  wait(150s)
  add_minute(tab, 1)
  tab
}

test "a developer's minute is counted down and shaken, and the later baths follow on" {
  tab = developing_for_longer()
  expect states(tab) == ["Developing 2:30"] and row(tab, :develop) == ["4:00 →", "5:00"]
  expect tip(tab, :develop) == "4:00 supplied, plus 1:00 that you added"
  expect follow_cue(tab, 150)
    == "shake 3:00, shake 4:00, pour 5:00, pour 6:00, shake 7:00, shake 8:00, pour 9:00, pour 14:00"
  expect tip(tab, :develop) == "4:00 supplied, plus 1:00 that you added"
}

test "Undo takes back one choice" {
  tab = developing_for_longer()
  add_minute(tab, 1)
  tab.press("ctrl+z")
  expect states(tab) == ["Developing 2:30"]
  tab.press("ctrl+z")
  expect states(tab) == ["Developing 1:30"] and row(tab, :develop) == ["4:00"]
  expect follow_cue(tab, 150).starts_with("shake 3:00, pour 4:00, pour 5:00")
}

test "it can be chosen again, and a reload keeps both" {
  tab = developing_for_longer()
  wait(10s)
  add_minute(tab, 1)
  if each(false, true) { tab.reload() }
  expect tip(tab, :develop) == "4:00 supplied, plus 2:00 that you added"
  expect follow_cue(tab, 160).starts_with("shake 3:00, shake 4:00, shake 5:00, pour 6:00")
}

test "a fixer's minute has its shake, and counts no more rolls" {
  tab = open_board(sharing([:fix], [none]))
  pour_after(tab, [0s, 4m, 1m])
  wait(150s)
  add_minute(tab, 1)
  expect follow_cue(tab, 450) == "shake 8:00, pour 9:00, pour 14:00"
  expect counts(tab) == ["1 of 20 rolls treated"]
}

test "an overdue bath ends a minute from now" {
  tab = open_tanks(1)
  pour_after(tab, [0s, 4m])
  wait(80s)
  expect states(tab) == ["Stopping, over by 0:20"]
  add_minute(tab, 1)
  expect states(tab) == ["Stopping 1:00"] and row(tab, :stop) == ["1:00 →", "2:20"]
  expect tip(tab, :stop)
    == "1:00 supplied, plus 1:00 that you added, plus 0:20 waiting for your hands"
  expect follow_cue(tab, 320) == "pour 6:20, shake 7:20, shake 8:20, pour 9:20, pour 14:20"
}

test "a tank that waits for the bottle starts a minute later" {
  tab = open_board(sharing([:develop], [600, 600]))
  tab.press("space")
  wait(150s)
  expect states(tab)[1] == "Starts at 9:04 AM, in 1:55"
  add_minute(tab, 1)
  expect states(tab)[1] == "Starts at 9:05 AM, in 2:55"
  tab.click("More for tank 2")
  expect tab.is_visible("Edit the card") and not tab.is_visible("One more minute")
}

test "it's offered in every bath, but not once the film is hung up" {
  tab = open_tanks(1)
  for pause in [0s, 4m, 1m, 3m, 5m] {
    pour_after(tab, [pause])
    tab.click("More for tank 1")
    expect tab.is_visible("One more minute") == (pause != 5m)
    tab.press("escape")
  }
}

test "one of two started tanks has a minute more, and the other doesn't move" {
  (number, jobs) = each<(Int, Text)>(
    (1, "shake 3:00, pour 4:00, pour 5:00, shake 6:00, shake 7:00, pour 8:00, pour 13:00"),
    (
      2,
      "shake 3:25, shake 4:25, pour 5:25, pour 6:25, shake 7:25, shake 8:25, pour 9:25, pour 14:25",
    ),
  )

  tab = open_tanks(2)
  pour_after(tab, [0s, 25s])
  wait(140s)
  add_minute(tab, 2)
  expect follow_cue(tab, 165, number: number) == jobs
}

test "a developer's minute that would end during another tank's pour is refused" {
  var board = Board(), cards = [plain_card(1), plain_card(2, develop: 275)]
  cards[0].steps[1].seconds = 120
  cards[1].steps[1].seconds = 90
  board.set_waiting(cards)
  tab = open_board(board)
  pour_after(tab, [0s, 25s])
  expect states(tab) == ["Developing 3:35", "Developing 4:35"]
  before = tab.stored(:unsent, "board")
  add_minute(tab, 1)
  expect tab.has_text(css(".toasts"), "No minute was added to tank 1.")
  expect tab.stored(:unsent, "board") == before
}

test "an overdue tank's timetable refuses a developer's minute, until that tank is moved on" {
  var board = Board(), slow = plain_card(2, develop: 695)
  slow.steps[1].seconds = 30
  board.set_waiting([plain_card(1), slow])
  tab = open_board(board)
  pour_after(tab, [0s, 25s, 215s, 1m])
  wait(220s)

  // Tank 1 was to be hung up at 13:00, which is when tank 2's developer would end.
  add_minute(tab, 2)
  expect tab.has_text(css(".toasts"), "No minute was added to tank 2.")
  expect states(tab) == ["Fixing, over by 0:40", "Developing 3:20"]
  tab.press("1")
  add_minute(tab, 2)
  expect states(tab)[1] == "Developing 4:20"
}

test "the tip tells a minute from a used bottle's time, and from a pour that cut it short" {
  var board = stocked_board()
  board.add_card(bottled_card(1))
  tab = open_board(board)
  tab.press("space")
  add_minute(tab, 1)
  wait(294s)
  tab.press("1")
  tab.click("Move it on")
  expect tip(tab, :develop)
    == "4:00 supplied, plus 0:24 for a used bottle, plus 1:00 that you added, cut short by 0:30"
}

test "a question about an early pour is refused once another tab has added a minute" {
  (one, other) = (developing_for_longer(), open_tab("/"))
  one.press("1")
  add_minute(other, 1)
  one.click("Move it on")
  expect one.is_visible(out_of_date) and states(one) == ["Developing 3:30"]
}

test "a tab that hasn't heard of a minute doesn't cut it short, or add one to the next bath" {
  (tab, was_poured) = (open_tanks(1), each(false, true))
  tab.press("space")
  wait(4m)
  now = Clock.now().ms() / 1000
  change_unheard(tab, board => if was_poured {
    board.pour(1, now)
  } else {
    board.add_minute(1, now)
  })

  theirs = tab.stored(:unsent, "board")
  if was_poured { add_minute(tab, 1) } else { tab.press("space") }
  expect tab.is_visible(out_of_date) and tab.stored(:unsent, "board") == theirs
}
