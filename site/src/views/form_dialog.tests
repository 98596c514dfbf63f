import test_tabs { BrowserTab, css, open_tab, wait }
import ../bench {
  counts, cue, expect_in_sight, open_board, open_bottle_form, open_card_form, open_tanks,
  out_of_date, states,
}
import ../rules/fixtures { bottled_card, plain_card, stocked_board }

with test_tabs

const pour_button = css(".form-cue button")

fn cue_in_form(tab: BrowserTab) -> List<Text> { tab.texts(css(".form-cue .job > *")) }

test "on a phone, a developer is ended on time without leaving a new tank's form" {
  tab = open_tanks(1)
  tab.resize(390, 800)
  tab.press("space")
  wait(225s)
  tab.click("Add a tank")
  tab.type("Member for roll 1", "Ines 1")
  expect cue_in_form(tab) == ["Hands free for 0:15", "Pour the stop bath", "Tank 1 · Ada"]
  expect tab.count(pour_button) == 0
  wait(15s)
  tab.click(pour_button)
  expect states(tab) == ["Stopping 1:00"]
  expect tab.value("Member for roll 1") == "Ines 1"
}

test "a form shows no job until a film is in a bath, and then shows a shake with no button" {
  tab = open_tanks(1)
  tab.click("Add a bottle")
  expect tab.count(css(".form-cue")) == 0
  tab.click("Cancel")
  tab.press("space")
  wait(55s)
  tab.click("Add a bottle")
  wait(7s)
  expect cue_in_form(tab) == ["Keep going for 0:08", "Shake", "Tank 1 · Ada"]
  expect tab.count(pour_button) == 0
}

// Opens three tanks `now` seconds into an evening, in which each of these tanks was pressed then.
fn open_evening(presses: [(Int, Int)], now: Int) -> BrowserTab {
  var board = stocked_board()
  board.set_waiting([plain_card(1), plain_card(2), bottled_card(3)])
  for (number, second) in presses { board.pour(number, Clock.now().ms() / 1000 - now + second) }
  open_board(board)
}

// Opens each of the forms in turn, and returns one of its fields.
fn open_each_form(tab: BrowserTab) -> Text {
  (opening, field) = each<(List<Text>, Text)>(
    (["Add a tank"], "Member for roll 1"),
    (["More for tank 3", "Edit the card"], "Member for roll 1"),
    (["Add a bottle"], "Name"),
    (["More for Rapid", "Edit the bottle"], "Name"),
    (["Settings", "Your pace"], css("#pour-seconds")),
  )

  for label in opening { tab.click(label) }
  field
}

test "every form shows the cue's job, and has a button for just the pour that Space would record" {
  set_time_limit(120s)
  (presses, now, label) = each<(List<(Int, Int)>, Int, Text?)>(
    ([(1, 0)], 25, "Tank 2: Pour the developer"),
    ([(1, 0), (2, 25)], 62, none),
    ([(1, 0), (2, 25)], 260, "Tank 1: Pour the stop bath"),
    // Tank 1's late pour is still in hand, so the cue and the button name different tanks.
    ([(1, 0), (2, 25), (1, 260)], 265, "Tank 2: Pour the stop bath"),
    // Tank 1's fixer is overdue, but there isn't time for it.
    ([(1, 0), (2, 25), (1, 240), (2, 265)], 310, none),
  )

  (other, tab) = (open_evening(presses, now), open_tab("/"))
  field = open_each_form(tab)
  tab.type(field, "21")
  expect cue_in_form(tab) == cue(other)
  expect tab.texts(pour_button).first() == label

  before = other.stored(:unsent, "board")
  other.press("space")
  after_space = other.stored(:unsent, "board")
  expect (after_space != before) == (label is not none)
  if label is none { return }
  other.click("Undo")
  tab.click(pour_button)
  expect tab.stored(:unsent, "board") == after_space and tab.value(field) == "21"
}

test "on a phone, every form keeps the job and its button in sight however it's scrolled" {
  set_time_limit(120s)
  tab = open_evening([(1, 0)], 25)
  _ = open_each_form(tab)

  // The lower window is what's left above a keyboard.
  for height in [800, 420] {
    tab.resize(390, height)
    for distance in [2000.0, -2000.0] {
      tab.scroll_by(css("dialog form"), 0.0, distance)
      expect_in_sight(tab, ".form-cue .job > *, .form-cue button", ["dialog"], 390, height)
      expect not tab.bounding_box(css(".form-cue")).overlaps(tab.bounding_box(css("dialog form")))
    }
  }
}

test "while a pour is due, every form's field takes Space and digits, and Enter saves" {
  tab = open_evening([(1, 0)], 25)
  field = open_each_form(tab)
  expect tab.is_focused(field) and tab.is_visible(pour_button)
  tab.type(field, "2")
  for key in ["space", "2"] { tab.press(key) }
  expect tab.value(field) == "2 2"
  for (needed, text) in [("Develop time", "7:30"), ("Capacity in rolls", "20")] {
    if tab.is_visible(needed) { tab.type(needed, text) }
  }

  tab.type(field, "21")
  tab.press("enter")
  expect tab.count(css("dialog form")) == 0 and not tab.is_disabled("Undo")
  expect tab.texts(css("article.wet .tank-number")) == ["1"]
}

test "once its button has gone, the form still has the keys" {
  tab = open_evening([(1, 0)], 25)
  tab.click("Add a bottle")
  tab.type("Name", "Xtol")
  if each(true, false) {
    tab.click(pour_button)
    expect tab.is_focused("Name")
  } else {
    tab.press_in(pour_button, "enter")
  }

  wait(2s)
  tab.press("1")
  expect tab.count(css("dialog")) == 1 and tab.count(css("article.wet")) == 2
}

const caution = css(".form-cue [role=status]")

test "a card's form says to save before its own tank is started, and is refused afterwards" {
  tab = open_evening([(1, 0)], 25)
  open_card_form(tab, 3)
  expect tab.count(caution) == 0
  tab.click("Cancel")
  open_card_form(tab, 2)
  tab.type("Develop time", "6:00")
  expect tab.texts(caution) == ["Save first. A card can't be changed once its tank has started."]
  for target in [pour_button, "Save"] { tab.click(target) }
  expect tab.is_visible(out_of_date)
  expect states(tab)[1] == "Developing 4:00" and tab.value("Develop time") == "6:00"
}

test "a bottle's form says to save a typed count before a pour from it, and the rest outlasts one" {
  // Tank 3's fixer is due.
  tab = open_evening([(3, 0), (3, 264)], 324)
  open_bottle_form(tab, "Rapid")
  tab.type("Rolls treated so far", "5")
  expect tab.texts(caution)
    == ["Save first. This pour will change the count that you're correcting."]
  tab.type("Rolls treated so far", "3")
  tab.type("Capacity in rolls", "30")
  expect tab.count(caution) == 0
  for target in [pour_button, "Save"] { tab.click(target) }
  expect counts(tab)[1] == "4 of 30 rolls treated"
}

test "a pour from a bottle's form keeps a number that's half typed" {
  tab = open_evening([(1, 0)], 25)
  tab.click("Add a bottle")
  tab.type("Add this % to the time", "12.")
  tab.click(pour_button)
  expect tab.value("Add this % to the time") == "12."
}

test "a pour keeps whatever is in every field of every form, valid or not" {
  tab = open_evening([(1, 0)], 25)
  _ = open_each_form(tab)
  (fields, focused) = (tab.count(css("dialog input")), css("dialog input:focus"))
  for _ in 0..fields {
    while tab.count(focused) == 0 { tab.press("tab") }
    tab.type(focused, "1?")
    tab.press("tab")
  }

  tab.click(pour_button)
  expect tab.count(css("article.wet")) == 2
  expect tab.screen().split_text(`: "1?">`).list().size == fields + 1
}
