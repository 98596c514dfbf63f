// What the page does when a bottle can't fill every tank at once.
import json
import test_tabs { BrowserTab, css, open_tab, wait }
import ./bench {
  add_minute, change_unheard, counts, cue, open_board, pour_after, set_bottle_volume,
  set_tank_volume, states,
}
import ./rules/board
import ./rules/bottle { Bottle }
import ./rules/card { TankVolume }
import ./rules/fixtures { sharing }

with test_tabs

fn awaited(tab: BrowserTab, number: Int) -> List<Text> {
  tab.texts(css("article[aria-label='Tank {number}'] .awaited"))
}

test "a tank waits for its developer only if both wouldn't fit in the bottle" {
  tab = open_board(sharing([:develop], [500, 500]))
  expect states(tab) == ["Can start now Ready", "Starts at 9:00 AM, in 0:25"]
  expect tab.count(css(".awaited")) == 0
  for (first, second) in [("500", "501"), ("", "100")] {
    set_tank_volume(tab, 1, first)
    set_tank_volume(tab, 2, second)
    expect states(tab) == ["Can start now Ready", "Starts at 9:04 AM, in 4:25"]
    expect awaited(tab, 1).is_empty() and awaited(tab, 2) == ["Waiting for ID-11"]
  }

  set_bottle_volume(tab, "ID-11", "")
  set_tank_volume(tab, 2, each("", "5000"))
  expect states(tab)[1] == "Starts at 9:00 AM, in 0:25" and awaited(tab, 2).is_empty()
}

test "a smaller volume moves a waiting tank, and Undo brings it back" {
  tab = open_board(sharing([:develop], [500, 500]))
  set_bottle_volume(tab, "ID-11", "500")
  expect states(tab)[1] == "Starts at 9:04 AM, in 4:25"
  tab.press("ctrl+z")
  expect states(tab)[1] == "Starts at 9:00 AM, in 0:25"
}

test "a tank can't start until the one that has its developer is moved on, however overdue" {
  tab = open_board(sharing([:develop], [600, 600]))
  expect cue(tab)[2] == "Tank 1 · Ada · 600 ml from ID-11"
  tab.press("space")
  expect tab.texts(css(".out")) == ["600 of 1000 ml out"]
  wait(25s)
  tab.press("2")
  expect tab.is_visible("Don't start tank 2 yet. It would leave ID-11 short.")
  wait(215s)
  expect cue(tab)[1..] == ["Pour the stop bath", "Tank 1 · Ada · 600 ml", "Drain into ID-11"]
  wait(25s)
  tab.press("2")
  expect tab.count(css("article.wet")) == 1
  wait(5s)
  tab.press("1")
  expect tab.texts(css(".out")) == ["0 of 1000 ml out"]
  expect states(tab)[1] == "Starts at 9:04 AM, in 0:25"
}

test "a start for which hands are taken is refused for its bottle, if that's short too" {
  (volume, reason) = each<(TankVolume, Text)>(
    (600, "It would leave ID-11 short."),
    (500, "Its developer's pours or shakes would collide with another tank."),
  )

  tab = open_board(sharing([:develop], [volume, volume]))
  tab.press("space")
  wait(10s)
  tab.press("2")
  expect tab.is_visible("Don't start tank 2 yet. {reason}")
  expect counts(tab) == ["1 of 20 rolls treated"]
}

test "a start is refused if its fixer would be short later, and no count changes" {
  tab = open_board(sharing([:fix], [600, 600]))
  expect states(tab) == ["Can start now Ready", "Starts at 9:03 AM, in 3:25"]
  pour_after(tab, [0s])
  wait(25s)
  before = tab.stored(:unsent, "board")
  tab.press("2")
  expect tab.is_visible("Don't start tank 2 yet. It would leave Rapid short.")
  expect tab.stored(:unsent, "board") == before
}

test "a card names each bottle that would have been short, and the queue keeps its order" {
  tab = open_board(sharing([:fix, :develop], [600, 600, 100]))
  expect awaited(tab, 2) == ["Waiting for ID-11 and Rapid"] and awaited(tab, 3).is_empty()
  expect states(tab)[1] == "Starts at 9:04 AM, in 4:25"
}

test "the sample's bottles hold enough to delay none of its tanks" {
  tab = open_tab("/")
  expect tab.texts(css(".state strong")) == ["Ready", "0:25", "21:50", "22:21"]
  expect tab.count(css(".awaited")) == 0
}

const use_water = "Citric stop is short. Use water."

// Tank 1 is left in its stop bath, and it's 5:25, when tank 2's is due.
fn second_stop_is_due() -> BrowserTab {
  tab = open_board(sharing([:stop], [600, 600]))
  expect states(tab) == ["Can start now Ready", "Starts at 9:01 AM, in 1:25"]
  pour_after(tab, [0s, 85s, 155s])
  expect cue(tab)[1..] == ["Pour the stop bath", "Tank 1 · Ada · 600 ml from Citric stop"]
  wait(85s)
  tab
}

test "a developer doesn't wait for a stop bath that's short, and the cue says to use water" {
  tab = second_stop_is_due()
  job: List<Text> = ["Pour the stop bath", "Tank 2 · Ada · 600 ml of water", use_water]
  expect cue(tab)[0] == "It's time Now" and cue(tab)[1..] == job
  tab.press("space")
  expect tab.count(css("dialog")) == 0 and states(tab)[1] == "Stopping 1:00"
  expect tab.texts(css("article li[data-bath=develop] time"))[1] == "4:00"
  expect tab.texts(css(".count, .out")) == ["2 of 20 rolls treated", "600 of 1000 ml out"]
  tab.reload()
  expect cue(tab)[0] == "Keep going for 0:20" and cue(tab)[1..] == job
  pour_after(tab, [20s])
  expect states(tab) == ["Fixing 3:00", "Stopping 0:40"]
  expect tab.texts(css(".count, .out")) == ["2 of 20 rolls treated", "0 of 1000 ml out"]
}

test "a tank with no volume is given just water" {
  tab = open_board(sharing([:stop], [600, none]))
  pour_after(tab, [0s, 85s, 155s])
  wait(85s)
  expect cue(tab)[2..] == ["Tank 2 · Ada · water", use_water]
}

test "a tank that's stopping in water keeps no other from the stop bottle, planned or cued" {
  var board = sharing([:stop], [600, 600])
  var slow = copy board.waiting[1]
  slow.steps[1].seconds = 1200
  board.replace_card(copy board.waiting[1], slow)
  tab = open_board(board)
  pour_after(tab, [0s, 85s, 155s, 85s, 20s, 3m, 5m])
  wait(35s)

  // A new card begins with the last one's bottles.
  tab.click("Add a tank")
  tab.type("Member for roll 1", "Ben")
  tab.type("Develop time", "4:00")
  tab.type("Tank volume in ml", "600")
  tab.click("Save")
  expect states(tab)[1..] == ["Stopping 11:05", "Can start now Ready"]
    and awaited(tab, 3).is_empty()
  pour_after(tab, [0s, 4m])
  expect cue(tab)[1..] == ["Pour the stop bath", "Tank 3 · Ben · 600 ml from Citric stop"]
  expect tab.texts(css(".count, .out")) == ["3 of 20 rolls treated", "600 of 1000 ml out"]
}

test "only a real stop bath is drained into its bottle" {
  tab = second_stop_is_due()
  pour_after(tab, [0s, 20s])
  expect cue(tab)[1..] == ["Pour the fixer", "Tank 1 · Ada · 600 ml", "Drain into Citric stop"]
  wait(40s)
  expect cue(tab)[1..] == ["Pour the fixer", "Tank 2 · Ada · 600 ml"]
}

test "a tank that's stopping in water still has only water after a minute more and a reload" {
  tab = second_stop_is_due()
  expect cue(tab).has(use_water)
  pour_after(tab, [0s, 20s])
  wait(25s)
  add_minute(tab, 2)
  tab.reload()

  // Its end has to clear tank 1's shake.
  expect states(tab)[1] == "Stopping 1:50"
  expect tab.texts(css(".count, .out")) == ["2 of 20 rolls treated", "0 of 1000 ml out"]
  wait(110s)
  expect cue(tab)[1..] == ["Pour the fixer", "Tank 2 · Ada · 600 ml"]
}

test "a form says to use water until the stop bath is back, even when its cue is another job" {
  tab = second_stop_is_due()
  tab.click("Add a bottle")
  expect tab.texts(css(".form-cue .use-water")) == [use_water]
  for label in ["Cancel", "Tank 1: Pour the fixer"] { tab.click(label) }
  wait(5s)
  expect cue(tab)[1..] == ["Pour the stop bath", "Tank 2 · Ada · 600 ml from Citric stop"]

  // Tank 1's late stop bath is in hand as tank 2's comes due.
  other = open_board(sharing([:stop], [600, 600]))
  pour_after(other, [0s, 85s, 235s])
  wait(5s)
  other.click("Add a bottle")
  expect other.texts(css(".form-cue :is(h3 + p, button, .use-water)"))
    == ["Tank 1 · Ada · 600 ml from Citric stop", "Tank 2: Pour the stop bath", use_water]
}

// It's 7:25, and tank 2's stop bath has just been begun. Tank 1's fixer went in late, so it has
// that bottle until 8:50, though tank 2 is due to need it at 8:25.
fn fixer_will_be_short() -> BrowserTab {
  tab = open_board(sharing([:fix], [600, 600]))
  pour_after(tab, [0s, 205s, 35s])
  wait(105s)
  tab.press("1")
  wait(100s)
  tab.press("2")
  tab
}

const question = "Rapid is short. The film can wait in its stop bath until there's enough."

test "a film waits in its stop bath for a fixer that's short, and is overdue once there's enough" {
  tab = fixer_will_be_short()
  wait(1m)
  expect awaited(tab, 2) == ["Waiting for Rapid"]
  expect cue(tab) == ["Hands free for 0:25", "Start the wash", "Tank 1 · Ada", "Drain into Rapid"]
  before = tab.stored(:unsent, "board")
  for key in ["space", "2"] { tab.press(key) }
  expect tab.is_visible("No pour is due yet.") and tab.is_visible(question)
  tab.click("Wait")
  expect tab.stored(:unsent, "board") == before
  pour_after(tab, [25s])
  expect states(tab)[0] == "Washing 5:00" and awaited(tab, 2).is_empty()
  wait(20s)
  expect cue(tab) == ["Late by 0:45", "Pour the fixer", "Tank 2 · Ada · 600 ml from Rapid"]
  tab.press("space")
  expect states(tab)[1] == "Fixing 3:00"
}

test "the cue doesn't count down to a fixer that will be short, but shows the pour in hand" {
  tab = fixer_will_be_short()
  expect cue(tab) == ["Keep going for 0:20", "Pour the stop bath", "Tank 2 · Ada · 600 ml"]
  wait(40s)
  expect cue(tab)[..2] == ["Hands free for 0:45", "Start the wash"]
  expect tab.texts(css(".preview li")) == ["1 Hang up the film in 5:45"]
}

test "a fixer that's due back in time is waited for only if it isn't" {
  tab = open_board(sharing([:fix], [600, 600]))
  pour_after(tab, [0s, 205s, 35s, 1m, 145s])
  wait(35s)
  expect awaited(tab, 2).is_empty()
    and tab.texts(css(".preview li"))[0] == "2 Pour the fixer in 0:25"

  // Tank 1's overdue wash doesn't give way to the pour that needs its fixer.
  wait(15s)
  expect awaited(tab, 2) == ["Waiting for Rapid"]
  expect cue(tab)[..2] == ["Late by 0:15", "Start the wash"]
}

test "the tank's own key or button pours a short fixer after a yes, early or late" {
  (tab, is_early) = (fixer_will_be_short(), each(false, true))
  wait(if is_early { 30s } else { 70s })
  if each(true, false) { tab.press("2") } else { tab.click("Tank 2: Pour the fixer") }
  if is_early { tab.click("Move it on") }
  expect tab.is_visible(question)
  tab.click("Pour it anyway")
  expect states(tab)[1] == "Fixing 3:00"
  expect tab.texts(css(".count, .out")) == ["2 of 20 rolls treated", "1200 of 1000 ml out"]
}

test "a short fixer that two tabs both confirm is poured once" {
  (one, other) = (fixer_will_be_short(), open_tab("/"))
  wait(1m)
  for tab in [one, other] { tab.press("2") }
  for tab in [one, other] { tab.click("Pour it anyway") }
  expect states(one)[1] == "Fixing 3:00" and states(other)[1] == "Fixing 3:00"
}

test "Space asks first if a change that this tab hadn't heard of has left the fixer short" {
  tab = open_board(sharing([:fix], [500, 500]))
  pour_after(tab, [0s, 25s, 215s, 25s, 35s])
  wait(25s)
  change_unheard(tab, board => {
    board.revise_bottle(copy board.bottles[0], Bottle { ..board.bottles[0], volume: 900 })
  })

  tab.press("space")
  expect tab.is_visible(question)
}
