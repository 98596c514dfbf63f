import test_tabs { css, open_tab, wait }
import ./bench { cue, open_board, open_tanks, pour_after, start_tank_unheard, states }
import ./rules/board { Board }
import ./rules/fixtures { plain_card }

with test_tabs

test "Space carries a tank through its baths" {
  tab = open_tanks(1)
  expect cue(tab) == ["It's time Now", "Pour the developer", "Tank 1 · Ada"]
  tab.press("space")
  expect cue(tab) == ["Keep going for 0:20", "Pour the developer", "Tank 1 · Ada"]
  wait(30s)
  expect cue(tab) == ["Hands free for 0:30", "Shake", "Tank 1 · Ada"]
  expect tab.texts(css(".preview li"))
    == ["1 Shake in 1:30", "1 Shake in 2:30", "1 Pour the stop bath in 3:30"]
  for (pause, state) in [(210s, "Stopping 1:00"), (1m, "Fixing 3:00"), (3m, "Washing 5:00")] {
    pour_after(tab, [pause])
    expect states(tab) == [state]
  }

  pour_after(tab, [5m])
  wait(20s)
  expect cue(tab)[0] == "1 roll hanging to dry"
}

test "a late pour moves the waiting tank, and not the other one that has started" {
  tab = open_tanks(3)
  pour_after(tab, [0s, 25s])
  wait(205s)

  // Hanging up both films takes longer than the gap between shakes, so the third tank follows that.
  expect states(tab) == ["Developing 0:10", "Developing 0:35", "Starts at 9:13 AM, in 10:00"]
  wait(20s)
  expect cue(tab) == ["Late by 0:10", "Pour the stop bath", "Tank 1 · Ada"]
  tab.press("1")
  expect states(tab) == ["Stopping 1:40", "Developing 0:15", "Starts at 9:14 AM, in 10:05"]
  expect tab.is_visible("Tank 1 was 10 s late. No other started tank has moved.")
}

test "a start that would collide is refused" {
  tab = open_tanks(2)
  pour_after(tab, [0s, 10s])
  expect tab.is_visible("No pour is due yet.")
  tab.press("2")
  expect tab.has_text(css(".toasts"), "Don't start tank 2 yet.")
  expect states(tab)[1] == "Starts at 9:00 AM, in 0:15"
}

test "cutting a bath short takes a second thought" {
  tab = open_tanks(1)
  tab.press("1")
  wait(90s)
  tab.press("1")
  expect tab.is_visible("It has 2 min 30 s left in the developer.")
  tab.click("Wait")
  expect states(tab) == ["Developing 2:30"]
  tab.click("Tank 1: Pour the stop bath")
  wait(10s)
  tab.click("Move it on")
  expect tab.texts(css("article time")) == ["1:40", "1:00", "3:00", "5:00"]
}

test "a double press records one pour, even when two are overdue" {
  tab = open_tanks(2)
  pour_after(tab, [0s, 25s, 275s, 200ms])
  expect states(tab)[1] == "Developing, over by 0:35"
}

test "a pour that two tabs both confirm is made once" {
  (one, other) = (open_tanks(1), open_tab("/"))
  one.press("1")
  wait(1m)
  for tab in [one, other] { tab.press("1") }
  for tab in [one, other] { tab.click("Move it on") }
  expect states(one) == ["Stopping 1:00"] and states(other) == ["Stopping 1:00"]
}

test "a late pour can run into another tank's shake, which stays where it was" {
  tab = open_tab("/")
  pour_after(tab, [0s, 25s, 474s])
  wait(7s)
  expect cue(tab)[..2] == ["Keep going for 0:13", "Pour the stop bath"]
  expect tab.texts(css(".preview li"))[0] == "2 Shake now"
}

test "the same pour, pressed as late as the leeway allows, runs into nothing" {
  tab = open_tab("/")
  pour_after(tab, [0s, 25s, 458s])
  wait(15s)
  expect cue(tab)[..2] == ["Keep going for 0:01", "Pour the stop bath"]
  expect tab.texts(css(".preview li"))[0] == "2 Shake in 0:07"
}

test "a start that this tab hadn't heard of isn't taken for the end of the developer" {
  tab = open_tanks(1)
  start_tank_unheard(tab)
  tab.press("1")
  expect tab.texts(css("article .current b")) == ["Develop"]
}

test "a stop bath that's shorter than a pour is given time to be poured" {
  var board = Board(), card = plain_card(1)
  card.steps[1].seconds = 10
  board.add_card(card)
  tab = open_board(board)
  pour_after(tab, [0s, 4m + each(0s, 1m)])
  wait(20s)
  expect cue(tab)[..2] == ["Hands free for 0:05", "Pour the fixer"]
  expect tab.attribute(css("li[data-bath=stop] em"), "data-tip")
    == "0:10 supplied, plus 0:15 waiting for your hands"
}

test "an overdue fixer isn't called for just before another film has to leave its developer" {
  var board = Board()
  board.set_waiting([plain_card(1), plain_card(2, develop: 300)])
  tab = open_board(board)
  pour_after(tab, [0s, 25s, 215s])
  wait(65s)
  expect cue(tab) == ["Late by 0:05", "Pour the fixer", "Tank 1 · Ada"]
  wait(1s)
  expect cue(tab) == ["Hands free for 0:19", "Pour the stop bath", "Tank 2 · Ada"]
  expect tab.texts(css(".preview li"))[0] == "1 Pour the fixer 0:06 late"
  tab.press("space")
  expect tab.is_visible("There isn't time for tank 1's pour before the next job.")
  pour_after(tab, [19s, 20s])
  expect states(tab) == ["Fixing 3:00", "Stopping 0:40"]
}

test "the question about an early pour goes once the pour is due, and Space then makes it" {
  tab = open_tanks(1)
  pour_after(tab, [0s])
  wait(233s)
  tab.press("1")
  expect tab.is_visible("It has 7 s left in the developer.")
  pour_after(tab, [7s])
  expect states(tab) == ["Stopping 1:00"]
}

test "in any bath, that question stays for just as long as the pour would be early" {
  (tab, pauses, bath) = (open_tanks(1), [0s, 4m, 1m, 3m, 5m], each(1..5))
  pour_after(tab, pauses[..bath])
  wait(pauses[bath] - 10s)
  tab.press("1")
  wait(5s)
  expect tab.is_visible("Move tank 1 on early?")
  wait(1s)
  expect not tab.is_visible("Move tank 1 on early?") and cue(tab)[0] == "Get ready 0:04"
}
