import test_tabs { BrowserTab, css, wait }
import ./bench { add_minute, open_tanks, row, states }

shared type HeldTicker { is_held: Bool = false }

HeldTicker is Ticker {
  fn time_to_next_tick(self) -> Duration {
    if @is_held { 24h } else { 1s }
  }
}

with test_tabs, Ticker = HeldTicker {}

// Starts a plain tank, whose page has its last tick after this long.
fn develop_until_held(last_tick: Duration) -> BrowserTab {
  tab = open_tanks(1)
  tab.press("space")
  wait(last_tick - 1s)
  Ticker.is_held = true
  wait(1s)
  tab
}

test "a key records its pour as of the press, though the page's timers were held back" {
  tab = develop_until_held(3m)
  wait(80s)
  expect states(tab) == ["Developing 1:00"]
  tab.press(each("space", "1"))
  expect tab.count(css("dialog")) == 0
  expect row(tab, :develop) == ["4:00 →", "4:20"] and states(tab) == ["Stopping 1:00"]
}

test "so does a button on the card, on the cue or in a form" {
  tab = develop_until_held(238s)
  wait(22s)
  expect states(tab) == ["Developing 0:02"]
  for target in each<List<Text>>(
    ["Tank 1: Pour the stop bath"],
    [css(".instruction button")],
    ["Add a tank", css(".form-cue button")],
  ) {
    tab.click(target)
  }

  expect row(tab, :develop) == ["4:00 →", "4:20"] and states(tab) == ["Stopping 1:00"]
}

test "an early pour is recorded as of the answer to its question" {
  tab = develop_until_held(2m)
  wait(30s)
  tab.press("1")
  expect tab.is_visible("It has 1 min 30 s left in the developer.")
  wait(40s)
  tab.click("Move it on")
  expect row(tab, :develop) == ["4:00 →", "3:10"] and states(tab) == ["Stopping 1:00"]
}

test "a minute more for an overdue bath runs from the choice" {
  tab = develop_until_held(3m)
  wait(80s)
  add_minute(tab, 1)
  expect row(tab, :develop) == ["4:00 →", "5:20"] and states(tab) == ["Developing 1:00"]
}
