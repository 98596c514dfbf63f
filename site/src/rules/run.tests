import ./fixtures { plain_card }

const times = [240, 60, 180, 300]

fn planned(start: Int) -> Run { Run(plain_card(1), times, Pace {}, start, []) }
fn starts(spans: [Span]) -> List<Int> { spans.map(span => span.from) }

fn developing() -> Run {
  var run = planned(0)
  run.pour(0, [])
  run
}

test "a tank is shaken each minute in the developer and the fixer" {
  run = planned(1000)
  expect starts(run.pours) == [1000, 1240, 1300, 1480, 1780]
  expect starts(run.shakes) == [1060, 1120, 1180, 1360, 1420]
  expect run.pours[0].to == 1025 and run.shakes[0].to == 1075
}

test "the card's rhythm is for the developer alone" {
  stand = Run(Card { ..plain_card(1), rhythm: :still }, times, Pace {}, 0, [])
  expect starts(stand.shakes) == [360, 420]
}

test "each rhythm's shakes are as long and as frequent as its label says" {
  rhythm = each(Rhythm.each_minute, :each_half_minute, :sparing)
  run = Run(Card { ..plain_card(1), rhythm }, [400, 60, 60, 300], Pace {}, 0, [])
  (first, second) = (run.shakes[0], run.shakes[1])
  period = match second.from - first.from {
    30 => "30 s"
    60 => "minute"
    180 => "3 minutes"
    else => "so often"
  }

  expect rhythm.label == "{first.to - first.from - run.pace.leeway} s every {period}"
}

test "a shake that would run into one of the tank's own pours is left out" {
  brisk = Card { ..plain_card(1), rhythm: :each_half_minute }
  run = Run(brisk, [129, 60, 74, 300], Pace { pour_seconds: 40 }, 0, [])
  expect starts(run.shakes) == [60, 90]
}

test "a leeway that reaches the next shake doesn't crowd it out" {
  brisk = Card { ..plain_card(1), rhythm: :each_half_minute }
  run = Run(brisk, [200, 60, 60, 300], Pace { pour_seconds: 20, leeway: 26 }, 0, [])
  expect starts(run.shakes) == [60, 90, 120, 150]
}

test "a pour is on time until the leeway has gone, either way" {
  timings = [235, 236, 244, 245].filter_map(now => developing().timing(now))
  expect timings == [:early, :on_time, :on_time, :late]
}

test "after a late pour, every bath that's left still gets its full time" {
  var run = developing()
  run.pour(400, [])
  expect starts(run.pours) == [0, 400, 460, 640, 940]
  expect starts(run.shakes) == [60, 120, 180, 520, 580]
}

test "after an early pour, the shakes of the bath that was cut short are gone" {
  var run = developing()
  run.pour(100, [])
  expect starts(run.shakes) == [60, 220, 280]
}

test "a late tank waits for other tanks' jobs, and then keeps its beat" {
  var run = developing()
  run.pour(270, [Span { from: 330, to: 345 }, Span { from: 400, to: 410 }])
  expect starts(run.pours) == [0, 270, 345, 525, 825]
  expect starts(run.shakes) == [60, 120, 180, 410, 465]
}

test "a shake that's put off past the next beat does for both, and none outlasts its bath" {
  var run = developing()
  run.pour(270, [Span { from: 385, to: 455 }])
  expect starts(run.shakes) == [60, 120, 180, 455]
  run = developing()
  run.pour(270, [Span { from: 445, to: 500 }])
  expect starts(run.shakes) == [60, 120, 180, 390]
}

test "a tank can't start off its plan if its developer couldn't come out on time" {
  busy = [Span { from: 270, to: 285 }]
  expect not planned(0).can_start(10, busy)
  expect planned(0).can_start(45, busy)
}
