import ./fixtures { plain_card }

const times = [240, 60, 180, 300]

fn planned(start: Int) -> Run { Run(Recipe(plain_card(1), times, Pace {}), start, []) }
fn starts(spans: [Span]) -> List<Int> { spans.map(span => span.from) }

fn developing() -> Run {
  var run = planned(0)
  run.pour(0, [])
  run
}

test "a tank is shaken each minute in the developer and the fixer" {
  run = planned(1000)
  expect starts(run.pours) == [1000, 1240, 1300, 1480, 1780]
  expect starts(run.shakes) == [1060, 1120, 1180, 1360, 1420]
  expect run.pours[0].to == 1025 and run.shakes[0].to == 1075
}

test "the card's rhythm is for the developer alone" {
  stand = Run(Recipe(Card { ..plain_card(1), rhythm: :still }, times, Pace {}), 0, [])
  expect starts(stand.shakes) == [360, 420]
}

test "each rhythm's shakes are as long and as frequent as its label says" {
  rhythm = each(Rhythm.each_minute, :each_half_minute, :sparing)
  run = Run(Recipe(Card { ..plain_card(1), rhythm }, [400, 60, 60, 300], Pace {}), 0, [])
  (first, second) = (run.shakes[0], run.shakes[1])
  period = match second.from - first.from {
    30 => "30 s"
    60 => "minute"
    180 => "3 minutes"
    else => "so often"
  }

  expect rhythm.label == "{first.to - first.from - run.pace.leeway} s every {period}"
}

test "a shake that would run into one of the tank's own pours is left out" {
  brisk = Card { ..plain_card(1), rhythm: :each_half_minute }
  run = Run(Recipe(brisk, [129, 60, 74, 300], Pace { pour_seconds: 40 }), 0, [])
  expect starts(run.shakes) == [60, 90]
}

test "a leeway that reaches the next shake doesn't crowd it out" {
  brisk = Card { ..plain_card(1), rhythm: :each_half_minute }
  run = Run(Recipe(brisk, [200, 60, 60, 300], Pace { pour_seconds: 20, leeway: 26 }), 0, [])
  expect starts(run.shakes) == [60, 90, 120, 150]
}

test "a pour is on time until the leeway has gone, either way" {
  timings = [235, 236, 244, 245].filter_map(now => developing().timing(now))
  expect timings == [:early, :on_time, :on_time, :late]
}

test "after a late pour, every bath that's left still gets its full time" {
  var run = developing()
  run.pour(400, [])
  expect starts(run.pours) == [0, 400, 460, 640, 940]
  expect starts(run.shakes) == [60, 120, 180, 520, 580]
}

test "after an early pour, the shakes of the bath that was cut short are gone" {
  var run = developing()
  run.pour(100, [])
  expect starts(run.shakes) == [60, 220, 280]
}

test "a late tank waits for other tanks' jobs, and then keeps its beat" {
  var run = developing()
  run.pour(270, [Span { from: 330, to: 345 }, Span { from: 400, to: 410 }])
  expect starts(run.pours) == [0, 270, 345, 525, 825]
  expect starts(run.shakes) == [60, 120, 180, 410, 465]
}

test "a shake that's put off past the next beat does for both, and none outlasts its bath" {
  var run = developing()
  run.pour(270, [Span { from: 385, to: 455 }])
  expect starts(run.shakes) == [60, 120, 180, 455]
  run = developing()
  run.pour(270, [Span { from: 445, to: 500 }])
  expect starts(run.shakes) == [60, 120, 180, 390]
}

test "a tank can't start off its plan if its developer couldn't come out on time" {
  busy = [Span { from: 270, to: 285 }]
  expect not planned(0).can_start(10, busy)
  expect planned(0).can_start(45, busy)
}

// The plain tank, poured on time into this bath.
fn in_bath(bath: Bath) -> Run {
  var run = planned(0)
  for index in 0..=Int(bath) { run.pour(run.pours[index].from, []) }
  run
}

test "a film has yet to reach a bath, is in it or has left it, and never two of those" {
  run = in_bath(:stop)
  expect Bath.all.filter(bath => run.has_left(bath)) == [:develop]
  expect Bath.all.filter(bath => run.is_in(bath)) == [:stop]
  expect Bath.all.filter(bath => run.has_yet_to_reach(bath)) == [:fix, :wash]
  expect Bath.all.filter(bath => run.goes_next_into(bath)) == [:fix]
}

test "a minute more puts off the end of any bath, and those after it keep their own times" {
  (bath, pours, shakes) = each<(Bath, List<Int>, List<Int>)>(
    (:develop, [0, 300, 360, 540, 840], [60, 120, 180, 240, 420, 480]),
    (:stop, [0, 240, 360, 540, 840], [60, 120, 180, 420, 480]),
    (:fix, [0, 240, 300, 540, 840], [60, 120, 180, 360, 420, 480]),
    (:wash, [0, 240, 300, 480, 840], [60, 120, 180, 360, 420]),
  )

  var run = in_bath(bath)
  expect run.add_minute(run.span_in(bath).from + 30, [])
  expect starts(run.pours) == pours and starts(run.shakes) == shakes and run.times == times
}

test "a minute counts from now only once the leeway has gone, and makes up no beat that has passed" {
  (now, end, shakes) = each<(Int, Int, List<Int>)>(
    (236, 300, [240]),
    (240, 300, [240]),
    (244, 300, []),
    (245, 305, []),
    (290, 350, [300]),
    (400, 460, [420]),
    (1_800_000_050, 1_800_000_110, [1_800_000_060]),
  )

  var run = developing()
  expect run.add_minute(now, []) and run.due() == end and run.added == [60, 0, 0, 0]
  expect starts(run.shakes) == [60, 120, 180] + shakes + [end + 120, end + 180]
}

test "a developer's minute is refused if its end or a new shake is in another tank's way" {
  var run = developing()
  expect not run.add_minute(150, [each(Span { from: 324, to: 340 }, Span { from: 230, to: 241 })])
  expect run == developing()
}

test "it isn't refused for a shake that it had already, or for a later bath, which waits" {
  var run = developing()
  expect run.add_minute(175, [Span { from: 170, to: 195 }, Span { from: 325, to: 370 }])
  expect starts(run.pours) == [0, 300, 370, 550, 850]
  expect starts(run.shakes) == [60, 120, 180, 240, 430, 490]
}

test "a fixer's new end and its new shake wait for a gap" {
  var run = in_bath(:fix)
  expect run.add_minute(450, [Span { from: 470, to: 495 }, Span { from: 525, to: 550 }])
  expect starts(run.pours)[3..] == [550, 850] and starts(run.shakes)[3..] == [360, 420, 495]
}
