import ./baths { Pace }
import ./card { Card }
import ./fixtures { plain_card }

fn plain(number: Int) -> Recipe { Recipe(plain_card(number), [240, 60, 180, 300], Pace {}) }

// Its pours are due at 240, 300, 480 and 780, and its shakes at 60, 120, 180, 360 and 420.
fn one_developing() -> Schedule {
  var schedule = Schedule()
  schedule.start(plain(1), [], 0)
  schedule
}

fn second_start(take schedule: Schedule, now: Int) -> Int {
  schedule.add(plain(2), [], now)
  schedule.runs[1].start()
}

test "a second tank starts as soon as the first has been poured" {
  expect second_start(one_developing(), 0) == 25
}

test "a start is held for the leeway, stays open while there's room, and then moves on" {
  starts = [29, 30, 35, 36].map(now => second_start(one_developing(), now))
  expect starts == [25, 30, 35, 85]
}

test "no tank is told to start while a pour is overdue" {
  expect second_start(one_developing(), 5000) == 5025
}

test "a tank can't start during another's pour or shake" {
  var schedule = one_developing()
  expect schedule.start(plain(2), [], each(1, 20, 40, 65)) fails Obstacle.no_room
  expect schedule.runs.size == 1
}

test "a late tank gives way to one that's on time" {
  var schedule = one_developing()
  schedule.start(plain(2), [], 27)
  schedule.pour(0, [], 250)
  expect schedule.runs[0].pours.map(pour => pour.from) == [0, 250, 350, 530, 830]
  expect schedule.runs[1].pours.map(pour => pour.from) == [25, 265, 325, 505, 805]
}

test "a start out of turn is refused if it would cost the developer a shake" {
  brisk = Card { ..plain_card(2), rhythm: :each_half_minute }
  var schedule = Schedule()
  schedule.start(Recipe(plain_card(1), [480, 30, 300, 600], Pace {}), [], 0)
  expect schedule.start(Recipe(brisk, [510, 60, 300, 600], Pace {}), [], 82) fails Obstacle.no_room

  // Fewer shakes do fit, and then it's the stop bath that waits for the first tank.
  sparing = Card { ..brisk, rhythm: :sparing }
  schedule.start(Recipe(sparing, [510, 30, 300, 600], Pace {}), [], 90)
  expect schedule.runs[1].shakes[..2].map(shake => shake.from) == [270, 450]
  expect schedule.runs[1].pours[..3].map(pour => pour.from) == [90, 600, 645]
}

test "a late tank's next pour waits for the pour that another tank has in hand" {
  var schedule = one_developing()
  quick = Recipe(plain_card(2), [240, 10, 180, 300], Pace { pour_seconds: 5 })
  schedule.start(quick, [], 85)
  schedule.pour(0, [], 400)
  schedule.pour(1, [], 402)

  // Tank 1's stop bath is being poured until 425.
  expect schedule.runs[1].due() == 425
}
