import ./baths { Pace }
import ./fixtures { bottled_card, developer, fixer, plain_card, sharing, stocked_board }

fn evening() -> Board {
  var board = stocked_board()
  board.set_waiting([bottled_card(1, rolls: 2), plain_card(2), bottled_card(3, rolls: 3)])
  board
}

fn treated(board: Board) -> List<Int> { board.bottles.map(bottle => Int(bottle.treated)) }

test "times are adjusted for the rolls ahead, whether or not those have started" {
  expected = [[264, 60, 180, 300], [240, 60, 180, 300], [312, 60, 225, 300]]
  var board = evening()
  expect board.plan(0).runs.map(tank => tank.times) == expected
  board.pour(1, 0)
  expect board.plan(0).runs.map(tank => tank.times) == expected
}

test "a tank that jumps the queue gets the fresher bottle's times" {
  var board = evening()
  board.pour(3, 0)
  expect board.plan(0).runs.map(tank => tank.times[0]) == [264, 336, 240]
}

test "rolls are counted as they go into each bottle, and stay counted" {
  var board = evening()
  board.pour(1, 0)
  board.pour(1, 264)
  expect treated(board) == [3, 3] and board.reserved(fixer) == 5
  board.pour(1, 324)
  expect treated(board) == [3, 5] and board.reserved(fixer) == 3
  board.remove_tank(1)
  expect treated(board) == [3, 5]
}

test "a full bottle takes no more rolls, and can't shrink or leave" {
  var board = evening()
  expect board.set_waiting(board.waiting + [bottled_card(4)]) fails Refusal.over_capacity(
    "ID-11",
    7,
    6,
  )
  full = copy board.bottles[0]
  expect board.revise_bottle(full, Bottle { ..full, capacity: 5 }) fails Refusal.over_capacity(
    "ID-11",
    6,
    5,
  )
  expect board.remove_bottle(developer) fails Refusal.bottle_in_use("ID-11")
}

test "a bottle's form undoes nothing that was done while it was open" {
  var board = evening()
  seen = copy board.bottles[1]
  renamed = Bottle { ..seen, name: "Hypam" }
  board.revise_bottle(seen, Bottle { ..seen, capacity: 12 })
  expect board.revise_bottle(seen, renamed) fails Refusal.out_of_date
  expect board.add_bottle(renamed) fails Refusal.out_of_date
  board.set_waiting([])
  board.remove_bottle(fixer)
  expect board.revise_bottle(seen, renamed) fails Refusal.out_of_date
}

test "a number that a waiting or a started tank has is refused" {
  var board = evening()
  board.pour(1, 0)
  number = each(1, 3)
  expect board.set_waiting(board.waiting + [plain_card(number)]) fails Refusal.number_taken(number)
}

test "a card can't name a bottle that isn't on the shelf, or that holds another chemical" {
  var board = evening(), card = plain_card(4)
  card.steps[0].bottle = each(BottleId { ..developer, serial: 9 }, fixer)
  expect board.add_card(card) fails Refusal.not_on_shelf(:develop)
}

test "a new card gets the lowest number that's free" {
  var board = evening()
  board.pour(1, 0)
  board.remove_tank(2)
  for _ in 0..2 { board.add_card(plain_card(1)) }
  expect board.waiting.map(card => card.number) == [3, 2, 4]
}

test "a bottle stays until the last tank has been in it, and its serial isn't given out again" {
  var board = stocked_board()
  board.add_card(bottled_card(1))
  for now in [0, 264] { board.pour(1, now) }
  expect board.remove_bottle(fixer) fails Refusal.bottle_in_use("Rapid")
  board.pour(1, 324)
  board.remove_bottle(fixer)
  expect board.free_serial() == 3
}

test "a card can't be changed once its tank has started" {
  var board = evening()
  board.pour(2, 0)
  expect board.replace_card(plain_card(2), plain_card(2, develop: 300)) fails Refusal.out_of_date
}

test "a pace's form is too late once the pace has changed, whatever else is wrong with it" {
  var board = Board()
  board.add_card(plain_card(1, develop: 30))
  board.replace_pace(Pace {}, Pace { leeway: 6 })
  slow = Pace { pour_seconds: 60 }
  expect board.replace_pace(Pace {}, slow) fails Refusal.out_of_date
  expect board.replace_pace(Pace { leeway: 6 }, slow) fails Refusal.too_brief(1)
}

test "a tank that's finished or unknown can't be poured" {
  var board = evening()
  for now in 0..5 { board.pour(1, now) }
  expect board.pour(each(1, 9), 5) fails Refusal.out_of_date
}

test "a count that's corrected after a tank starts can lengthen its fixer, but never shortens it" {
  (rolls, seconds) = each((0, 225), (4, 225), (8, 270))
  var board = stocked_board()
  board.revise_bottle(copy board.bottles[1], Bottle { ..board.bottles[1], treated: 4 })
  board.add_card(bottled_card(1))
  for now in [0, 264] { board.pour(1, now) }
  board.revise_bottle(copy board.bottles[1], Bottle { ..board.bottles[1], treated: rolls })
  board.pour(1, 326)
  expect board.started.runs[0].pours[2..].map(pour => pour.from)
    == [324, 324 + seconds, 624 + seconds]
}

test "a bottle has to hold the largest tank that's yet to be filled from it, started or not" {
  var board = sharing([:fix], [500, 700, none])
  for (number, now) in [(2, 0), (2, 240)] { board.pour(number, now) }
  seen = copy board.bottles[0]
  expect board.revise_bottle(seen, Bottle { ..seen, volume: 400 }) fails Refusal.over_volume(
    "Rapid",
    700,
    400,
  )
  board.pour(2, 300)
  expect board.revise_bottle(seen, Bottle { ..seen, volume: 400 }) fails Refusal.over_volume(
    "Rapid",
    500,
    400,
  )
  board.remove_tank(1)
  board.revise_bottle(seen, Bottle { ..seen, volume: 400 })
  board.pour(2, 480)
  board.refill(seen.id)
  expect board.bottles[0].volume == 400
}

test "a fresh batch is refused for the lowest number that has it, until each is moved on or off" {
  var board = sharing([:fix], [500, 500])
  for (number, now) in [(2, 0), (1, 25), (2, 240), (1, 265), (2, 300), (1, 325)] {
    board.pour(number, now)
  }

  id = board.bottles[0].id
  expect board.refill(id) fails Refusal.not_drained(1, "Rapid")
  board.pour(1, 505)
  expect board.refill(id) fails Refusal.not_drained(2, "Rapid")
  board.remove_tank(2)
  board.refill(id)
  expect treated(board) == [0]
}

test "a bottle's count can be typed, and it can be discarded, while its chemical is in a tank" {
  var board = sharing([:develop], [600])
  board.pour(1, 0)
  seen = copy board.bottles[0]
  board.revise_bottle(seen, Bottle { ..seen, treated: 0 })
  expect treated(board) == [0] and board.remove_bottle(seen.id) succeeds
}

test "a start isn't due while its developer is in another tank, even within a long leeway" {
  var board = sharing([:develop], [600, 600])
  board.set_pace(Pace { pour_seconds: 5, leeway: 10 })

  // With no shakes to fit in, tank 2 can start as soon as tank 1's stop bath has been poured.
  board.replace_card(copy board.waiting[1], Card { ..board.waiting[1], rhythm: :still })
  board.pour(1, 0)
  expect board.plan(0).runs[1].start() == 255
  expect board.plan(249).runs[1].timing(249) == :early
  expect board.pour(2, 249) fails Refusal.too_little_to_start(2, ["ID-11"])
  board.pour(1, 249)
  expect board.plan(249).runs[1].start() == 255
}

test "only a tank that's in a bath can have a minute more" {
  var board = evening()
  for now in [0, 264, 324, 504, 804] { board.pour(1, now) }
  expect board.add_minute(each(1, 2, 9), 900) fails Refusal.out_of_date
}
