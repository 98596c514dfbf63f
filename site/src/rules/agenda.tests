import ./baths { Pace }
import ./board { Board }
import ./fixtures { from_second_version, plain_card }

// Tank 1's pours are due at 240, 300, 480 and 780, and tank 2's are each 25 seconds later.
fn two_developing() -> Board {
  var board = Board()
  board.set_waiting([plain_card(1), plain_card(2)])
  board.pour(1, 0)
  board.pour(2, 25)
  board
}

fn first_job(board: Board, now: Int) -> (Int, Chore, Stage) {
  job = jobs_to_do(board.plan(now), now)[0]
  (job.number, job.chore, job.stage)
}

test "a job leads the list from before it's due until its work is over" {
  board = two_developing()
  expect first_job(board, 44) == (2, :pour(:develop), :under_way)
  expect first_job(board, 45) == (1, :shake, :ahead)
  expect first_job(board, 60) == (1, :shake, :under_way)
  expect first_job(board, 69) == (1, :shake, :under_way)
  expect first_job(board, 70) == (2, :shake, :ahead)
  expect first_job(board, 236) == (1, :pour(:stop), :due)
}

test "the film that has been in its developer too long comes first" {
  expect first_job(two_developing(), 265) == (1, :pour(:stop), :late)
}

test "a late fixer gives way to a pour that's on time, and has no jobs after it" {
  var board = two_developing()
  board.pour(1, 240)
  board.pour(2, 265)
  expect first_job(board, 305) == (1, :pour(:fix), :late)
  expect first_job(board, 310) == (2, :pour(:fix), :ahead)
  expect first_job(board, 325) == (2, :pour(:fix), :due)
  board.pour(2, 325)
  expect first_job(board, 345) == (1, :pour(:fix), :late)
  expect jobs_to_do(board.plan(325), 325).count(job => job.number == 1) == 1
}

test "when an earlier version's long leeway makes two pours due, the earlier comes first" {
  pace = Pace { pour_seconds: 5, leeway: 26 }
  var cards = [plain_card(1, develop: 62), plain_card(2, develop: 122)]
  cards[0].steps[2].seconds = 62
  cards[1].rhythm = :still
  var started = Schedule()
  expect started.start(cards[0], [62, 60, 62, 300], pace, 0)
  expect started.start(cards[1], [122, 60, 180, 300], pace, 31)
  var board = from_second_version(pace, started, [])
  board.pour(1, 62)

  // Tank 1's fixer is due at 122, and tank 2's stop bath at 153.
  expect first_job(board, 130) == (1, :pour(:fix), :due)
}

expect jobs_to_do(Schedule(), 0).is_empty()
