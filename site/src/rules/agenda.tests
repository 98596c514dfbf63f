import ./baths { Pace }
import ./board { Board, Refusal }
import ./card { Card }
import ./fixtures { from_second_version, plain_card, sharing }
import ./run { Recipe }

// Tank 1's pours are due at 240, 300, 480 and 780, and tank 2's are each 25 seconds later.
fn two_developing() -> Board {
  var board = Board()
  board.set_waiting([plain_card(1), plain_card(2)])
  board.pour(1, 0)
  board.pour(2, 25)
  board
}

fn first_job(board: Board, now: Int) -> (Int, Chore, Stage) {
  job = jobs_to_do(board.plan(now), board.bottles, now)[0]
  (job.number, job.chore, job.stage)
}

test "a job leads the list from before it's due until its work is over" {
  board = two_developing()
  expect first_job(board, 44) == (2, :pour(:develop), :under_way)
  expect first_job(board, 45) == (1, :shake, :ahead)
  expect first_job(board, 60) == (1, :shake, :under_way)
  expect first_job(board, 69) == (1, :shake, :under_way)
  expect first_job(board, 70) == (2, :shake, :ahead)
  expect first_job(board, 236) == (1, :pour(:stop), :due)
}

test "the film that has been in its developer too long comes first" {
  expect first_job(two_developing(), 265) == (1, :pour(:stop), :late)
}

test "a late fixer gives way to a pour that's on time, and has no jobs after it" {
  var board = two_developing()
  board.pour(1, 240)
  board.pour(2, 265)
  expect first_job(board, 305) == (1, :pour(:fix), :late)
  expect first_job(board, 310) == (2, :pour(:fix), :ahead)
  expect first_job(board, 325) == (2, :pour(:fix), :due)
  board.pour(2, 325)
  expect first_job(board, 345) == (1, :pour(:fix), :late)
  expect jobs_to_do(board.plan(325), board.bottles, 325).count(job => job.number == 1) == 1
}

test "when an earlier version's long leeway makes two pours due, the earlier comes first" {
  pace = Pace { pour_seconds: 5, leeway: 26 }
  var cards = [plain_card(1, develop: 62), plain_card(2, develop: 122)]
  cards[0].steps[2].seconds = 62
  cards[1].rhythm = :still
  var started = Schedule()
  started.start(Recipe(cards[0], [62, 60, 62, 300], pace), [], 0)
  started.start(Recipe(cards[1], [122, 60, 180, 300], pace), [], 31)
  var board = from_second_version(pace, started, [])
  board.pour(1, 62)

  // Tank 1's fixer is due at 122, and tank 2's stop bath at 153.
  expect first_job(board, 130) == (1, :pour(:fix), :due)
}

// The stop baths are due at 240, 265 and 320, and tank 3 has a shake at 290.
fn three_developing() -> Board {
  var board = Board(), cards = [plain_card(1), plain_card(2), plain_card(3, develop: 210)]
  for edit card in cards {
    card.rhythm = if card.number == 3 { :sparing } else { :still }
    card.steps[1].seconds = 120
  }

  board.set_waiting(cards)
  for (number, now) in [(1, 0), (2, 25), (3, 110)] { board.pour(number, now) }
  board
}

// Each press is of one of three tanks, a few seconds after the last.
type TankNumber = Int where 1 <= it <= 3
type Gap = Int where 1 <= it <= 12
type Presses = List<(TankNumber, Gap)> where it.size <= 6

fn is_in_hand(job: Job) -> Bool { job.stage == :under_way and job.chore != :shake }

test "pours in hand are listed from the last press back, behind all that outranks each" (
  presses: Presses,
  delay: u8,
) {
  var board = three_developing(), now = 230 + Int(delay) % 90, latest_first = List<Int>()
  for (number, gap) in presses {
    now += gap
    board.pour(number, now) catch :out_of_date { continue }
    latest_first = [Int(number)] + latest_first.filter(it => it != number)
    for time in now..now + 25 {
      jobs = jobs_to_do(board.plan(time), board.bottles, time)
      in_hand = jobs.filter(is_in_hand).map(job => job.number)
      expect in_hand == latest_first.filter(it => in_hand.has(it))
      for place, job in jobs {
        if not is_in_hand(job) { continue }
        for behind in jobs[place + 1..].filter(it => not is_in_hand(it)) {
          expect not (behind.stage == :late and behind.chore == :pour(:stop))
          expect not (behind.stage is :due | :under_way and behind.at < job.at)
        }
      }
    }
  }
}

test "it's the press that counts, though one within the leeway is recorded at its planned time" {
  // Tank 2's pour is due at 265.
  (presses, last) = each(([(2, 261), (1, 263)], 1), ([(1, 267), (2, 269)], 2))
  var board = two_developing()
  for (number, now) in presses { board.pour(number, now) }
  expect first_job(board, 270) == (last, :pour(:stop), :under_way)
}

test "a shake that began before the last pour in hand still comes ahead of it" {
  var board = three_developing()
  for (number, now) in [(1, 285), (2, 292)] { board.pour(number, now) }
  expect jobs_to_do(board.plan(292), board.bottles, 292)[..3].map(job => job.number) == [3, 2, 1]
}

expect jobs_to_do(Schedule(), [], 0).is_empty()

// Tank 1 has the fixer from 300 until 1500. Tank 2 has been due to get it since 325.
fn waiting_for_fixer() -> Board {
  var board = sharing([:stop, :fix], [500, 500])
  var slow = copy board.waiting[0]
  slow.steps[2].seconds = 1200
  board.replace_card(copy board.waiting[0], slow)
  for (number, now) in [(1, 0), (2, 25), (1, 240), (2, 265), (1, 300)] { board.pour(number, now) }
  for seen in copy board.bottles { board.revise_bottle(seen, Bottle { ..seen, volume: 900 }) }
  board
}

test "a film that waits for its fixer doesn't hold up a start, as an overdue one would" {
  var board = waiting_for_fixer()
  board.add_card(plain_card(0))
  expect first_job(board, 860) == (3, :pour(:develop), :due)
  board.pour(3, 860)
}

test "no tank is planned into a bottle that such a film has, or is waiting for" {
  (bath, free_at) = each((Bath.stop, 1525), (:fix, 1705))
  var board = waiting_for_fixer(), card = Card { ..plain_card(0), volume: 500 }
  card.steps[Int(bath)].bottle = board.bottles[Int(bath) - 1].id
  board.add_card(card)
  expect free_at <= board.plan(860).runs[2].span_in(bath).from < free_at + 60
  expect board.pour(3, 860) fails Refusal.too_little_to_start(3, _)
}
