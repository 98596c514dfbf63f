// Plays whole evenings with generated tanks, and checks them as a bystander with a stopwatch would.
import json
import ./agenda { Job, jobs_to_do }
import ./baths { AllowedPace, Bath, Pace }
import ./board { Board, Refusal }
import ./bottle { Bottle }
import ./fixtures { from_second_version, plain_card, stocked_board }
import ./playing { Move, Order, board_for, next_pour, play }
import ./run { Recipe, Run }
import ./schedule { Schedule }

// Every tank uses both bottles. Those have no volume, so neither is ever short.
type BottledOrder = Order where it.one_shot == :wash
type Orders = List<BottledOrder> where it.size <= 5

// The developer has room for the most rolls that can be ordered.
fn shelf() -> Board {
  var board = stocked_board()
  small = copy board.bottles[0]
  board.revise_bottle(small, Bottle { ..small, capacity: 16 })
  board
}

fn needs_two_people(plan: Schedule) -> Bool {
  var tank_at = Map<Int, Int>()
  for tank in plan.runs {
    for job in tank.jobs() {
      for second in job.from..job.to {
        if tank_at.get_or_insert(second, tank.card.number) != tank.card.number { return true }
      }
    }
  }

  false
}

// Whether a job pours a fixer that has had more rolls than its tank's time allows for.
fn is_overtaken(board: Board, job: Job) -> Bool {
  tank = board.started.runs.first_where(it => it.card.number == job.number) else return false
  percent = 100 + 25 * (board.bottles[1].treated / 4)
  job.chore == :pour(:fix) and tank.times[2] * 100 < tank.card.step(:fix).seconds * percent
}

test "a volunteer who keeps within the leeway keeps the plan, unless a fixer needs longer" (
  orders: Orders,
  pace: AllowedPace,
  reaction: u8,
) {
  var board = board_for(shelf(), orders, pace), now = 0
  var promised = board.plan(0).runs.map(tank => tank.pours)
  while next_pour(board, now) is some(job) {
    if job.at > 0 { now = max(now, job.at + reaction % pace.leeway) }
    needs_longer = is_overtaken(board, job)
    board.pour(job.number, now)
    plan = board.plan(now)
    for index, tank in plan.runs {
      if needs_longer and (tank.made == 0 or tank.card.number == job.number) {
        promised[index] = tank.pours
      }
    }

    expect plan.runs.map(tank => tank.pours) == promised
  }

  expect board.started.runs.count(tank => tank.is_done()) == orders.size
}

test "a volunteer who runs late is never wanted twice, and no film is cut short" (
  orders: Orders,
  pace: AllowedPace,
  delays: [u8; 7],
) {
  var board = board_for(shelf(), orders, pace), now = 0, presses = 0
  while next_pour(board, now) is some(job) {
    // After a while they catch up, so that the evening is sure to end.
    now = max(now, job.at) + if presses < 30 { Int(delays[presses % 7]) } else { 0 }
    presses += 1
    board.pour(job.number, now) catch :no_room_to_start(_) { continue }
    expect not needs_two_people(board.plan(now))
  }

  rolls = orders.sum(order => Int(order.rolls))
  expect board.bottles.map(bottle => Int(bottle.treated)) == [1 + rolls, 3 + rolls]
  for tank in board.started.runs {
    expect Bath.all.all(bath => tank.seconds_in(bath) >= tank.card.step(bath).seconds)
  }
}

test "a tank that was started with any leeway keeps its plan, among new ones with 10 at most" (
  orders: Orders,
  pace: Pace,
  reaction: u8,
) {
  var started = Schedule(), now = 0
  started.start(Recipe(plain_card(9), [240, 60, 180, 300], pace), [], 0)
  queue = board_for(shelf(), orders, Pace { ..pace, leeway: min(pace.leeway, 10) })
  var board = from_second_version(pace, started, queue.waiting.map(card => card.limited_to([])))
  promised = board.plan(0).runs.map(tank => tank.pours)
  expect board.pace == queue.pace and not needs_two_people(board.plan(0))
  while next_pour(board, now) is some(job) {
    leeway: Int = if job.number == 9 { pace.leeway } else { queue.pace.leeway }
    if now >= job.at + reaction % leeway {
      board.pour(job.number, now)
    } else {
      // A long leeway makes a pour due before an earlier one is, so keep watching the cue.
      now = max(now + 1, job.at - pace.leeway)
    }
  }

  expect board.started.runs.map(tank => tank.pours) == promised
  expect board.started.runs[0].pace == pace and promised[0] == started.runs[0].pours
}

test "a volunteer who dawdles only over pours that can wait is never cued into another tank's job" (
  orders: Orders,
  pace: AllowedPace,
  delays: [u8; 7],
) {
  var board = board_for(shelf(), orders, pace), now = 0, presses = 0, ready_at = 0
  while jobs_to_do(board.plan(now), board.bottles, now).first() is some(job) {
    is_urgent = job.chore is :pour(:develop) | :pour(:stop)
    if not job.awaits_press() or now < job.at or (now < ready_at and not is_urgent) {
      now += 1
      continue
    }

    board.pour(job.number, now)
    for other in jobs_to_do(board.plan(now), board.bottles, now) {
      if other.number == job.number or other.stage == :late { continue }
      expect other.at >= now + pace.pour_seconds
    }

    presses += 1
    now += pace.pour_seconds
    ready_at = now + delays[presses % 7]
  }

  expect board.started.runs.count(tank => tank.is_done()) == orders.size
}

type MoveWithoutVolumes = Move where it is not :correct(..)
type Moves = List<MoveWithoutVolumes> where it.size <= 30

// The seconds into a developer this long at which a card asks for a shake, worked out from its
// label.
fn asked_for(tank: Run, seconds: Int) -> List<Int> {
  (length, period) = match tank.card.rhythm {
    :each_minute => (10, 60)
    :each_half_minute => (5, 30)
    :sparing => (10, 180)
    :still => return []
  }

  first = tank.pace.pour_seconds + tank.pace.leeway
  last = seconds - length - tank.pace.leeway
  List
    .filled_by(seconds, second => second)
    .filter(second => first <= second <= last and second % period == 0)
}

// The seconds into the developer at which the cue will call for one.
fn cued(board: Board, tank: Run, now: Int) -> List<Int> {
  jobs_to_do(board.plan(now), board.bottles, now)
    .filter(job => job.number == tank.card.number and job.chore == :shake)
    .map(job => job.at - tank.start())
    .filter(second => second < tank.times[0])
}

test "in an unruly evening, a ledger agrees with the counts and every developer is shaken" (
  orders: Orders,
  pace: AllowedPace,
  moves: Moves,
) {
  var board = board_for(shelf(), orders, pace), now = 0, presses = [0; 6], ledger = [1, 3]
  for move in moves {
    if move == :refill and lowest_developing(board, presses) is some(number) {
      expect play(edit board, edit now, move) fails Refusal.not_drained(number, _)
    } else if play(edit board, edit now, move) is some(number) {
      presses[number] += 1
      if presses[number] == 3 { ledger[1] += orders[number - 1].rolls }
      if presses[number] == 1 {
        ledger[0] += orders[number - 1].rolls
        tank = board.started.runs.last() else panic("it has just started")
        expect cued(board, tank, now) == asked_for(tank, tank.times[0])
      }
    } else if move == :refill {
      ledger[0] = 0
    }

    expect board.bottles.map(bottle => Int(bottle.treated)) == ledger
    expect json.decode_saved<Board>(json.encode(board)) == board
  }

  expect not needs_two_people(board.plan(now))
}

// A tank that's still on the board is in its developer if it has been pressed just once.
fn lowest_developing(board: Board, presses: [Int]) -> Int? {
  for number, count in presses {
    if count == 1 and board.started.position(number) is not none { return number }
  }

  none
}

// A slow model of one more minute, which looks at each second that the other tanks have taken.
fn check_minute(edit board: Board, index: Size, now: Int) {
  (before, was) = (copy board, copy board.started.runs[index])
  bath = was.bath() else return
  var taken = Set<Int>()
  for other in board.started.runs.filter(it => it != was) {
    for job in other.jobs() + other.latest_pour() {
      for second in job.from..job.to { taken.add(second) }
    }
  }

  (began, due) = (was.pours[was.made - 1].from, was.pours[was.made].from)
  pour_length = was.pace.pour_seconds + was.pace.leeway
  asked = (if now - due >= was.pace.leeway { now } else { due }) + 60
  var end = first_free(taken, asked, pour_length), new_shakes = List<Int>()
  if bath == :develop {
    new_shakes = asked_for(was, asked - began)
      .filter(second => began + second >= now and not asked_for(was, due - began).has(second))
      .map(second => began + second)
    shake_length = was.card.rhythm.shake_seconds + was.pace.leeway
    if end != asked or new_shakes.any(at => first_free(taken, at, shake_length) != at) {
      expect board.add_minute(was.card.number, now) fails Refusal.no_room_for_minute(_)
      return
    }
  }

  board.add_minute(was.card.number, now)
  tank = board.started.runs[index]
  expect tank.pours[..was.made] == was.pours[..was.made] and tank.due() == end
  if bath != :fix {
    expect shakes_before(tank, end) == shakes_before(was, due) + new_shakes
  }

  for later in was.made..4 {
    end = first_free(taken, end + max(was.times[later], pour_length), pour_length)
    expect tank.pours[later + 1].from == end
  }

  expect board.started.runs == before.started.runs.map(it => if it == was { tank } else { it })
  expect board.bottles == before.bottles and board.waiting == before.waiting
}

fn first_free(taken: Set<Int>, earliest: Int, length: Int) -> Int {
  var start = earliest, second = earliest
  while second < start + length {
    if taken.has(second) { start = second + 1 }
    second += 1
  }

  start
}

fn shakes_before(tank: Run, end: Int) -> List<Int> {
  tank.shakes.map(shake => shake.from).filter(time => time < end)
}

// The volunteer may make the next pour, and then pauses, and gives one of the tanks a minute.
data Turn { pours: Bool, pause: u8, tank: u8 }
type Turns = List<Turn> where it.size <= 12

test "a minute more matches a second-by-second model, and is refused only for a collision" (
  orders: Orders,
  pace: AllowedPace,
  turns: Turns,
) {
  var board = board_for(shelf(), orders, pace), now = 0
  for turn in turns {
    if turn.pours or board.started.runs.size < 2 { _ = play(edit board, edit now, :obey_cue) }
    if board.started.runs.size < min(orders.size, 2) or orders.is_empty() { continue }
    now += turn.pause
    check_minute(edit board, turn.tank % board.started.runs.size, now)
    expect json.decode_saved<Board>(json.encode(board)) == board
  }

  expect not needs_two_people(board.plan(now))
}
