// Plays whole evenings with generated tanks, and checks them as a bystander with a stopwatch would.
import json
import ./agenda { Job, jobs_to_do }
import ./baths { AllowedPace, Bath, Pace, Rhythm }
import ./board { Board }
import ./bottle { Bottle }
import ./card { Card }
import ./fixtures { bottled_card, from_second_version, plain_card, stocked_board }
import ./run { Run }
import ./schedule { Schedule }

// Short baths and few tanks keep an evening quick to play.
type ShortBath = Int where 5 <= it <= 400
type FewRolls = Size where 1 <= it <= 3
data Order { seconds: [ShortBath; 4], rolls: FewRolls, rhythm: Rhythm }
type Orders = List<Order> where it.size <= 5

fn board_for(orders: [Order], pace: AllowedPace) -> Board {
  var board = stocked_board(), cards = List<Card>()
  board.set_pace(pace)
  small = copy board.bottles[0]
  board.revise_bottle(small, Bottle { ..small, capacity: 16 })
  for index, order in orders {
    var card = Card { ..bottled_card(index + 1, rolls: order.rolls), rhythm: order.rhythm }
    for bath, seconds in order.seconds { card.steps[bath].seconds = seconds }

    // The board refuses a developer that's shorter than its pour.
    card.steps[0].seconds = max(order.seconds[0], pace.pour_seconds + pace.leeway)
    cards.push(card)
  }

  board.set_waiting(cards)
  board
}

fn next_pour(board: Board, now: Int) -> Job? {
  jobs_to_do(board.plan(now), board.bottles, now)
    .first_where(job => job.chore != :shake and job.stage != :under_way)
}

fn needs_two_people(plan: Schedule) -> Bool {
  var tank_at = Map<Int, Int>()
  for tank in plan.runs {
    for job in tank.jobs() {
      for second in job.from..job.to {
        if tank_at.get_or_insert(second, tank.card.number) != tank.card.number { return true }
      }
    }
  }

  false
}

// Whether a job pours a fixer that has had more rolls than its tank's time allows for.
fn is_overtaken(board: Board, job: Job) -> Bool {
  tank = board.started.runs.first_where(it => it.card.number == job.number) else return false
  percent = 100 + 25 * (board.bottles[1].treated / 4)
  job.chore == :pour(:fix) and tank.times[2] * 100 < tank.card.step(:fix).seconds * percent
}

test "a volunteer who keeps within the leeway keeps the plan, unless a fixer needs longer" (
  orders: Orders,
  pace: AllowedPace,
  reaction: u8,
) {
  var board = board_for(orders, pace), now = 0
  var promised = board.plan(0).runs.map(tank => tank.pours)
  while next_pour(board, now) is some(job) {
    if job.at > 0 { now = max(now, job.at + reaction % pace.leeway) }
    needs_longer = is_overtaken(board, job)
    board.pour(job.number, now)
    plan = board.plan(now)
    for index, tank in plan.runs {
      if needs_longer and (tank.made == 0 or tank.card.number == job.number) {
        promised[index] = tank.pours
      }
    }

    expect plan.runs.map(tank => tank.pours) == promised
  }

  expect board.started.runs.count(tank => tank.is_done()) == orders.size
}

test "a volunteer who runs late is never wanted twice, and no film is cut short" (
  orders: Orders,
  pace: AllowedPace,
  delays: [u8; 7],
) {
  var board = board_for(orders, pace), now = 0, presses = 0
  while next_pour(board, now) is some(job) {
    // After a while they catch up, so that the evening is sure to end.
    now = max(now, job.at) + if presses < 30 { Int(delays[presses % 7]) } else { 0 }
    presses += 1
    board.pour(job.number, now) catch :no_room_to_start(_) { continue }
    expect not needs_two_people(board.plan(now))
  }

  rolls = orders.sum(order => Int(order.rolls))
  expect board.bottles.map(bottle => Int(bottle.treated)) == [1 + rolls, 3 + rolls]
  for tank in board.started.runs {
    expect Bath.all.all(bath => tank.seconds_in(bath) >= tank.card.step(bath).seconds)
  }
}

test "a tank that was started with any leeway keeps its plan, among new ones with 10 at most" (
  orders: Orders,
  pace: Pace,
  reaction: u8,
) {
  var started = Schedule(), now = 0
  expect started.start(plain_card(9), [240, 60, 180, 300], pace, [], 0)
  queue = board_for(orders, Pace { ..pace, leeway: min(pace.leeway, 10) })
  var board = from_second_version(pace, started, queue.waiting.map(card => card.limited_to([])))
  promised = board.plan(0).runs.map(tank => tank.pours)
  expect board.pace == queue.pace and not needs_two_people(board.plan(0))
  while next_pour(board, now) is some(job) {
    leeway: Int = if job.number == 9 { pace.leeway } else { queue.pace.leeway }
    if now >= job.at + reaction % leeway {
      board.pour(job.number, now)
    } else {
      // A long leeway makes a pour due before an earlier one is, so keep watching the cue.
      now = max(now + 1, job.at - pace.leeway)
    }
  }

  expect board.started.runs.map(tank => tank.pours) == promised
  expect board.started.runs[0].pace == pace and promised[0] == started.runs[0].pours
}

test "a volunteer who dawdles only over pours that can wait is never cued into another tank's job" (
  orders: Orders,
  pace: AllowedPace,
  delays: [u8; 7],
) {
  var board = board_for(orders, pace), now = 0, presses = 0, ready_at = 0
  while jobs_to_do(board.plan(now), board.bottles, now).first() is some(job) {
    is_urgent = job.chore is :pour(:develop) | :pour(:stop)
    if not job.awaits_press() or now < job.at or (now < ready_at and not is_urgent) {
      now += 1
      continue
    }

    board.pour(job.number, now)
    for other in jobs_to_do(board.plan(now), board.bottles, now) {
      if other.number == job.number or other.stage == :late { continue }
      expect other.at >= now + pace.pour_seconds
    }

    presses += 1
    now += pace.pour_seconds
    ready_at = now + delays[presses % 7]
  }

  expect board.started.runs.count(tank => tank.is_done()) == orders.size
}

// This volunteer may press any key at any time, whatever the cue says.
type TankNumber = Int where 1 <= it <= 5

type Move =
  | press(TankNumber)
  | obey_cue
  | pause(u8)
  | take_off(TankNumber)
  | refill
  | rename
  | clear

type Moves = List<Move> where it.size <= 30

// The seconds into the developer at which a card asks for a shake, worked out from its label.
fn asked_for(tank: Run) -> List<Int> {
  (length, period) = match tank.card.rhythm {
    :each_minute => (10, 60)
    :each_half_minute => (5, 30)
    :sparing => (10, 180)
    :still => return []
  }

  first = tank.pace.pour_seconds + tank.pace.leeway
  last = tank.times[0] - length - tank.pace.leeway
  List
    .filled_by(tank.times[0], second => second)
    .filter(second => first <= second <= last and second % period == 0)
}

// The seconds into the developer at which the cue will call for one.
fn cued(board: Board, tank: Run, now: Int) -> List<Int> {
  jobs_to_do(board.plan(now), board.bottles, now)
    .filter(job => job.number == tank.card.number and job.chore == :shake)
    .map(job => job.at - tank.start())
    .filter(second => second < tank.times[0])
}

test "in an unruly evening, a ledger agrees with the counts and every developer is shaken" (
  orders: Orders,
  pace: AllowedPace,
  moves: Moves,
) {
  var board = board_for(orders, pace), now = 0, presses = [0; 6], ledger = [1, 3]
  first_seen = copy board.bottles[0]
  for move in moves {
    var pressed: Int? = none
    match move {
      :press(number) => pressed = number
      :obey_cue => if next_pour(board, now) is some(job) {
        now = max(now, job.at)
        pressed = job.number
      }
      :pause(seconds) => now += seconds
      :take_off(number) => board.remove_tank(number)
      :refill => {
        board.refill(first_seen.id)
        ledger[0] = 0
      }
      :rename => {
        seen = Bottle { ..first_seen, name: board.bottles[0].name }
        board.revise_bottle(seen, Bottle { ..seen, name: "Batch {now}" })
      }
      :clear => board.clear_finished()
    }

    if pressed is some(number) and is_poured(edit board, number, now) {
      presses[number] += 1
      if presses[number] == 3 { ledger[1] += orders[number - 1].rolls }
      if presses[number] == 1 {
        ledger[0] += orders[number - 1].rolls
        tank = board.started.runs.last() else panic("it has just started")
        expect cued(board, tank, now) == asked_for(tank)
      }
    }

    expect board.bottles.map(bottle => Int(bottle.treated)) == ledger
    expect json.decode_saved<Board>(json.encode(board)) == board
  }

  expect not needs_two_people(board.plan(now))
}

fn is_poured(edit board: Board, number: Int, now: Int) -> Bool {
  board.pour(number, now) catch _ { return false }
  true
}
