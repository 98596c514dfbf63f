// Plays generated evenings with bottles that run short, and checks them second by second.
import ./agenda { jobs_to_do }
import ./baths { AllowedPace }
import ./board { Board, Refusal }
import ./fixtures { sharing }
import ./playing { Move, Order, board_for, next_pour, play }
import ./run { Recipe }
import ./schedule { Schedule }

// The model looks at every second, so these evenings are the shorter ones.
type ShortOrder = Order where it.seconds.all(seconds => seconds <= 200)
type Orders = List<ShortOrder> where 2 <= it.size <= 4
type FewPours = Size where it <= 5

// The other moves only change a count or a name, or clear away a tank that has nothing out.
type MoveForVolumes = Move where it is not :refill | :rename | :clear
type Moves = List<MoveForVolumes> where it.size <= 16

fn shelf() -> Board { sharing(Bath.all[..3], []) }

// What follows is a slow model. The shelf's bottles are in the order of their baths.
fn taken(board: Board, tank: Run, bath: Size) -> Int {
  if tank.card.steps[bath].bottle is none or (bath == 1 and tank.had_water) { return 0 }
  whole = board.bottles[bath].volume else return 0
  tank.card.volume else whole
}

fn is_over(board: Board, bath: Size, ml: Int) -> Bool {
  board.bottles[bath].volume is some(volume) and ml > volume
}

fn out_now(board: Board, bath: Size) -> Int {
  board.started.runs.sum(tank => if tank.made == bath + 1 { taken(board, tank, bath) } else { 0 })
}

fn is_short_now(board: Board, tank: Run) -> Bool {
  ml = if tank.made < 3 { taken(board, tank, tank.made) } else { 0 }
  ml > 0 and is_over(board, tank.made, out_now(board, tank.made) + ml)
}

// The bottles that are short in some second of this tank's baths, by the others' timetables.
fn short_names(board: Board, tank: Run, others: [Run]) -> List<Text> {
  var names = List<Text>()
  for bath in 0..3 {
    if taken(board, tank, bath) == 0 { continue }
    for second in tank.pours[bath].from..tank.pours[bath + 1].from {
      var ml = taken(board, tank, bath)
      for other in others {
        is_in = other.pours[bath].from <= second < other.pours[bath + 1].from
        if is_in and other.made <= bath + 1 { ml += taken(board, other, bath) }
      }

      if is_over(board, bath, ml) {
        names.push(board.bottles[bath].name)
        break
      }
    }
  }

  names
}

test "each waiting tank has the first start with hands and bottles, and says what it waits for" (
  orders: Orders,
  pace: AllowedPace,
  pours: FewPours,
) {
  set_time_limit(120s)
  var board = board_for(shelf(), orders, pace), now = 0
  for _ in 0..pours { _ = play(edit board, edit now, :obey_cue) }
  plan = board.plan(now)
  for place, tank in plan.runs {
    if tank.made > 0 { continue }
    ahead = plan.runs[..place]
    busy = ahead.flat_map(other => other.jobs() + other.latest_pour())
    earliest = max(now, ahead.last()?.start() else now)
    recipe = Recipe(tank.card, tank.times, pace)
    by_hands = Run(recipe, earliest, busy)
    var first = by_hands
    while not short_names(board, first, ahead).is_empty() {
      first = Run(recipe, first.start() + 1, busy)
    }

    expect tank.start() == first.start()
    expect plan.awaited_by(tank.card.number, board.bottles, now).map(bottle => bottle.name)
      == short_names(board, by_hands, ahead)
  }
}

test "a start out of turn is refused for just the bottles that it would leave short" (
  orders: Orders,
  pace: AllowedPace,
  pours: FewPours,
  pause: u8,
) {
  var board = board_for(shelf(), orders, pace), now = 0
  for _ in 0..pours { _ = play(edit board, edit now, :obey_cue) }
  now += pause
  if board.started.runs.any(tank => tank.timing(now) == :late) { return }
  for card in board.waiting {
    // The same start with no volumes shows its timetable, unless one is recorded at a planned time.
    var unmeasured = copy board, tried = copy board
    for place in 0..3 { _ = play(edit unmeasured, edit now, :correct(place, :blank)) }
    unmeasured.pour(card.number, now) catch _ { continue }
    tank = unmeasured.started.runs.last() else panic("it has just started")
    planned = board.started.next_run(Recipe(card, tank.times, pace), board.bottles, now)
    if tank.start() != now or planned.timing(now) == :on_time { continue }
    short = short_names(board, tank, board.started.runs)
    if short.is_empty() {
      tried.pour(card.number, now)
      expect tried.started.runs.last()?.pours == tank.pours
    } else {
      expect tried.pour(card.number, now) fails Refusal.too_little_to_start(card.number, short)
    }
  }
}

fn check_cue(board: Board, plan: Schedule, now: Int) {
  jobs = jobs_to_do(plan, board.bottles, now)
  for tank in plan.runs {
    next = jobs.find_where(
      job => job.number == tank.card.number and job.chore != :shake and job.stage != :under_way
    )
    is_called = next is some(place) and (place == 0 or jobs[place].awaits_press())
    is_short = is_short_now(board, tank)
    if tank.made == 1 {
      expect next is not none and stops_in_water(tank, plan.runs, board.bottles) == is_short
    } else if is_short {
      expect not is_called
    } else if not tank.is_done() {
      expect next is not none
        and (tank.made == 0 or plan.awaited_by(tank.card.number, board.bottles, now).is_empty())
    }
  }
}

test "in an unruly evening, no start overdraws a bottle, and no short one is cued but with water" (
  orders: Orders,
  pace: AllowedPace,
  moves: Moves,
) {
  set_time_limit(120s)
  var board = board_for(shelf(), orders, pace), now = 0
  for move in moves {
    before = copy board
    _ = play(edit board, edit now, move)
    plan = board.plan(now)
    for place, tank in plan.runs {
      if before.started.runs.get(place) is some(was) {
        if was.card.number == tank.card.number and was.made == 1 and tank.made == 2 {
          expect tank.had_water == is_short_now(before, was)
        }

        continue
      }

      expect short_names(board, tank, plan.runs[..place]).is_empty()
      if tank.made == 1 and taken(board, tank, 0) > 0 {
        expect not is_over(board, 0, out_now(board, 0))
      }
    }

    for bath, bottle in board.bottles { expect ml_out(bottle, plan.runs) == out_now(board, bath) }
    for time in now..now + 60 by 4 { check_cue(board, board.plan(time), time) }
  }

  // No two tanks wait for each other, so following the cue from here finishes every one.
  for _ in 0..100 { _ = play(edit board, edit now, :obey_cue) }
  expect board.waiting.is_empty() and board.started.runs.all(tank => tank.is_done())
}

test "a volunteer who keeps within the leeway keeps the plan, and finds no bottle short" (
  orders: Orders,
  pace: AllowedPace,
  reaction: u8,
) {
  var board = board_for(shelf(), orders, pace), now = 0
  promised = board.plan(0).runs.map(tank => tank.pours)
  while next_pour(board, now) is some(job) {
    if job.at > 0 { now = max(now, job.at + reaction % pace.leeway) }
    board.pour(job.number, now)
    plan = board.plan(now)
    expect plan.runs.map(tank => tank.pours) == promised
    for bath in 0..3 { expect not is_over(board, bath, out_now(board, bath)) }
    expect plan.runs.all(
      tank => not tank.had_water and awaited_fixer(tank, plan.runs, board.bottles, now) is none
    )
  }

  expect board.started.runs.count(tank => tank.is_done()) == orders.size
}
