// How much of each bottle is out in the tanks, and whether that leaves enough for another.
// What's out is measured in three ways:
// - `ml_out` is what's in the tanks now, by the pours that have been made.
// - `ml_timetabled_at` is what will be out in a given second, if every tank keeps to its timetable.
// - `ml_expected_at` also allows for the tanks that are running behind. Planning goes by this one.
// A function that begins with `spec_` says the same for the claims, apart from the code they judge.
import ./baths { Bath, Pace }
import ./bottle { Bottle }
import ./card { Card }
import ./run { Run }
import ./spans { Span }

// A tank has its volume out from the pour that begins that bath until the pour that ends it.
fn ml_in_tank(bottle: Bottle, tank: Run) -> Int {
  if tank.is_in(bottle.id.bath) { tank.ml_from(bottle) } else { 0 }
}

pub spec fn spec_ml_out(bottle: Bottle, tanks: [Run]) -> Int {
  tanks.sum(tank => if tank.bath() == bottle.id.bath { tank.ml_from(bottle) } else { 0 })
}

pub fn ml_out(bottle: Bottle, tanks: [Run]) -> Int {
  claim result == spec_ml_out(bottle, tanks)

  tanks.sum(tank => ml_in_tank(bottle, tank))
}

// The bottle for this tank's next pour, if it has too little in it now.
pub fn lacking(tank: Run, tanks: [Run], shelf: [Bottle]) -> Bottle? {
  claim (result is none) == has_enough_for_next_pour(tank, tanks, shelf)

  shelf.first_where(bottle => is_too_low(bottle, tank, ml_out(bottle, tanks)))
}

// The next pour would leave no more out of its bottle than that holds.
pub spec fn has_enough_for_next_pour(tank: Run, tanks: [Run], shelf: [Bottle]) -> Bool {
  every bottle in shelf {
    if tank.made == Int(bottle.id.bath) { has_enough_now(bottle, tank.card, tanks) }
  }
}

pub spec fn has_enough_now(bottle: Bottle, card: Card, tanks: [Run]) -> Bool {
  if card.uses(bottle) and bottle.volume is some(volume) {
    spec_ml_out(bottle, tanks) + card.ml_from(bottle) <= volume
  }
}

fn is_too_low(bottle: Bottle, tank: Run, out: Int) -> Bool {
  volume = bottle.volume else return false
  is_next = tank.goes_next_into(bottle.id.bath) and tank.card.uses(bottle)
  is_next and out + tank.card.ml_from(bottle) > volume
}

// A developer can't wait for its stop bath, so water stands in for one that's short.
pub fn stops_in_water(tank: Run, tanks: [Run], shelf: [Bottle]) -> Bool {
  if tank.is_in(:develop) { lacking(tank, tanks, shelf) is not none } else { tank.had_water }
}

// A stop bottle has just as much out, now and by the timetables, as if the tanks that were stopped
// in water weren't there. So none of them makes it short.
pub proof fn water_draws_nothing(bottle: Bottle, tanks: [Run], time: Int) {
  require bottle.id.bath == :stop

  spec others = tanks.filter(tank => not tank.had_water)
  claim spec_ml_out(bottle, tanks) == spec_ml_out(bottle, others)
  claim ml_timetabled_at(tanks, bottle, time) == ml_timetabled_at(others, bottle, time)
}

// The fixer that keeps this film in its stop bath. Until that pour is due, it counts on getting
// back whatever is due back first, unless that's overdue.
pub fn awaited_fixer(tank: Run, tanks: [Run], shelf: [Bottle], now: Int) -> Bottle? {
  claim if result is not none {
    tank.bath() == :stop and not has_enough_for_next_pour(tank, tanks, shelf)
  }

  claim if tank.bath() == :stop and tank.timing(now) != :early {
    (result is none) == has_enough_for_next_pour(tank, tanks, shelf)
  }

  if not tank.is_in(:stop) { return none }
  if tank.timing(now) != :early { return lacking(tank, tanks, shelf) }
  due = try tank.due()
  keepers = tanks.filter(other => other.is_in(:fix) and not is_moved_by(other, due, now))
  lacking(tank, keepers, shelf)
}

fn is_moved_by(tank: Run, time: Int, now: Int) -> Bool {
  tank.due() is some(due) and due < time and tank.timing(now) != :late
}

// A tank is expected to have this much out of a bottle, for this long.
data Draw { amount: Int, span: Span }

// A bottle that one more tank is to be filled from. That leaves `spare` for the others' draws.
pub type Supply { bottle: Bottle, spare: Int, draws: List<Draw> }

pub fn supplies_for(
  card: Card,
  pace: Pace,
  others: [Run],
  shelf: [Bottle],
  now: Int,
) -> List<Supply> {
  claim are_supplies_for(result, card, pace, others, shelf, now)

  var supplies = List<Supply>()
  for bottle in shelf {
    volume = bottle.volume else continue
    if not card.uses(bottle) { continue }
    draws = draws_on(bottle, pace, others, shelf, now)
    supplies.push(Supply { bottle, spare: volume - card.ml_from(bottle), draws })
  }

  supplies
}

pub spec fn are_supplies_for(
  supplies: [Supply],
  card: Card,
  pace: Pace,
  others: [Run],
  shelf: [Bottle],
  now: Int,
) -> Bool {
  every bottle in shelf {
    if card.uses(bottle) and bottle.volume is some(volume) {
      any it in supplies {
        it.bottle == bottle
          and it.spare == volume - card.ml_from(bottle)
          and are_allowed_for(it.draws, bottle, others, pace, now)
      }
    }
  }
}

// The draws are no less than the timetables say, nor, for a start that's due, than is out now.
spec fn are_allowed_for(
  draws: [Draw],
  bottle: Bottle,
  others: [Run],
  pace: Pace,
  now: Int,
) -> Bool {
  every time: Int {
    spec_ml_expected_at(draws, time) >= ml_timetabled_at(others, bottle, time)
      and if (time - now).abs() < pace.leeway {
        spec_ml_expected_at(draws, time) >= spec_ml_out(bottle, others)
      }
  }
}

fn draws_on(bottle: Bottle, pace: Pace, others: [Run], shelf: [Bottle], now: Int) -> List<Draw> {
  claim are_allowed_for(result, bottle, others, pace, now)

  var draws = List<Draw>()
  for place, tank in others {
    invariant are_allowed_for(draws, bottle, others[..place], pace, now)

    draws.push(draw_on(bottle, tank, expected_delay(tank, others, shelf, now), now, pace))
  }

  draws
}

// An overdue tank is expected to be moved on now, and one that waits for its fixer when that's all
// back. Either puts off the end of each bath that it has left.
fn expected_delay(tank: Run, tanks: [Run], shelf: [Bottle], now: Int) -> Int {
  claim result >= 0

  due = tank.due() else return 0
  var moved_at = if tank.timing(now) == :late { now } else { due }
  if awaited_fixer(tank, tanks, shelf, now) is some(fixer) {
    for other in tanks {
      if ml_in_tank(fixer, other) > 0 { moved_at = max(moved_at, other.pours[Int(Bath.wash)].to) }
    }
  }

  max(moved_at - due, 0)
}

fn draw_on(bottle: Bottle, tank: Run, delay: Int, now: Int, pace: Pace) -> Draw {
  claim if tank.had_water and bottle.id.bath == :stop { result.amount == 0 }

  bath = bottle.id.bath
  amount = if tank.has_left(bath) { 0 } else { tank.ml_from(bottle) }
  Span { from, to } = tank.span_in(bath)
  if not tank.is_in(bath) { return Draw { amount, span: Span { from, to: to + delay } } }

  // A start can be pressed a leeway off its time, and mustn't count on what's still in a tank.
  span = Span { from: min(from, now - pace.leeway), to: max(to + delay, now + pace.leeway) }
  Draw { amount, span }
}

spec fn spec_ml_expected_at(draws: [Draw], time: Int) -> Int {
  draws.sum(draw => if draw.span.from <= time < draw.span.to { draw.amount } else { 0 })
}

fn ml_expected_at(draws: [Draw], time: Int) -> Int {
  claim result == spec_ml_expected_at(draws, time)

  draws.sum(draw => if draw.span.covers(time) { draw.amount } else { 0 })
}

// When a draw next begins or ends.
fn next_change(draws: [Draw], time: Int) -> Int? {
  claim if result is some(next) { next > time }
  claim every later: Int {
    if time <= later and (result is none or result is some(next) and later < next) {
      every draw in draws { draw.span.covers(later) == draw.span.covers(time) }
    }
  }

  draws
    .filter(draw => time < draw.span.to)
    .map(draw => if time < draw.span.from { draw.span.from } else { draw.span.to })
    .min()
}

spec fn Supply.is_enough_for(self, bath: Span) -> Bool {
  every time in bath.from..bath.to { spec_ml_expected_at(@draws, time) <= @spare }
}

pub spec fn is_supplied(tank: Run, supplies: [Supply]) -> Bool {
  every it in supplies { it.is_enough_for(tank.span_in(it.bottle.id.bath)) }
}

// If the bottle would be short during a bath, returns a delay that the bath needs at the least.
fn Supply.delay_for(self, bath: Span) -> Int? {
  claim (result is none) == @is_enough_for(bath)
  claim if result is some(delay) { delay > 0 }

  var time = bath.from
  while time < bath.to {
    // What's out stays the same until the next change, so one second stands for all of those.
    next = next_change(@draws, time)
    if ml_expected_at(@draws, time) > @spare {
      return (next else panic("a tank that its bottle can't fill is refused")) - bath.from
    }

    time = try next
  }

  none
}

// Returns none if no bottle would be short. Otherwise no smaller delay would do.
pub fn delay_for(tank: Run, supplies: [Supply]) -> Int? {
  claim (result is none) == is_supplied(tank, supplies)
  claim if result is some(delay) { delay > 0 }

  supplies.filter_map(it => it.delay_for(tank.span_in(it.bottle.id.bath))).max()
}

// The bottles that this timetable would leave short, in the order of their baths.
pub fn short_for(tank: Run, supplies: [Supply]) -> List<Bottle> {
  claim result.is_empty() == is_supplied(tank, supplies)

  supplies
    .filter(it => it.delay_for(tank.span_in(it.bottle.id.bath)) is not none)
    .map(it => it.bottle)
    .sorted_by(bottle => Int(bottle.id.bath))
}

// What these tanks' timetables have out of a bottle in one second, for the baths that aren't over.
pub spec fn ml_timetabled_at(tanks: [Run], bottle: Bottle, time: Int) -> Int {
  bath = Int(bottle.id.bath)
  tanks.sum(
    tank => if tank.made <= bath + 1 and tank.pours[bath].from <= time < tank.pours[bath + 1].from {
      tank.ml_from(bottle)
    } else {
      0
    }
  )
}

// None of this tank's bottles is short in any second of its baths, beside the others. If its
// developer is due, that's in the bottle now.
pub spec fn has_enough(tank: Run, others: [Run], shelf: [Bottle], now: Int) -> Bool {
  every bottle in shelf {
    bath = Int(bottle.id.bath)
    is_never_short = if tank.card.uses(bottle) and bottle.volume is some(volume) {
      every time in tank.pours[bath].from..tank.pours[bath + 1].from {
        ml_timetabled_at(others, bottle, time) + tank.card.ml_from(bottle) <= volume
      }
    }

    is_due = bath == 0 and (tank.start() - now).abs() < tank.pace.leeway
    is_never_short and if is_due { has_enough_now(bottle, tank.card, others) }
  }
}

pub proof fn supplied_has_enough(
  tank: Run,
  supplies: [Supply],
  others: [Run],
  shelf: [Bottle],
  now: Int,
) {
  require tank.made <= 1 and are_supplies_for(supplies, tank.card, tank.pace, others, shelf, now)
  claim if is_supplied(tank, supplies) { has_enough(tank, others, shelf, now) }
}

pub proof fn only_started_tanks_count(tanks: [Run], begun: Size) {
  require begun <= tanks.size and every tank in tanks[begun..] { tank.made == 0 }
  claim every bottle: Bottle {
    spec_ml_out(bottle, tanks) == spec_ml_out(bottle, tanks[..begun])
  }

  if tanks.size > begun { only_started_tanks_count(tanks[..tanks.size - 1], begun) }
}
