// How much of each bottle is out in the tanks, and whether that leaves enough for another.
import ./baths { Bath, Pace }
import ./bottle { Bottle }
import ./card { Card }
import ./run { Run }
import ./spans { Span }

// A tank has its volume out from the pour that begins that bath until the pour that ends it.
fn in_tank(bottle: Bottle, tank: Run) -> Int {
  if tank.made == Int(bottle.id.bath) + 1 { tank.card.takes_from(bottle) } else { 0 }
}

pub fn out_of(bottle: Bottle, tanks: [Run]) -> Int { tanks.sum(tank => in_tank(bottle, tank)) }

// The bottle for this tank's next pour, if it has too little in it now.
pub fn lacking(tank: Run, tanks: [Run], shelf: [Bottle]) -> Bottle? {
  shelf.first_where(bottle => is_too_low(bottle, tank, out_of(bottle, tanks)))
}

fn is_too_low(bottle: Bottle, tank: Run, out: Int) -> Bool {
  volume = bottle.volume else return false
  is_next = tank.made == Int(bottle.id.bath) and tank.card.uses(bottle)
  is_next and out + tank.card.takes_from(bottle) > volume
}

// A developer can't wait for its stop bath, so water stands in for one that's short.
pub fn stops_in_water(tank: Run, tanks: [Run], shelf: [Bottle]) -> Bool {
  if tank.bath() == :develop { lacking(tank, tanks, shelf) is not none } else { tank.had_water }
}

// The fixer that keeps this film in its stop bath. Until that pour is due, it counts on getting
// back whatever is due back first, unless that's overdue.
pub fn awaited_fixer(tank: Run, tanks: [Run], shelf: [Bottle], now: Int) -> Bottle? {
  if tank.bath() != :stop { return none }
  if tank.timing(now) != :early { return lacking(tank, tanks, shelf) }
  due = try tank.due()
  keepers = tanks.filter(other => other.bath() == :fix and not is_moved_by(other, due, now))
  lacking(tank, keepers, shelf)
}

fn is_moved_by(tank: Run, time: Int, now: Int) -> Bool {
  tank.due() is some(due) and due < time and tank.timing(now) != :late
}

// A tank is expected to have this much out of a bottle, for this long.
data Draw { amount: Int, span: Span }

// A bottle that one more tank is to be filled from. That leaves `spare` for the others' draws.
pub type Supply { bottle: Bottle, spare: Int, draws: List<Draw> }

pub fn supplies_for(
  card: Card,
  pace: Pace,
  others: [Run],
  shelf: [Bottle],
  now: Int,
) -> List<Supply> {
  shelf.filter_map(bottle => {
    volume = try bottle.volume
    if not card.uses(bottle) { return none }
    draws =
      others.map(tank => draw_on(bottle, tank, expected_delay(tank, others, shelf, now), now, pace))
    Supply { bottle, spare: volume - card.takes_from(bottle), draws }
  })
}

// An overdue tank is expected to be moved on now, and one that waits for its fixer when that's all
// back. Either puts off the end of each bath that it has left.
fn expected_delay(tank: Run, tanks: [Run], shelf: [Bottle], now: Int) -> Int {
  due = tank.due() else return 0
  var moved_at = if tank.timing(now) == :late { now } else { due }
  if awaited_fixer(tank, tanks, shelf, now) is some(fixer) {
    for other in tanks {
      if in_tank(fixer, other) > 0 { moved_at = max(moved_at, other.pours[Int(Bath.wash)].to) }
    }
  }

  max(moved_at - due, 0)
}

fn draw_on(bottle: Bottle, tank: Run, delay: Int, now: Int, pace: Pace) -> Draw {
  bath = bottle.id.bath
  amount = if tank.made <= Int(bath) + 1 { tank.card.takes_from(bottle) } else { 0 }
  Span { from, to } = tank.span_in(bath)
  if tank.bath() != bath { return Draw { amount, span: Span { from, to: to + delay } } }

  // A start can be pressed a leeway off its time, and mustn't count on what's still in a tank.
  span = Span { from: min(from, now - pace.leeway), to: max(to + delay, now + pace.leeway) }
  Draw { amount, span }
}

fn out_at(draws: [Draw], time: Int) -> Int {
  draws.sum(draw => if draw.span.covers(time) { draw.amount } else { 0 })
}

// When a draw next begins or ends.
fn next_change(draws: [Draw], time: Int) -> Int? {
  draws
    .filter(draw => time < draw.span.to)
    .map(draw => if time < draw.span.from { draw.span.from } else { draw.span.to })
    .min()
}

// If the bottle would be short during a bath, returns a delay that the bath needs at the least.
fn Supply.delay_for(self, bath: Span) -> Int? {
  var time = bath.from
  while time < bath.to {
    next = next_change(@draws, time)
    if out_at(@draws, time) > @spare {
      return (next else panic("a tank that its bottle can't fill is refused")) - bath.from
    }

    time = try next
  }

  none
}

// Returns none if no bottle would be short. Otherwise no smaller delay would do.
pub fn delay_for(tank: Run, supplies: [Supply]) -> Int? {
  supplies.filter_map(it => it.delay_for(tank.span_in(it.bottle.id.bath))).max()
}

// The bottles that this timetable would leave short, in the order of their baths.
pub fn short_for(tank: Run, supplies: [Supply]) -> List<Bottle> {
  supplies
    .filter(it => it.delay_for(tank.span_in(it.bottle.id.bath)) is not none)
    .map(it => it.bottle)
    .sorted_by(bottle => Int(bottle.id.bath))
}
