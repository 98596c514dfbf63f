// Starting a tank now, whether or not it's that tank's turn.
part of schedule

// Why a tank can't start: other tanks have the hands, or it would leave these bottles short.
pub type Obstacle = no_room | short(List<Bottle>)

// Adds a tank whose developer goes in now. If there are both obstacles, it gives the bottles.
pub fn Schedule.start(edit self, recipe: Recipe, shelf: [Bottle], now: Int) {
  claim succeeds
    == (old @has_room_to_start(recipe, shelf, now) and old @has_enough_to_start(recipe, shelf, now))
  claim if fails { identical(self, old self) } else { @has_started(old self, recipe, shelf, now) }

  busy = @busy(shelf, now)
  supplies = supplies_for(recipe.card, recipe.pace, @runs, shelf, now)
  tank = started_now(@next_in_turn(recipe, busy, supplies, now), now, busy) else {
    // Its bottles are then judged by the timetable that it would have alone.
    check_supplies(Run(recipe, now, []), supplies)
    fail Obstacle.no_room
  }

  check_supplies(tank, supplies)
  proof supplied_has_enough(tank, supplies, @runs, shelf, now)
  proof fits_among(tank, @runs, busy)
  @runs.push(tank)
}

// What a planned timetable becomes if its developer goes in now, if hands are free for that.
fn started_now(take planned: Run, now: Int, busy: [Span]) -> Run? {
  proved require planned.made == 0 and planned.is_clear_of(busy) and planned.is_shaken_throughout()
  claim if result is some(tank) {
    tank.card == old planned.card and tank.pace == old planned.pace and tank.made == 1
  }

  if not planned.can_start(now, busy) { return none }
  planned.pour(now, busy)
  planned
}

fn check_supplies(tank: Run, supplies: [Supply]) {
  claim succeeds == is_supplied(tank, supplies)

  short = short_for(tank, supplies)
  if not short.is_empty() { fail Obstacle.short(short) }
}

// There's room if the start is due, or else if nothing is in the way of the developer's jobs.
pub spec fn Schedule.has_room_to_start(self, recipe: Recipe, shelf: [Bottle], now: Int) -> Bool {
  (card, times, pace) = (recipe.card, recipe.times, recipe.pace)
  is_due = (now - @next_run(recipe, shelf, now).start()).abs() < pace.leeway
  is_due
    or (pour_at(now, pace).is_clear_of(@busy(shelf, now))
      and pour_at(now + times[0], pace).is_clear_of(@busy(shelf, now))
      and are_clear(beats(now, now + times[0], card.rhythm, pace), @busy(shelf, now)))
}

// No bottle is expected to be short during the baths that a start now would have.
pub spec fn Schedule.has_enough_to_start(self, recipe: Recipe, shelf: [Bottle], now: Int) -> Bool {
  if started_now(@next_run(recipe, shelf, now), now, @busy(shelf, now)) is some(tank) {
    is_supplied(tank, supplies_for(recipe.card, recipe.pace, @runs, shelf, now))
  }
}

// This is `before` with one more tank, which is in its developer. However far out of turn it
// started, its developer is shaken as its card says, none of its jobs is in another tank's way,
// and none of its bottles is short.
pub spec fn Schedule.has_started(
  self,
  before: Schedule,
  recipe: Recipe,
  shelf: [Bottle],
  now: Int,
) -> Bool {
  tank = @runs.last() else return false
  @runs == before.runs + [tank]
    and tank.follows(before.next_run(recipe, shelf, now), now, 0, before.busy(shelf, now))
    and tank.is_shaken(:develop, recipe.card.rhythm)
    and are_clear(tank.pours, before.busy(shelf, now))
    and has_enough(tank, before.runs, shelf, now)
}
