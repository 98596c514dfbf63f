// Several tanks' timetables, which share one pair of hands.
import json { Json }
import ./bottle { Bottle }
import ./run { Recipe, Run, pour_at }
import ./shaking { beats }
import ./spans { Span, are_clear }
import ./supply {
  Supply, awaited_fixer, delay_for, has_enough, is_supplied, short_for, stops_in_water,
  supplied_has_enough, supplies_for,
}

part schedule_start

pub type Schedule { pub readonly runs: List<Run> }
  // No job of one tank overlaps a job of another, and nor does a pour that was begun on time.
  // allow(slow-guard): One person starts only a dozen or so tanks in an evening.
  claim every i, one in @runs {
    every j, other in @runs { i == j or one.avoids(other) }
  }

pub Schedule is Json

// The same rule from the volunteer's side: in any one second, at most one tank wants them.
pub proof fn one_tank_at_a_time(schedule: Schedule, time: Int) {
  claim every i, one in schedule.runs {
    every j, other in schedule.runs {
      if wants_hands(one, time) and wants_hands(other, time) { i == j }
    }
  }
}

spec fn wants_hands(tank: Run, time: Int) -> Bool {
  is_poured = any pour in tank.pours[tank.made..] { pour.from <= time < pour.to }
  is_shaken = any shake in tank.shakes { shake.from <= time < shake.to }
  is_poured or is_shaken
}

// With the pours that are in hand, two tanks can want them at once, but only during a pour that was
// pressed off its time. The other tank isn't allowed to move out of that one's way.
pub proof fn only_an_off_time_pour_clashes(schedule: Schedule, time: Int) {
  claim every i, one in schedule.runs {
    every j, other in schedule.runs {
      if i != j and has_hands(one, time) and has_hands(other, time) {
        (is_pouring(one, time) and not one.was_on_time)
          or (is_pouring(other, time) and not other.was_on_time)
      }
    }
  }
}

spec fn is_pouring(tank: Run, time: Int) -> Bool {
  tank.made > 0 and tank.pours[tank.made - 1].from <= time < tank.pours[tank.made - 1].to
}

spec fn has_hands(tank: Run, time: Int) -> Bool {
  wants_hands(tank, time) or is_pouring(tank, time)
}

pub fn Schedule.new() -> Schedule { Schedule { runs: [] } }

pub fn Schedule.position(self, number: Int) -> Size? {
  @runs.find_where(tank => tank.card.number == number)
}

// Every job, along with any pour that's still in hand, or is overdue and not waiting for its fixer.
pub fn Schedule.busy(self, shelf: [Bottle], now: Int) -> List<Span> {
  claim every tank in @runs { tank.has_jobs_in(result) }
  claim every span in result {
    any tank in @runs {
      tank.needs_hands_for(span)
        or (tank.timing(now) == :late
          and awaited_fixer(tank, @runs, shelf, now) is none
          and span == pour_at(now, tank.pace))
    }
  }

  var busy = List<Span>()
  for tank in @runs {
    busy.append(tank.jobs())
    busy.extend(tank.latest_pour())
    is_overdue = tank.is_wet() and tank.timing(now) == :late
    if is_overdue and awaited_fixer(tank, @runs, shelf, now) is none {
      busy.push(pour_at(now, tank.pace))
    }
  }

  busy
}

// The other tanks' jobs, along with any pour of theirs that's still in hand.
pub fn Schedule.jobs_of_others(self, index: Size) -> List<Span> {
  claim every other, tank in @runs { other == index or tank.has_jobs_in(result) }
  claim every span in result {
    any other, tank in @runs { other != index and tank.needs_hands_for(span) }
  }

  var jobs = List<Span>()
  for other, tank in @runs {
    if other == index { continue }
    jobs.append(tank.jobs())
    jobs.extend(tank.latest_pour())
  }

  jobs
}

// The timetable that one more tank would get, if it started after all those here.
pub fn Schedule.next_run(self, recipe: Recipe, shelf: [Bottle], now: Int) -> Run {
  claim result.is_plan_for(recipe)
  claim result.start() > now - recipe.pace.leeway
  claim result.is_clear_of(@busy(shelf, now)) and result.is_shaken_throughout()
  claim result.has_time_to_pour(0)
  claim is_supplied(result, supplies_for(recipe.card, recipe.pace, @runs, shelf, now))
  claim has_enough(result, @runs, shelf, now)

  supplies = supplies_for(recipe.card, recipe.pace, @runs, shelf, now)
  tank = @next_in_turn(recipe, @busy(shelf, now), supplies, now)
  proof supplied_has_enough(tank, supplies, @runs, shelf, now)
  tank
}

fn Schedule.next_in_turn(self, recipe: Recipe, busy: [Span], supplies: [Supply], now: Int) -> Run {
  if @runs.last() is some(ahead) and ahead.made == 0 {
    return first_run(recipe, max(now, ahead.start()), busy, supplies)
  }

  // A start that has just come due is held for the leeway, so that there's time to press its key.
  lapsed = now - recipe.pace.leeway
  held = first_run(recipe, lapsed, busy, supplies)
  if held.start() > lapsed { held } else { first_run(recipe, now, busy, supplies) }
}

// The first timetable, from `earliest` on, for which hands are free and no bottle is short.
fn first_run(recipe: Recipe, earliest: Int, busy: [Span], supplies: [Supply]) -> Run {
  claim result.is_plan_for(recipe)
  claim result.start() >= earliest and result.is_clear_of(busy) and is_supplied(result, supplies)
  claim result.is_shaken_throughout() and result.has_time_to_pour(0)

  var tank = Run(recipe, earliest, busy)
  while delay_for(tank, supplies) is some(delay) { tank = Run(recipe, tank.start() + delay, busy) }

  tank
}

// The bottles that keep a waiting tank from the start that hands alone would allow it, or the fixer
// that keeps a started one in its stop bath.
pub fn Schedule.awaited_by(self, number: Int, shelf: [Bottle], now: Int) -> List<Bottle> {
  index = @position(number) else return []
  tank = @runs[index]
  if awaited_fixer(tank, @runs, shelf, now) is some(fixer) { return [fixer] }
  if tank.made > 0 { return [] }
  supplies = supplies_for(tank.card, tank.pace, @runs[..index], shelf, now)
  if supplies.is_empty() { return [] }
  ahead = Schedule { runs: @runs[..index] }
  recipe = Recipe(tank.card, tank.times, tank.pace)
  by_hands = ahead.next_in_turn(recipe, ahead.busy(shelf, now), [], now)
  if by_hands.start() < tank.start() { short_for(by_hands, supplies) } else { [] }
}

pub fn Schedule.add(edit self, recipe: Recipe, shelf: [Bottle], now: Int) {
  claim @runs == old @runs + [old @next_run(recipe, shelf, now)]

  tank = @next_run(recipe, shelf, now)
  proof fits_among(tank, @runs, @busy(shelf, now))
  @runs.push(tank)
}

// Records a started tank's next pour, just as the cue gave it. However late that is, no other tank
// moves.
pub fn Schedule.pour(edit self, index: Size, shelf: [Bottle], now: Int, needed: Int = 0) {
  proved require index < @runs.size and @runs[index].is_wet()
  claim @runs.size == old @runs.size
  claim every other, tank in old @runs { other == index or identical(@runs[other], tank) }
  claim @runs[index].follows(old @runs[index], now, needed, old @jobs_of_others(index))
  claim @runs[index].had_water
    == (old @runs[index].had_water or stops_in_water(old @runs[index], old @runs, shelf))

  busy = @jobs_of_others(index)
  of_water = stops_in_water(@runs[index], @runs, shelf)
  spec before = @runs[index]
  @runs[index].pour(now, busy, needed: needed, of_water: of_water)
  prove every other, tank in @runs {
    if other != index { @runs[index].avoids(tank) and tank.avoids(@runs[index]) }
  } by {
    still_avoids(before, @runs[index], tank, busy)
  }
}

// Gives a started tank's bath one more minute, and moves no other tank. Returns false if that's a
// developer, and they leave no room for it.
pub fn Schedule.add_minute(edit self, index: Size, now: Int) -> Bool {
  proved require index < @runs.size and @runs[index].is_wet()
  claim result == old @runs[index].has_room_for_minute(now, old @jobs_of_others(index))
  claim @runs.size == old @runs.size
  claim every other, tank in old @runs { other == index or identical(@runs[other], tank) }
  claim if result {
    @runs[index].is_extension_of(old @runs[index], now, old @jobs_of_others(index))
  } else {
    identical(self, old self)
  }

  busy = @jobs_of_others(index)
  spec before = @runs[index]
  if not @runs[index].add_minute(now, busy) { return false }
  prove every other, tank in @runs {
    if other != index { @runs[index].avoids(tank) and tank.avoids(@runs[index]) }
  } by {
    still_avoids(before, @runs[index], tank, busy)
  }

  true
}

// A tank that's clear of all the others' jobs is in none of their ways, nor they in its.
proof fn fits_among(tank: Run, others: [Run], busy: [Span]) {
  require tank.is_clear_of(busy) and every other in others { other.has_jobs_in(busy) }
  claim every other in others { tank.avoids(other) and other.avoids(tank) }
}

// A tank that keeps a job, or moves it clear of everything, stays out of another tank's way.
proof fn still_avoids(before: Run, after: Run, other: Run, busy: [Span]) {
  require before.avoids(other) and other.has_jobs_in(busy)
  require every pour in after.planned_pours() {
    before.planned_pours().has(pour) or pour.is_clear_of(busy)
  }

  require every shake in after.shakes { before.shakes.has(shake) or shake.is_clear_of(busy) }
  claim after.avoids(other) and other.avoids(after)
}

pub fn Schedule.retain(edit self, is_kept: pure fn(Run) -> Bool) {
  claim @runs == old @runs.filter(is_kept)

  @runs.retain(is_kept)
}

pub fn Schedule.forget_missing(edit self, shelf: [Bottle]) {
  claim @runs == old @runs.map(tank => tank.limited_to(shelf))

  @runs = @runs.map(tank => tank.limited_to(shelf))
}
