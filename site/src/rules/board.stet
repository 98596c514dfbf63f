// The whole evening: the bottles on the shelf, the tanks that have started and those that wait.
// This file has the rules that every board keeps, and each part has the methods for one subject.
import json { Json }
import ./baths { AllowedPace, Bath, Pace, bath_count, longest_leeway }
import ./bottle { Bottle, BottleId, lengthened }
import ./card { Card }
import ./run { Recipe, Run, Times, pour_count }
import ./schedule { Schedule }
import ./supply {
  has_enough, has_enough_for_next_pour, ml_timetabled_at, only_started_tanks_count, spec_ml_out,
}

part board_shelf
part board_queue
part board_plan
part board_pour
part board_start
part board_move_on
part board_minute
part board_v1
part board_v2

pub type Refusal =
  | over_capacity(name: Text, assigned: Int, capacity: Int)
  | over_volume(name: Text, takes: Int, holds: Int)
  | bottle_in_use(name: Text)
  | not_drained(number: Int, name: Text)
  | not_on_shelf(Bath)
  | number_taken(number: Int)
  | too_brief(number: Int)
  | no_room_to_start(number: Int)
  | no_room_for_minute(number: Int)
  | too_little_to_start(number: Int, names: List<Text>)
  | out_of_date  // What was asked for no longer applies, as when another tab got there first.

// `is_sample` says that its times and counts began as made-up ones, however it has changed since.
pub type Board {
  pub readonly pace: AllowedPace,
  pub readonly bottles: List<Bottle>,
  pub readonly started: Schedule,
  pub readonly waiting: List<Card>,
  pub readonly is_sample: Bool = false,
}
  // A bottle is never assigned more rolls than its stated capacity.
  // allow(slow-guard): A club has only a handful of bottles and tanks.
  claim every bottle in @bottles {
    bottle.treated
        + @started.runs.sum(tank => tank.rolls_to_come(bottle.id))
        + @waiting.sum(card => Int(card.rolls_for(bottle.id)))
      <= bottle.capacity
  }
  // No roll is counted twice, or against the wrong one of two bottles.
  // allow(slow-guard): As above.
  claim every i, one in @bottles {
    every j, other in @bottles { i == j or one.id != other.id }
  }
  // Every bottle that's still to be poured is on the shelf, so no roll counts against nothing.
  // allow(slow-guard): As above.
  claim are_stocked(@bottles, @started.runs, @waiting)
  // A number is a key, so it has to mean one tank.
  // allow(slow-guard): As above.
  claim are_numbered_apart(@started.runs, @waiting)
  claim every tank in @started.runs { tank.made > 0 }
  // No tank waits for a bottle that couldn't fill it even with nothing out.
  // allow(slow-guard): As above.
  claim can_be_filled(@bottles, @started.runs, @waiting)
  // Nothing but a pour or a minute more moves a started tank, and only these take one off the
  // board.
  claim every pub method except [pour, add_minute, remove_tank, clear_finished] {
    @started == old @started
  }
  // Nothing else touches a count. Each of these says just what it does to the shelf.
  claim every pub method except [pour, add_bottle, revise_bottle, refill, remove_bottle] {
    @bottles == old @bottles
  }
  // Used chemistry is never drained into a bottle that has since been counted as fresher, unless
  // the volunteer typed that count.
  claim every pub method except [revise_bottle] {
    freshens_only_drained(old @bottles, @bottles, @started.runs)
  }
  // No press or edit passes the sample off as the volunteer's own.
  claim every pub method except [keep] { @is_sample == old @is_sample }

pub Board is Json {
  is_saved = true
  version = 3

  fn upgrade(take saved: BoardV2) -> Board {
    claim result.pace == Pace { ..saved.pace, leeway: min(saved.pace.leeway, 10) }
    claim result.started == saved.started and result.waiting == saved.waiting
    claim result.bottles == saved.bottles and not result.is_sample

    BoardV2 { pace, bottles, started, waiting } = take saved
    Board {
      pace: Pace { ..pace, leeway: min(pace.leeway, longest_leeway) },
      bottles,
      started,
      waiting,
      is_sample: false,
    }
  }
}

spec fn are_stocked(shelf: [Bottle], started: [Run], waiting: [Card]) -> Bool {
  (every tank in started { tank.card.is_stocked(shelf, tank.made) })
    and every card in waiting { card.is_stocked(shelf, 0) }
}

spec fn can_be_filled(shelf: [Bottle], started: [Run], waiting: [Card]) -> Bool {
  every bottle in shelf { fills_each(bottle, started, waiting) }
}

spec fn fills_each(bottle: Bottle, started: [Run], waiting: [Card]) -> Bool {
  (every tank in started { tank.made > Int(bottle.id.bath) or tank.card.fits(bottle) })
    and every card in waiting { card.fits(bottle) }
}

spec fn freshens_only_drained(before: [Bottle], after: [Bottle], tanks: [Run]) -> Bool {
  every was in before {
    every bottle in after {
      if bottle.id == was.id and bottle.treated < was.treated {
        every tank in tanks { not was_last_filled_from(tank, was.id) }
      }
    }
  }
}

// Water that stood in for a stop bath came from no bottle.
spec fn was_last_filled_from(tank: Run, id: BottleId) -> Bool {
  tank.card.steps.get(tank.made - 1)?.bottle == id and not (tank.bath() == :stop and tank.had_water)
}

spec fn are_numbered_apart(started: [Run], waiting: [Card]) -> Bool {
  among_started = every i, one in started {
    every j, other in started { i == j or one.card.number != other.card.number }
  }

  among_waiting = every i, one in waiting {
    every j, other in waiting { i == j or one.number != other.number }
  }

  between = every tank in started {
    every card in waiting { tank.card.number != card.number }
  }

  among_started and among_waiting and between
}

pub fn Board.new(is_sample: Bool = false) -> Board {
  Board { pace: Pace {}, bottles: [], started: Schedule(), waiting: [], is_sample }
}

// Takes the sample for the volunteer's own.
pub fn Board.keep(edit self) {
  claim not @is_sample and @pace == old @pace and @waiting == old @waiting

  @is_sample = false
}

pub fn Board.emptied(self) -> Board {
  claim result.bottles.is_empty() and result.started.runs.is_empty() and result.waiting.is_empty()
  claim result.pace == @pace and not result.is_sample

  Board { ..Board(), pace: @pace }
}
