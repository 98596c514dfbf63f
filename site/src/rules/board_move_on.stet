// A press for a tank that has started, and what `Board.pour` claims about that.
part of board

fn Board.move_on(edit self, index: Size, now: Int) {
  claim spares_stop_bottles(old @bottles, old @started.runs, @started.runs)
  claim if succeeds { has_its_time(@started.runs[index], old @bottles) }

  tank = copy @started.runs[index]
  if not tank.is_wet() { fail Refusal.out_of_date }
  @started.pour(index, @bottles, now, needed: @next_bath_needs(tank))
  @bottles = @bottles.map(bottle => after_pour(bottle, tank.card, tank.made))
}

// The seconds that a started tank's next bath needs, by its bottle's count as that is now. It can
// be more than was planned, as when a quicker tank has got to the fixer first.
fn Board.next_bath_needs(self, tank: Run) -> Int {
  claim if tank.card.steps.get(tank.made)?.bottle is none { result == 0 }
  claim every bath, step in tank.card.steps {
    every bottle in @bottles {
      if bath == tank.made and step.bottle == bottle.id {
        percent = 100 + bottle.adjustment.percent * (bottle.treated / bottle.adjustment.per_rolls)
        (result - 1) * 100 < step.seconds * percent <= result * 100
      }
    }
  }

  step = tank.card.steps.get(tank.made) else return 0
  bottle = @bottle(step.bottle) else return 0
  lengthened(step.seconds, bottle.adjustment.percent_after(bottle.treated))
}

// A started tank moves on by one bath unless it's done, and the rest of its baths follow the press.
spec fn Board.moves_on_unless_done(
  self,
  before: Board,
  number: Int,
  now: Int,
  is_accepted: Bool,
) -> Bool {
  every index, tank in before.started.runs {
    if tank.card.number == number {
      is_accepted == (tank.made < pour_count)
        and if is_accepted {
          (needed, busy) = (before.next_bath_needs(tank), before.started.jobs_of_others(index))
          @started.runs[index].follows(tank, now, needed, busy)
            and @started.runs.size == before.started.runs.size
            and @waiting == before.waiting
        }
    }
  }
}

// However late the pour is, no other tank that has started is shifted.
spec fn Board.moves_no_other_tank(self, before: Board, number: Int) -> Bool {
  every index, tank in before.started.runs {
    tank.card.number == number or @started.runs.get(index) == tank
  }
}

// Water is recorded for just the stop baths that are short, so no press overdraws a stop bottle.
spec fn Board.records_water_if_short(self, before: Board, number: Int) -> Bool {
  every index, tank in before.started.runs {
    if tank.card.number == number and tank.bath() == :develop and not tank.had_water {
      @started.runs[index].had_water
        == not has_enough_for_next_pour(tank, before.started.runs, before.bottles)
    }
  }
}

// No more is out of a stop bottle than it holds, or than was out already.
spec fn spares_stop_bottles(shelf: [Bottle], before: [Run], after: [Run]) -> Bool {
  every bottle in shelf {
    if bottle.id.bath == :stop and bottle.volume is some(volume) {
      spec_ml_out(bottle, after) <= max(volume, spec_ml_out(bottle, before))
    }
  }
}
