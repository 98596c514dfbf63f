// A press, and what it does to the bottles' counts. What it does to a started tank is in
// board_move_on.stet, and to a waiting one in board_start.stet.
part of board

// Moves a tank to its next bath, and counts its rolls against that bath's bottle.
pub fn Board.pour(edit self, number: Int, now: Int) {
  claim if fails { identical(self, old self) } else { @counts_its_rolls(old self, number) }
  claim if succeeds { @gives_it_its_time(old self, number) }

  // A pour only turns reserved rolls into treated ones, so it neither frees nor spends any others.
  claim every index, was in old @bottles {
    @bottles[index].treated + @reserved(was.id) == was.treated + old @reserved(was.id)
  }

  claim @moves_on_unless_done(old self, number, now, succeeds)
  claim @moves_no_other_tank(old self, number)
  claim @records_water_if_short(old self, number)
  claim spares_stop_bottles(old @bottles, old @started.runs, @started.runs)

  claim @starts_if_it_can(old self, number, now, succeeds)
  claim if succeeds and old @place_in_queue(number) is not none { @starts_within_leeway(now) }

  // The board never refuses the start that it has called for, and keeps to what it promised.
  claim if old @waiting.first()?.number == number {
    promised = old @plan(now).runs[old @started.runs.size]
    if promised.timing(now) == :on_time {
      succeeds and @started.runs.last()?.pours == promised.pours
    }
  }

  if @place_in_queue(number) is some(place) {
    prove every other, card in @waiting { card.number != number or other == place }
    return @start(place, now)
  }

  @move_on(@started.position(number) else fail Refusal.out_of_date, now)
}

fn after_pour(bottle: Bottle, card: Card, pour: Int) -> Bottle {
  if Int(bottle.id.bath) != pour { return bottle }
  Bottle { ..bottle, treated: bottle.treated + card.rolls_for(bottle.id) }
}

// The bottle for the bath that the tank has just entered gains its rolls, and no other changes.
spec fn Board.counts_its_rolls(self, before: Board, number: Int) -> Bool {
  any tank in @started.runs {
    tank.card.number == number and are_counted(before.bottles, @bottles, tank)
  }
}

spec fn are_counted(before: [Bottle], after: [Bottle], tank: Run) -> Bool {
  poured = tank.card.steps.get(tank.made - 1)?.bottle
  has_its_bottle = poured is none or any was in before { poured == was.id }
  has_right_counts = every index, was in before {
    added = if poured == was.id { tank.card.rolls.size } else { 0 }
    after[index].treated == was.treated + added
      and Bottle { ..after[index], treated: was.treated } == was
  }

  after.size == before.size and has_its_bottle and has_right_counts
}

// Whoever got to a bottle first, no film is planned less time in it than its count calls for.
spec fn Board.gives_it_its_time(self, before: Board, number: Int) -> Bool {
  every tank in @started.runs {
    if tank.card.number == number { has_its_time(tank, before.bottles) }
  }
}

spec fn has_its_time(tank: Run, shelf: [Bottle]) -> Bool {
  every bath, step in tank.card.steps {
    every bottle in shelf {
      if bath == tank.made - 1 and step.bottle == bottle.id {
        percent = 100 + bottle.adjustment.percent * (bottle.treated / bottle.adjustment.per_rolls)
        (tank.pours[bath + 1].from - tank.pours[bath].from) * 100 >= step.seconds * percent
      }
    }
  }
}
