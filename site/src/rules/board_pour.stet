// A press, which starts a waiting tank or moves a started one on.
part of board

// Moves a tank to its next bath, and counts its rolls against that bath's bottle.
pub fn Board.pour(edit self, number: Int, now: Int) {
  claim if fails {
    identical(self, old self)
  } else {
    any tank in @started.runs {
      tank.card.number == number and are_counted(old @bottles, @bottles, tank)
    }
  }

  // Whoever got to a bottle first, no film is planned less time in it than its count calls for.
  claim if succeeds {
    every tank in @started.runs {
      if tank.card.number == number { has_its_time(tank, old @bottles) }
    }
  }

  // A pour only turns reserved rolls into treated ones, so it neither frees nor spends any others.
  claim every index, was in old @bottles {
    @bottles[index].treated + @reserved(was.id) == was.treated + old @reserved(was.id)
  }

  // A started tank moves on by one bath unless it's done, and the rest of its baths follow the
  // press.
  claim every index, tank in old @started.runs {
    if tank.card.number == number {
      succeeds == (tank.made < pour_count)
        and if succeeds {
          (needed, busy) = (old @next_bath_needs(tank), old @started.jobs_of_others(index))
          @started.runs[index].follows(tank, now, needed, busy)
            and @started.runs.size == old @started.runs.size
            and @waiting == old @waiting
        }
    }
  }

  // Water is recorded for just the stop baths that are short, so no press overdraws a stop bottle.
  claim every index, tank in old @started.runs {
    if tank.card.number == number and tank.bath() == :develop and not tank.had_water {
      @started.runs[index].had_water
        == not has_enough_for_next_pour(tank, old @started.runs, old @bottles)
    }
  }

  claim spares_stop_bottles(old @bottles, old @started.runs, @started.runs)

  // However late the pour is, no other tank that has started is shifted.
  claim every index, tank in old @started.runs {
    tank.card.number == number or @started.runs.get(index) == tank
  }

  // A waiting tank starts if there's room and enough in its bottles, and the rest of the queue
  // keeps its order.
  claim every place, card in old @waiting {
    if card.number == number {
      recipe = old @recipe_for(card, [])
      succeeds
          == (old @started.has_room_to_start(recipe, @bottles, now)
            and old @started.has_enough_to_start(recipe, @bottles, now))
        and if succeeds {
          @started.has_started(old @started, recipe, old @bottles, now)
            and @waiting == old @waiting.without(place)
        }
    }
  }

  // However the pace came to be set, a tank that starts now can't have a press that's 10 s off
  // passed as on time.
  claim if succeeds and old @place_in_queue(number) is not none {
    @started.runs.last() is some(tank)
      and tank.pace.leeway <= 10
      and (tank.start() - now).abs() < 10
  }

  // The board never refuses the start that it has called for, and keeps to what it promised.
  claim if old @waiting.first()?.number == number {
    promised = old @plan(now).runs[old @started.runs.size]
    if promised.timing(now) == :on_time {
      succeeds and @started.runs.last()?.pours == promised.pours
    }
  }

  if @place_in_queue(number) is some(place) {
    prove every other, card in @waiting { card.number != number or other == place }
    return @start(place, now)
  }

  @move_on(@started.position(number) else fail Refusal.out_of_date, now)
}

// The bottle for the bath that this tank has just entered gains its rolls, and no other changes.
spec fn are_counted(before: [Bottle], after: [Bottle], tank: Run) -> Bool {
  poured = tank.card.steps.get(tank.made - 1)?.bottle
  has_its_bottle = poured is none or any was in before { poured == was.id }
  has_right_counts = every index, was in before {
    added = if poured == was.id { tank.card.rolls.size } else { 0 }
    after[index].treated == was.treated + added
      and Bottle { ..after[index], treated: was.treated } == was
  }

  after.size == before.size and has_its_bottle and has_right_counts
}

// No more is out of a stop bottle than it holds, or than was out already.
spec fn spares_stop_bottles(shelf: [Bottle], before: [Run], after: [Run]) -> Bool {
  every bottle in shelf {
    if bottle.id.bath == :stop and bottle.volume is some(volume) {
      spec_ml_out(bottle, after) <= max(volume, spec_ml_out(bottle, before))
    }
  }
}

spec fn has_its_time(tank: Run, shelf: [Bottle]) -> Bool {
  every bath, step in tank.card.steps {
    every bottle in shelf {
      if bath == tank.made - 1 and step.bottle == bottle.id {
        percent = 100 + bottle.adjustment.percent * (bottle.treated / bottle.adjustment.per_rolls)
        (tank.pours[bath + 1].from - tank.pours[bath].from) * 100 >= step.seconds * percent
      }
    }
  }
}

fn Board.start(edit self, place: Size, now: Int) {
  card = copy @waiting[place]
  @started.start(@recipe_for(card, []), @bottles, now) catch obstacle {
    fail match obstacle {
      :no_room => Refusal.no_room_to_start(card.number)
      :short(bottles) => Refusal.too_little_to_start(card.number, bottles.map(it => it.name))
    }
  }

  _ = @waiting.remove(place)
  @bottles = @bottles.map(bottle => after_pour(bottle, card, 0))
}

fn Board.move_on(edit self, index: Size, now: Int) {
  claim spares_stop_bottles(old @bottles, old @started.runs, @started.runs)

  tank = copy @started.runs[index]
  if not tank.is_wet() { fail Refusal.out_of_date }
  @started.pour(index, @bottles, now, needed: @next_bath_needs(tank))
  @bottles = @bottles.map(bottle => after_pour(bottle, tank.card, tank.made))
}

// The seconds that a started tank's next bath needs, by its bottle's count as that is now. It can
// be more than was planned, as when a quicker tank has got to the fixer first.
fn Board.next_bath_needs(self, tank: Run) -> Int {
  claim if tank.card.steps.get(tank.made)?.bottle is none { result == 0 }
  claim every bath, step in tank.card.steps {
    every bottle in @bottles {
      if bath == tank.made and step.bottle == bottle.id {
        percent = 100 + bottle.adjustment.percent * (bottle.treated / bottle.adjustment.per_rolls)
        (result - 1) * 100 < step.seconds * percent <= result * 100
      }
    }
  }

  step = tank.card.steps.get(tank.made) else return 0
  bottle = @bottle(step.bottle) else return 0
  lengthened(step.seconds, bottle.adjustment.percent_after(bottle.treated))
}

fn after_pour(bottle: Bottle, card: Card, pour: Int) -> Bottle {
  if Int(bottle.id.bath) != pour { return bottle }
  Bottle { ..bottle, treated: bottle.treated + card.rolls_for(bottle.id) }
}
