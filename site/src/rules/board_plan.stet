// A waiting tank has no times of its own. They're worked out afresh here, round the others.
part of board

// The evening as it stands: the started tanks just as they are, and then the queue, in its order.
pub fn Board.plan(self, now: Int) -> Schedule {
  spec begun = @started.runs.size
  claim result.runs.size == begun + @waiting.size and result.runs[..begun] == @started.runs
  claim every place, card in @waiting {
    result.runs[begun + place].card == card
      and result.runs[begun + place].times == @times_for(card, @waiting[..place])
  }

  claim every tank in result.runs[begun..] {
    tank.made == 0 and tank.pace == @pace and tank.start() > now - @pace.leeway
  }

  claim every tank in result.runs[begun..] {
    tank.is_shaken_throughout() and tank.has_time_to_pour(0)
  }

  // No waiting tank is short of a bottle, counting the started tanks and those ahead of it.
  claim every index in begun..result.runs.size {
    has_enough(result.runs[index], result.runs[..index], @bottles, now)
  }

  // So a bottle is overdrawn only in a second when the started tanks do that by themselves.
  claim every bottle in @bottles {
    every time: Int {
      drawn = ml_timetabled_at(result.runs, bottle, time)
      if bottle.volume is some(volume) and drawn > volume {
        drawn == ml_timetabled_at(@started.runs, bottle, time)
      }
    }
  }

  // No start is due, and so none is cued, while its developer is short.
  claim every index in begun..result.runs.size {
    result.runs[index].start() >= now + @pace.leeway
      or has_enough_for_next_pour(result.runs[index], @started.runs, @bottles)
  }

  claim if @waiting.first() is some(card) {
    result.runs[begun] == @started.next_run(@recipe_for(card, []), @bottles, now)
  }

  var plan = @started
  for place, card in @waiting {
    invariant if place > 0 {
      plan.runs[begun] == @started.next_run(@recipe_for(@waiting[0], []), @bottles, now)
    }

    plan.add(@recipe_for(card, @waiting[..place]), @bottles, now)
    prove has_enough(plan.runs[begun + place], plan.runs[..begun + place], @bottles, now)
  }

  // The waiting tanks that are ahead of one have nothing out yet.
  prove every index in begun..plan.runs.size {
    every bottle in @bottles {
      spec_ml_out(bottle, plan.runs[..index]) == spec_ml_out(bottle, @started.runs)
    }
  } by {
    only_started_tanks_count(plan.runs[..index], begun)
  }

  plan
}

fn Board.recipe_for(self, card: Card, ahead: [Card]) -> Recipe {
  Recipe(card, @times_for(card, ahead), @pace)
}

// A card's times, adjusted for all the rolls that its bottles have had or will have had first.
fn Board.times_for(self, card: Card, ahead: [Card]) -> Times {
  claim every index, step in card.steps { result[index] >= step.seconds }
  claim every index, step in card.steps {
    if step.bottle is none { result[index] == step.seconds }
  }

  claim every index, step in card.steps {
    every bottle in @bottles {
      if step.bottle == bottle.id {
        rolls = bottle.treated + rolls_to_come(@started.runs, ahead, bottle.id)
        percent = 100 + bottle.adjustment.percent * (rolls / bottle.adjustment.per_rolls)
        (result[index] - 1) * 100 < step.seconds * percent <= result[index] * 100
      }
    }
  }

  var times = [0; bath_count]
  for index, step in card.steps {
    times[index] = step.seconds
    bottle = @bottle(step.bottle) else continue
    rolls = bottle.treated + rolls_to_come(@started.runs, ahead, bottle.id)
    times[index] = lengthened(step.seconds, bottle.adjustment.percent_after(rolls))
  }

  times
}
