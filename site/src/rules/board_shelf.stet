// The bottles: what each has been promised, and the ways to add, change, refill and discard one.
part of board

pub fn Board.bottle(self, id: BottleId?) -> Bottle? { @bottles.first_where(it => id == it.id) }

fn Board.place_on_shelf(self, id: BottleId) -> Size? { @bottles.find_where(it => it.id == id) }

// A started tank may still name a bottle that's been discarded, so its serial isn't free yet.
pub fn Board.free_serial(self) -> Int {
  named = @started.runs.flat_map(tank => tank.card.steps.filter_map(step => step.bottle?.serial))
  ((named + @bottles.map(it => it.id.serial)).max() else 0) + 1
}

pub fn Board.reserved(self, id: BottleId) -> Int { rolls_to_come(@started.runs, @waiting, id) }

// The rolls that a bottle can still be promised.
pub fn Board.free_rolls(self, bottle: Bottle) -> Int {
  bottle.capacity - bottle.treated - @reserved(bottle.id)
}

// The rolls that are meant for a bottle and haven't yet been in it.
fn rolls_to_come(started: [Run], waiting: [Card], id: BottleId) -> Int {
  started.sum(tank => tank.rolls_to_come(id)) + waiting.sum(card => Int(card.rolls_for(id)))
}

fn check_capacity(bottle: Bottle, started: [Run], waiting: [Card]) {
  assigned = bottle.treated + rolls_to_come(started, waiting, bottle.id)
  if assigned > bottle.capacity {
    fail Refusal.over_capacity(bottle.name, assigned, bottle.capacity)
  }
}

// The refusal gives the largest tank that has yet to be filled, as that's the volume to reach.
fn check_volume(bottle: Bottle, started: [Run], waiting: [Card]) {
  claim succeeds == fills_each(bottle, started, waiting)

  holds = bottle.volume else return
  unfilled = started.filter(tank => tank.has_yet_to_reach(bottle.id.bath)).map(tank => tank.card)
  cards = (unfilled + waiting).filter(card => card.uses(bottle))
  takes = cards.filter_map(card => card.volume).max() else return
  if takes > holds { fail Refusal.over_volume(bottle.name, takes, holds) }
}

pub fn Board.add_bottle(edit self, bottle: Bottle) {
  spec is_new = every it in old @bottles { it.id != bottle.id }
  claim succeeds == (is_new and bottle.treated + old @reserved(bottle.id) <= bottle.capacity)
  claim if fails { identical(self, old self) } else { @bottles == old @bottles + [bottle] }

  if @place_on_shelf(bottle.id) is not none { fail Refusal.out_of_date }
  check_capacity(bottle, @started.runs, @waiting)
  @bottles.push(bottle)
}

// Saves a form that opened on `seen`, and now says `typed`. Rolls may have been poured meanwhile,
// so the count is taken from the form only if it was changed there.
pub fn Board.revise_bottle(edit self, seen: Bottle, typed: Bottle) {
  require typed.id == seen.id
  claim if fails { identical(self, old self) } else { @bottles.size == old @bottles.size }
  claim if succeeds {
    every index, was in old @bottles {
      if was.id != seen.id {
        @bottles[index] == was
      } else if typed.treated == seen.treated {
        @bottles[index] == Bottle { ..typed, treated: was.treated }
      } else {
        was.treated == seen.treated and @bottles[index] == typed
      }
    }
  }

  // A form that's up to date is refused only for the bottle's capacity or volume.
  claim if old @bottles.has(seen) {
    succeeds
      == (typed.treated + old @reserved(seen.id) <= typed.capacity
        and fills_each(typed, @started.runs, @waiting))
  }

  index = @place_on_shelf(seen.id) else fail Refusal.out_of_date
  var (expected, revised) = (seen, typed)
  if typed.treated == seen.treated {
    expected.treated = @bottles[index].treated
    revised.treated = @bottles[index].treated
  }

  if @bottles[index] != expected { fail Refusal.out_of_date }
  check_capacity(revised, @started.runs, @waiting)
  check_volume(revised, @started.runs, @waiting)
  @bottles[index] = revised
}

// Records that a bottle holds a fresh batch, unless some of the old one is still in a tank.
pub fn Board.refill(edit self, id: BottleId) {
  spec is_on_shelf = any it in old @bottles { it.id == id }
  claim fails == (is_on_shelf and any tank in @started.runs { was_last_filled_from(tank, id) })
  claim if fails { identical(self, old self) } else { @bottles.size == old @bottles.size }
  claim if succeeds {
    every index, was in old @bottles {
      @bottles[index] == if was.id == id { Bottle { ..was, treated: 0 } } else { was }
    }
  }

  index = @place_on_shelf(id) else return
  holders = @started.runs.filter(tank => tank.bath() is some(bath) and tank.poured_from(bath) == id)
  if holders.map(tank => tank.card.number).min() is some(number) {
    fail Refusal.not_drained(number, @bottles[index].name)
  }

  @bottles[index].treated = 0
}

pub fn Board.remove_bottle(edit self, id: BottleId) {
  claim succeeds == are_stocked(old @bottles.filter(it => it.id != id), @started.runs, @waiting)
  claim if old @reserved(id) > 0 { fails }
  claim if fails {
    identical(self, old self)
  } else {
    @bottles == old @bottles.filter(it => it.id != id)
  }

  index = @place_on_shelf(id) else return
  is_needed = @waiting.any(card => card.step(id.bath).bottle == id)
    or @started.runs.any(
      tank => tank.has_yet_to_reach(id.bath) and tank.card.step(id.bath).bottle == id
    )
  if is_needed { fail Refusal.bottle_in_use(@bottles[index].name) }
  @bottles.retain(it => it.id != id)
}
