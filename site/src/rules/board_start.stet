// A press for a tank that's waiting, and what `Board.pour` claims about that.
part of board

fn Board.start(edit self, place: Size, now: Int) {
  claim if succeeds {
    @started.runs.last() is some(tank) and has_its_time(tank, old @bottles)
  }

  card = copy @waiting[place]
  @started.start(@recipe_for(card, []), @bottles, now) catch obstacle {
    fail match obstacle {
      :no_room => Refusal.no_room_to_start(card.number)
      :short(bottles) => Refusal.too_little_to_start(card.number, bottles.map(it => it.name))
    }
  }

  _ = @waiting.remove(place)
  @bottles = @bottles.map(bottle => after_pour(bottle, card, 0))
}

// A waiting tank starts if there's room and enough in its bottles, and the rest of the queue keeps
// its order.
spec fn Board.starts_if_it_can(
  self,
  before: Board,
  number: Int,
  now: Int,
  is_accepted: Bool,
) -> Bool {
  every place, card in before.waiting {
    if card.number == number {
      recipe = Recipe(card, before.times_for(card, []), before.pace)
      is_accepted
          == (before.started.has_room_to_start(recipe, before.bottles, now)
            and before.started.has_enough_to_start(recipe, before.bottles, now))
        and if is_accepted {
          @started.has_started(before.started, recipe, before.bottles, now)
            and @waiting == before.waiting.without(place)
        }
    }
  }
}

// However the pace came to be set, a tank that starts now can't have a press that's 10 s off passed
// as on time.
spec fn Board.starts_within_leeway(self, now: Int) -> Bool {
  @started.runs.last() is some(tank) and tank.pace.leeway <= 10 and (tank.start() - now).abs() < 10
}
