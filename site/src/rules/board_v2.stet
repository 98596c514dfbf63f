part of board

// The board as it was saved when its leeway could be as long as 30 seconds.
type BoardV2 { pace: Pace, bottles: List<Bottle>, started: Schedule, waiting: List<Card> }
  // allow(slow-guard): A club has only a handful of bottles and tanks.
  claim every bottle in @bottles {
    bottle.treated
        + @started.runs.sum(tank => tank.rolls_to_come(bottle.id))
        + @waiting.sum(card => Int(card.rolls_for(bottle.id)))
      <= bottle.capacity
  }
  // allow(slow-guard): As above.
  claim every i, one in @bottles {
    every j, other in @bottles { i == j or one.id != other.id }
  }
  // allow(slow-guard): As above.
  claim are_stocked(@bottles, @started.runs, @waiting)
  // allow(slow-guard): As above.
  claim are_numbered_apart(@started.runs, @waiting)
  claim every tank in @started.runs { tank.made > 0 }
  // allow(slow-guard): As above. This version saved no volumes, so it always holds.
  claim can_be_filled(@bottles, @started.runs, @waiting)

pub BoardV2 is Json {
  version = 2

  // A missing bottle was neither counted nor adjusted for, so its bath was as good as one-shot.
  fn upgrade(take old: BoardV1) -> BoardV2 {
    BoardV1 { pace, bottles, started, waiting } = take old
    var kept = started
    kept.forget_missing(bottles)
    BoardV2 { pace, bottles, started: kept, waiting: waiting.map(card => card.limited_to(bottles)) }
  }
}
