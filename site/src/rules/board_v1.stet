part of board

// The board as it was first saved, when a card could name a bottle that had been discarded.
type BoardV1 { pace: Pace, bottles: List<Bottle>, started: Schedule, waiting: List<Card> }
  // allow(slow-guard): A club has only a handful of bottles and tanks.
  claim every bottle in @bottles {
    bottle.treated
        + @started.runs.sum(tank => tank.rolls_to_come(bottle.id))
        + @waiting.sum(card => Int(card.rolls_for(bottle.id)))
      <= bottle.capacity
  }
  // allow(slow-guard): As above.
  claim every i, one in @bottles {
    every j, other in @bottles { i == j or one.id != other.id }
  }
  // allow(slow-guard): As above.
  claim are_numbered_apart(@started.runs, @waiting)
  claim every tank in @started.runs { tank.made > 0 }
  // allow(slow-guard): As above. This version saved no volumes, so it always holds.
  claim can_be_filled(@bottles, @started.runs, @waiting)

pub BoardV1 is Json
