// "One more minute", for a tank that's in a bath.
part of board

// Gives the bath that a tank is in one more minute.
pub fn Board.add_minute(edit self, number: Int, now: Int) {
  claim if fails { identical(self, old self) } else { old @started.position(number) is not none }
  claim @started.runs.size == old @started.runs.size and @waiting == old @waiting

  // Any film that's in a bath gets its minute, but for a developer with another tank in its way.
  // No other tank is shifted.
  claim every index, tank in old @started.runs {
    if tank.card.number == number {
      busy = old @started.jobs_of_others(index)
      succeeds == (tank.is_wet() and tank.has_room_for_minute(now, busy))
        and if succeeds { @started.runs[index].is_extension_of(tank, now, busy) }
    } else {
      @started.runs[index] == tank
    }
  }

  // No film loses any time that it has had, or is left with less than a bath's time.
  claim every index, was in old @started.runs {
    every bath in 0..bath_count {
      seconds = @started.runs[index].pours[bath + 1].from - @started.runs[index].pours[bath].from
      if bath < was.made {
        seconds >= was.pours[bath + 1].from - was.pours[bath].from
      } else {
        seconds >= was.times[bath]
      }
    }
  }

  // No roll is counted, reserved or freed.
  claim @bottles == old @bottles
    and every bottle in @bottles { @reserved(bottle.id) == old @reserved(bottle.id) }

  index = @started.position(number) else fail Refusal.out_of_date
  if not @started.runs[index].is_wet() { fail Refusal.out_of_date }
  if not @started.add_minute(index, now) { fail Refusal.no_room_for_minute(number) }
}
