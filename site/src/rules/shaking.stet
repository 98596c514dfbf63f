// When a tank is shaken, within one bath.
import ./baths { Pace, Rhythm }
import ./spans { Span, are_clear, first_gap }

// A rhythm calls for a shake at each whole period into a bath. It leaves out only those that would
// run into one of the bath's two pours.
pub spec fn is_beat(seconds_in: Int, bath_seconds: Int, rhythm: Rhythm, pace: Pace) -> Bool {
  rhythm != :still
    and seconds_in % rhythm.period == 0
    and seconds_in >= pace.pour_seconds + pace.leeway
    and seconds_in + rhythm.shake_seconds + pace.leeway <= bath_seconds
}

// Between `from` and `to`, there's a whole shake on every beat that isn't skipped, and no other.
pub spec fn keeps_rhythm(
  shakes: [Span],
  from: Int,
  to: Int,
  rhythm: Rhythm,
  pace: Pace,
  skipped: Int,
) -> Bool {
  has_every_beat = every seconds_in in skipped..(to - from) {
    if is_beat(seconds_in, to - from, rhythm, pace) {
      any shake in shakes { shake.from == from + seconds_in }
    }
  }

  has_no_other = every shake in shakes {
    if from <= shake.from < to {
      is_beat(shake.from - from, to - from, rhythm, pace)
        and shake.from - from >= skipped
        and shake.to - shake.from == rhythm.shake_seconds + pace.leeway
    }
  }

  has_every_beat and has_no_other
}

// The shakes of a bath that's poured in at `from`, and out at `to`, once `skipped` seconds are
// over.
pub fn beats(from: Int, to: Int, rhythm: Rhythm, pace: Pace, skipped: Int = 0) -> List<Span> {
  claim keeps_rhythm(result, from, to, rhythm, pace, skipped)
  claim every shake in result { from < shake.from < shake.to <= to }

  if rhythm == :still { return [] }
  length = rhythm.shake_seconds + pace.leeway
  var shakes = List<Span>(), seconds_in = max(skipped.ceil_div(rhythm.period), 1) * rhythm.period
  while from + seconds_in + length <= to {
    invariant seconds_in % rhythm.period == 0 and seconds_in >= max(skipped, rhythm.period)
    invariant every earlier in skipped..seconds_in {
      if is_beat(earlier, to - from, rhythm, pace) {
        any shake in shakes { shake.from == from + earlier }
      }
    }

    if seconds_in >= pace.pour_seconds + pace.leeway {
      shakes.push(Span { from: from + seconds_in, to: from + seconds_in + length })
    }

    seconds_in += rhythm.period
  }

  shakes
}

// Each shake waits for a gap in `busy`. It's dropped if the bath ends first, or if the one before
// it was put off for so long that it does for both.
pub fn fit_round(wanted: [Span], bath_ends: Int, busy: [Span]) -> List<Span> {
  proved require every beat in wanted { beat.to <= bath_ends }
  claim are_clear(result, busy)
  claim if are_clear(wanted, busy) { result == wanted }
  claim every shake in result {
    shake.to <= bath_ends and any beat in wanted {
      shake.from >= beat.from and shake.to - shake.from == beat.to - beat.from
    }
  }

  var shakes = List<Span>(), put_off: Span? = none
  for beat in wanted {
    if put_off is some(earlier) and beat.from < earlier.to { continue }
    shake = first_gap(beat, busy)
    if shake.to > bath_ends { break }
    shakes.push(shake)
    if shake != beat { put_off = shake }
  }

  shakes
}
