// Stretches of time in which the volunteer's hands are taken, and the search for room among them.
// Here and in the other rules, a time is a whole number of seconds.
import json { Json }

// A span includes `from` and leaves out `to`, so one may begin just as another ends.
pub data Span is Json { from: Int, to: Int }

pub fn Span.shifted(self, seconds: Int) -> Span {
  Span { from: @from + seconds, to: @to + seconds }
}

pub fn Span.covers(self, time: Int) -> Bool { @from <= time < @to }

pub fn Span.avoids(self, other: Span) -> Bool {
  claim if result {
    every time: Int { not (@covers(time) and other.covers(time)) }
  }

  @to <= other.from or other.to <= @from
}

pub fn Span.is_clear_of(self, busy: [Span]) -> Bool { busy.all(other => @avoids(other)) }

pub fn are_clear(spans: [Span], busy: [Span]) -> Bool { spans.all(span => span.is_clear_of(busy)) }

// Returns the smallest shift, from `earliest` on, that keeps a whole pattern clear of `busy`.
pub fn first_fit(pattern: [Span], earliest: Int, busy: [Span]) -> Int {
  claim result >= earliest
  claim every span in pattern { span.shifted(result).is_clear_of(busy) }
  claim every sooner in earliest..result { collides(pattern, sooner, busy) }

  var shift = earliest
  loop {
    shift = past_collision(pattern, shift, busy) else return shift
  }
}

spec fn collides(pattern: [Span], shift: Int, busy: [Span]) -> Bool {
  any span in pattern {
    any other in busy {
      span.to + shift > other.from and span.from + shift < other.to
    }
  }
}

// If the shifted pattern collides with something, returns the next shift that gets past that.
fn past_collision(pattern: [Span], shift: Int, busy: [Span]) -> Int? {
  claim if result is none {
    every span in pattern { span.shifted(shift).is_clear_of(busy) }
  }

  claim if result is some(next) {
    next > shift and every skipped in shift..next { collides(pattern, skipped, busy) }
  }

  for span in pattern {
    moved = span.shifted(shift)
    for other in busy {
      if not moved.avoids(other) { return other.to - span.from }
    }
  }

  none
}

pub spec fn is_taken(from: Int, to: Int, busy: [Span]) -> Bool {
  any other in busy { to > other.from and from < other.to }
}

// Puts off one span for no longer than it takes to be clear of `busy`.
pub fn first_gap(wanted: Span, busy: [Span]) -> Span {
  claim result.is_clear_of(busy)
  claim result.from >= wanted.from and result.to - result.from == wanted.to - wanted.from
  claim if wanted.is_clear_of(busy) { result == wanted }
  claim every delay in 0..(result.from - wanted.from) {
    is_taken(wanted.from + delay, wanted.to + delay, busy)
  }

  wanted.shifted(first_fit([wanted], 0, busy))
}
