// One tank's timetable: when each of its pours and shakes is due, and how far it has got.
import json { Json }
import ./baths { Bath, Pace, Rhythm, bath_count }
import ./bottle { Bottle, BottleId }
import ./card { Card }
import ./shaking { beats, fit_round, is_beat, keeps_rhythm }
import ./spans { Span, are_clear, first_fit, first_gap, is_taken }

// One pour begins each bath, and a last one empties the wash.
pub const pour_count = bath_count + 1

pub type PoursMade = Int where 0 <= it <= pour_count

// The seconds that each bath needs, with the club's adjustments.
pub type Times = [Int; bath_count]

// The seconds that "One more minute" gives a bath.
const one_minute = 60

pub type Timing = early | on_time | late

// The first `made` pours have been begun, and the rest are still planned. `was_on_time` says that
// the latest was pressed within its leeway, and so kept its place in the plan. `pressed_at` is
// when that press was really made, unless an earlier version recorded it. `had_water` says that
// its stop bath's bottle was short at that pour, so that the cue said to use water. `added` has the
// seconds that the volunteer has added to each bath, beyond its time.
pub type Run {
  pub readonly card: Card,
  pub readonly pace: Pace,
  pub readonly times: Times,
  pub readonly pours: [Span; pour_count],
  pub readonly shakes: List<Span>,
  pub readonly made: PoursMade,
  pub readonly was_on_time: Bool = false,
  pub readonly pressed_at: Int? = none,
  pub readonly had_water: Bool = false,
  pub readonly added: Times = [0; bath_count],
}
  // A job that took no time would overlap nothing, so the plan has to allow for each one's length.
  claim every pour in @pours { pour.to - pour.from == @pace.pour_seconds + @pace.leeway }
  claim every shake in @shakes { shake.to - shake.from > @pace.leeway }
  claim every time in @times { time > 0 }
  claim every bath, seconds in @added { seconds == 0 or (seconds > 0 and bath < @made) }
  // No bath that's under way or still to come is planned to end before its time is up.
  claim every bath in 0..bath_count {
    if bath + 1 >= @made {
      @pours[bath + 1].from - @pours[bath].from >= @times[bath] + @added[bath]
    }
  }
  // A developing film can't wait, so it's planned to get exactly its time. If it's given more,
  // `is_extension_of` says exactly when it ends.
  claim if @made <= 1 and @added[0] == 0 { @pours[1].from - @pours[0].from == @times[0] }

pub Run is Json

// All that a tank's own timetable is planned from, wherever it goes in the evening.
pub type Recipe { pub readonly card: Card, pub readonly times: Times, pub readonly pace: Pace }
  claim every time in @times { time > 0 }

pub fn Recipe.new(card: Card, times: Times, pace: Pace) -> Recipe {
  proved require every time in times { time > 0 }

  Recipe { card, times, pace }
}

// This is a timetable for that recipe, of which no pour has been made.
pub spec fn Run.is_plan_for(self, recipe: Recipe) -> Bool {
  @card == recipe.card and @times == recipe.times and @pace == recipe.pace and @made == 0
}

// Plans a tank whose baths wait for no other, at the first start that keeps it clear of `busy`.
pub fn Run.new(recipe: Recipe, earliest: Int, busy: [Span]) -> Run {
  claim result.is_plan_for(recipe)
  claim result.pours[0].from >= earliest and result.is_clear_of(busy)
  claim every bath in 1..bath_count {
    result.pours[bath + 1].from
      == max(result.pours[bath].from + recipe.times[bath], result.pours[bath].to)
  }

  claim result.is_shaken_throughout() and result.has_time_to_pour(0)
  claim every sooner in earliest..result.start() {
    gain = result.start() - sooner
    (any pour in result.pours { is_taken(pour.from - gain, pour.to - gain, busy) })
      or any shake in result.shakes { is_taken(shake.from - gain, shake.to - gain, busy) }
  }

  Recipe { card, times, pace } = recipe
  var pours = [pour_at(0, pace); pour_count], shakes = List<Span>()
  for index, bath in Bath.all {
    pours[index + 1] = pour_at(soonest_end(bath, pours[index], times[index]), pace)
    shakes.append(beats(pours[index].from, pours[index + 1].from, card.rhythm_in(bath), pace))
  }

  start = first_fit(pours + shakes, earliest, busy)
  for edit pour in pours { pour = pour.shifted(start) }
  Run { card, pace, times, pours, shakes: shakes.map(shake => shake.shifted(start)), made: 0 }
}

pub fn pour_at(time: Int, pace: Pace) -> Span {
  Span { from: time, to: time + pace.pour_seconds + pace.leeway }
}

// A bath lasts at least until its own pour is over, unless it's the developer, which can't wait.
fn soonest_end(bath: Bath, opening: Span, seconds: Int) -> Int {
  if bath == :develop { opening.from + seconds } else { max(opening.from + seconds, opening.to) }
}

pub spec fn Run.is_shaken(self, bath: Bath, rhythm: Rhythm) -> Bool {
  keeps_rhythm(@shakes, @pours[Int(bath)].from, @pours[Int(bath) + 1].from, rhythm, @pace, 0)
}

pub spec fn Run.is_shaken_throughout(self) -> Bool {
  @is_shaken(:develop, @card.rhythm)
    and @is_shaken(:stop, :still)
    and @is_shaken(:fix, :each_minute)
    and @is_shaken(:wash, :still)
}

// From this bath on, each pour is over before the next is due. A developer can't be kept waiting,
// so that's true of its pour only if it's long enough.
pub spec fn Run.has_time_to_pour(self, first: Int) -> Bool {
  every bath in first..bath_count {
    @pours[bath].to <= @pours[bath + 1].from
      or (bath == 0 and @times[0] < @pace.pour_seconds + @pace.leeway)
  }
}

// Everything that this tank asks hands for: the pours that it hasn't had, and its shakes.
pub fn Run.jobs(self) -> List<Span> { @pours[@made..] + @shakes }

// The pour that was begun last, if any was. It may still be in hand.
pub fn Run.latest_pour(self) -> [Span] { @pours[max(@made - 1, 0)..@made] }

// Its pours that are where the plan put them. Only an off-time press takes one out of its place.
pub fn Run.planned_pours(self) -> [Span] {
  if @made > 0 and @was_on_time { @pours[@made - 1..] } else { @pours[@made..] }
}

// Whether this is one of its jobs, or its latest pour.
pub spec fn Run.needs_hands_for(self, span: Span) -> Bool {
  @pours[max(@made - 1, 0)..].has(span) or @shakes.has(span)
}

pub spec fn Run.has_jobs_in(self, spans: [Span]) -> Bool {
  (every pour in @pours[max(@made - 1, 0)..] { spans.has(pour) })
    and every shake in @shakes { spans.has(shake) }
}

pub fn Run.is_clear_of(self, busy: [Span]) -> Bool {
  are_clear(@planned_pours(), busy) and are_clear(@shakes, busy)
}

pub fn Run.avoids(self, other: Run) -> Bool {
  @is_clear_of(other.planned_pours()) and @is_clear_of(other.shakes)
}

pub fn Run.start(self) -> Int { @pours[0].from }
pub fn Run.end(self) -> Int { @pours[bath_count].from }
pub fn Run.is_done(self) -> Bool { @made == pour_count }
pub fn Run.is_wet(self) -> Bool { 0 < @made < pour_count }

// The bath that the film is in.
pub fn Run.bath(self) -> Bath? {
  if @is_wet() { Bath.all[@made - 1] } else { none }
}

// Where the film is, as seen from one bath. The claims ask `bath` or count the pours instead.
pub fn Run.is_in(self, bath: Bath) -> Bool {
  claim result == (@bath() == bath)

  @made == Int(bath) + 1
}

pub fn Run.has_yet_to_reach(self, bath: Bath) -> Bool { @made <= Int(bath) }
pub fn Run.goes_next_into(self, bath: Bath) -> Bool { @made == Int(bath) }
pub fn Run.has_left(self, bath: Bath) -> Bool { @made > Int(bath) + 1 }

// When the next pour is due.
pub fn Run.due(self) -> Int? { @pours.get(@made)?.from }

// How long the film was in a bath, or is planned to be.
pub fn Run.seconds_in(self, bath: Bath) -> Int {
  @pours[Int(bath) + 1].from - @pours[Int(bath)].from
}

// From the pour that begins a bath until the pour that ends it.
pub fn Run.span_in(self, bath: Bath) -> Span {
  Span { from: @pours[Int(bath)].from, to: @pours[Int(bath) + 1].from }
}

// The rolls that this tank has yet to put through a bottle.
pub fn Run.rolls_to_come(self, id: BottleId) -> Int {
  if @has_yet_to_reach(id.bath) { @card.rolls_for(id) } else { 0 }
}

// The bottle that a bath is poured from, and drained back into. Water that stood in for a stop bath
// came from none, and would only dilute it.
pub fn Run.poured_from(self, bath: Bath) -> BottleId? {
  if bath == :stop and @had_water { none } else { @card.step(bath).bottle }
}

// How much this tank takes from a bottle.
pub fn Run.ml_from(self, bottle: Bottle) -> Int {
  claim result == @card.ml_from(bottle) or (result == 0 and @had_water and bottle.id.bath == :stop)

  if @poured_from(bottle.id.bath) == bottle.id { @card.ml_from(bottle) } else { 0 }
}

pub fn Run.limited_to(self, shelf: [Bottle]) -> Run {
  Run { ..self, card: @card.limited_to(shelf) }
}

// How the next pour would count, if it were made now.
pub fn Run.timing(self, now: Int) -> Timing? {
  claim (result == :early) == (@due() is some(due) and now <= due - @pace.leeway)
  claim (result == :late) == (@due() is some(due) and now >= due + @pace.leeway)

  lateness = now - try @due()
  if lateness.abs() < @pace.leeway { :on_time } else if lateness < 0 { :early } else { :late }
}

// Whether the developer could go in now, have all its shakes and still come out on time.
pub fn Run.can_start(self, now: Int, busy: [Span]) -> Bool {
  if @timing(now) == :on_time { return true }
  (opening, closing) = (pour_at(now, @pace), pour_at(now + @times[0], @pace))
  are_clear([opening, closing], busy)
    and are_clear(beats(opening.from, closing.from, @card.rhythm, @pace), busy)
}

// This timetable is what becomes of `before`, when its next pour is pressed at `now`, for a bath of
// at least `needed` seconds. An on-time press changes no time, unless that bath was too short.
pub spec fn Run.follows(self, before: Run, now: Int, needed: Int, busy: [Span]) -> Bool {
  is_same_tank = @card == before.card
    and @pace == before.pace
    and @added == before.added
    and every bath, time in before.times {
      @times[bath] == if bath == before.made { max(time, needed) } else { time }
    }

  due = before.pours[before.made].from
  is_on_time = (now - due).abs() < @pace.leeway
  has_right_times = if is_on_time and @times == before.times {
    @pours == before.pours and @shakes == before.shakes
  } else {
    @pours[..before.made] == before.pours[..before.made]
      and @runs_from(before.made, if is_on_time { due } else { now }, busy)
  }

  is_recorded = @made == before.made + 1 and @was_on_time == is_on_time and @pressed_at == now
  is_same_tank and is_recorded and has_right_times
}

// The baths from this one on run from `now`.
spec fn Run.runs_from(self, first: Int, now: Int, busy: [Span]) -> Bool {
  @pours[first].from == now
    and @has_time_to_pour(first)
    and wait_only_for_others(@pours, first, @times, @pace, busy)
    and keeps_shaking(@pours, @shakes, first, @pace, busy)
}

// A bath runs long only during its own pour, or while the pour that would end it is in the way.
spec fn wait_only_for_others(
  pours: [Span],
  first: Int,
  times: Times,
  pace: Pace,
  busy: [Span],
) -> Bool {
  every bath in first..bath_count {
    due = max(pours[bath].from + times[bath], pours[bath].to)
    every delay in 0..(pours[bath + 1].from - due) {
      is_taken(due + delay, due + delay + pace.pour_seconds + pace.leeway, busy)
    }
  }
}

// The fixer's shakes move only if one of them is in the way of `busy`.
spec fn keeps_shaking(pours: [Span], shakes: [Span], first: Int, pace: Pace, busy: [Span]) -> Bool {
  fix = Int(Bath.fix)
  (from, to) = (pours[fix].from, pours[fix + 1].from)
  if first <= fix and are_clear(beats(from, to, :each_minute, pace), busy) {
    keeps_rhythm(shakes, from, to, :each_minute, pace, 0)
  }
}

// Records the next pour, and gives the bath that it begins at least `needed` seconds. `of_water`
// says that water stands in for the stop bath.
pub fn Run.pour(edit self, now: Int, busy: [Span], needed: Int = 0, of_water: Bool = false) {
  proved require not @is_done()
  proved require @made > 0
    or (needed == 0 and @can_start(now, busy) and @is_clear_of(busy) and @is_shaken_throughout())
  claim @follows(old self, now, needed, busy) and @had_water == (of_water or old @had_water)
  claim if old @made == 0 {
    are_clear(@pours, busy) and @is_clear_of(busy) and @is_shaken(:develop, @card.rhythm)
  }

  claim if not @was_on_time or @times != old @times {
    are_clear(@pours[@made..], busy)
      and every shake in @shakes { (old @shakes).has(shake) or shake.is_clear_of(busy) }
  }

  @pressed_at = now
  if of_water { @had_water = true }
  @was_on_time = @timing(now) == :on_time
  is_too_short = @made < bath_count and @times[@made] < needed
  if is_too_short { @times[@made] = needed }
  if is_too_short or not @was_on_time {
    // The baths that are left run from this pour. The other tanks can't move, so if one of them is
    // in the way, this film waits in its stop, fixer or wash, where that does no harm.
    due = @pours[@made].from
    began = if @was_on_time { due } else { now }
    @shakes.retain(shake => shake.to <= min(began, due))
    @pours[@made] = pour_at(began, @pace)
    follow_on(edit @pours, edit @shakes, @made, @card, @times, @pace, busy)
  }

  @made += 1
}

// Plans the baths from `first` on, round `busy`, from the pour that begins that one.
fn follow_on(
  edit pours: [Span; pour_count],
  edit shakes: List<Span>,
  first: PoursMade,
  card: Card,
  times: Times,
  pace: Pace,
  busy: [Span],
) {
  proved require first < pour_count and every time in times { time > 0 }
  claim every index in 0..pour_count {
    if index <= first { pours[index] == old pours[index] } else { pours[index].is_clear_of(busy) }
  }

  claim every bath in first..bath_count {
    pours[bath + 1].from >= soonest_end(Bath.all[bath], pours[bath], times[bath])
  }

  claim wait_only_for_others(pours, first, times, pace, busy)
  claim if every shake in old shakes { shake.from < pours[first].from } {
    keeps_shaking(pours, shakes, first, pace, busy)
  }

  claim every shake in old shakes { shakes.has(shake) }
  claim every shake in shakes {
    (old shakes).has(shake) or (shake.is_clear_of(busy) and shake.from > pours[first].from)
  }

  for index in first..bath_count {
    (bath, opening) = (Bath.all[index], pours[index])
    closing = first_gap(pour_at(soonest_end(bath, opening, times[index]), pace), busy)
    pours[index + 1] = closing
    wanted = beats(opening.from, closing.from, card.rhythm_in(bath), pace)
    shakes.append(fit_round(wanted, closing.from, busy))
  }
}

// A minute more runs from when the bath was due to end, or from now if it's overdue.
spec fn Run.asked_end(self, now: Int) -> Int {
  due = @pours[@made].from
  (if now >= due + @pace.leeway { now } else { due }) + 60
}

// A beat of the bath that the film is in, if that ends at `end`. It's still to come, and the bath
// was too short for it before.
spec fn Run.gains_beat(self, time: Int, end: Int, now: Int) -> Bool {
  (began, rhythm) = (@pours[@made - 1].from, @card.rhythm_in(Bath.all[@made - 1]))
  is_beat(time - began, end - began, rhythm, @pace)
    and time >= now
    and time + rhythm.shake_seconds + @pace.leeway > @pours[@made].from
}

// Nothing is in the way of the shakes that the bath gains by ending at `end`.
spec fn Run.can_gain_beats(self, end: Int, now: Int, busy: [Span]) -> Bool {
  length = @card.rhythm_in(Bath.all[@made - 1]).shake_seconds + @pace.leeway
  every time in now..end {
    if @gains_beat(time, end, now) { not is_taken(time, time + length, busy) }
  }
}

// Only a developer can lack room, for its new end or for a new shake.
pub spec fn Run.has_room_for_minute(self, now: Int, busy: [Span]) -> Bool {
  end = @asked_end(now)
  @made > 1
    or (not is_taken(end, end + @pace.pour_seconds + @pace.leeway, busy)
      and @can_gain_beats(end, now, busy))
}

// This timetable is what becomes of `before`, when its bath is given one more minute at `now`.
pub spec fn Run.is_extension_of(self, before: Run, now: Int, busy: [Span]) -> Bool {
  is_same_tank = @card == before.card
    and @pace == before.pace
    and @times == before.times
    and @made == before.made
    and @was_on_time == before.was_on_time
    and @pressed_at == before.pressed_at
    and @had_water == before.had_water
    and @pours[..@made] == before.pours[..@made]
  is_recorded = every bath, seconds in before.added {
    @added[bath] == if bath == @made - 1 { seconds + 60 } else { seconds }
  }

  (asked, end) = (before.asked_end(now), @pours[@made].from)
  waits_only_for_others = every delay in 0..(end - asked) {
    @made > 1 and is_taken(asked + delay, asked + delay + @pace.pour_seconds + @pace.leeway, busy)
  }

  is_same_tank
    and is_recorded
    and end >= asked
    and waits_only_for_others
    and @shakes_on_from(before, now, busy)
    and @runs_from(@made, end, busy)
}

// The bath keeps its shakes, and none is made up. Those that it gains are just its new beats,
// unless `busy` is in the way of one.
spec fn Run.shakes_on_from(self, before: Run, now: Int, busy: [Span]) -> Bool {
  (due, end) = (before.pours[@made].from, @pours[@made].from)
  is_on_beat = before.can_gain_beats(end, now, busy)
  keeps_its_own = every shake in before.shakes {
    if shake.to <= due { @shakes.has(shake) }
  }

  has_each_beat = every time in now..end {
    if is_on_beat and before.gains_beat(time, end, now) {
      any shake in @shakes { shake.from == time }
    }
  }

  has_no_other = every shake in @shakes {
    (before.shakes.has(shake) and shake.to <= due)
      or shake.from > end
      or (shake.from >= now and if is_on_beat { before.gains_beat(shake.from, end, now) })
  }

  keeps_its_own and has_each_beat and has_no_other
}

// Gives the bath that the film is in one more minute. If `busy` is in the way, a stop, fix or wash
// waits for a gap. A developer and its shakes can't wait, so then this returns false.
pub fn Run.add_minute(edit self, now: Int, busy: [Span]) -> Bool {
  proved require @is_wet()
  claim result == old @has_room_for_minute(now, busy)
  claim if result { @is_extension_of(old self, now, busy) } else { identical(self, old self) }
  claim if result {
    are_clear(@pours[@made..], busy)
      and every shake in @shakes { (old @shakes).has(shake) or shake.is_clear_of(busy) }
  }

  (bath, began, due) = (Bath.all[@made - 1], @pours[@made - 1].from, @pours[@made].from)
  asked = pour_at((if @timing(now) == :late { now } else { due }) + one_minute, @pace)
  closing = first_gap(asked, busy)

  // The shakes that the bath has are kept, so it gains only the beats for which it was too short.
  gained = beats(began, closing.from, @card.rhythm_in(bath), @pace, skipped: now - began)
    .filter(beat => beat.to > due)
  prove every beat in gained {
    @gains_beat(beat.from, closing.from, now)
      and beat.to == beat.from + @card.rhythm_in(bath).shake_seconds + @pace.leeway
  }

  prove @can_gain_beats(closing.from, now, busy) == are_clear(gained, busy)
  if bath == :develop and not (closing == asked and are_clear(gained, busy)) { return false }
  @shakes.retain(shake => shake.to <= due)
  @shakes.append(fit_round(gained, closing.from, busy))
  @pours[@made] = closing
  @added[Int(bath)] += one_minute
  follow_on(edit @pours, edit @shakes, @made, @card, @times, @pace, busy)
  true
}
