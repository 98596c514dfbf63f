// The whole evening: the bottles on the shelf, the tanks that have started and those that wait.
// A waiting tank has no times of its own. They're worked out afresh by `plan`, round the others.
import json { Json }
import ./baths { AllowedPace, Bath, Pace, bath_count, longest_leeway }
import ./bottle { Bottle, BottleId, lengthened }
import ./card { Card }
import ./run { Run, Times, pour_count }
import ./schedule { Schedule }
import ./supply {
  can_be_poured_now, drawn_at, has_enough, only_started_tanks_count, out_now, stops_in_water,
}

part board_v1
part board_v2

pub type Refusal =
  | over_capacity(name: Text, assigned: Int, capacity: Int)
  | over_volume(name: Text, takes: Int, holds: Int)
  | bottle_in_use(name: Text)
  | not_drained(number: Int, name: Text)
  | not_on_shelf(Bath)
  | number_taken(number: Int)
  | too_brief(number: Int)
  | no_room_to_start(number: Int)
  | no_room_for_minute(number: Int)
  | too_little_to_start(number: Int, names: List<Text>)
  | out_of_date  // What was asked for no longer applies, as when another tab got there first.

// `is_sample` says that its times and counts began as made-up ones, however it has changed since.
pub type Board {
  pub readonly pace: AllowedPace,
  pub readonly bottles: List<Bottle>,
  pub readonly started: Schedule,
  pub readonly waiting: List<Card>,
  pub readonly is_sample: Bool = false,
}
  // A bottle is never assigned more rolls than its stated capacity.
  // allow(slow-guard): A club has only a handful of bottles and tanks.
  claim every bottle in @bottles {
    bottle.treated
        + @started.runs.sum(tank => tank.rolls_to_come(bottle.id))
        + @waiting.sum(card => Int(card.rolls_for(bottle.id)))
      <= bottle.capacity
  }
  // No roll is counted twice, or against the wrong one of two bottles.
  // allow(slow-guard): As above.
  claim every i, one in @bottles {
    every j, other in @bottles { i == j or one.id != other.id }
  }
  // Every bottle that's still to be poured is on the shelf, so no roll counts against nothing.
  // allow(slow-guard): As above.
  claim are_stocked(@bottles, @started.runs, @waiting)
  // A number is a key, so it has to mean one tank.
  // allow(slow-guard): As above.
  claim are_numbered_apart(@started.runs, @waiting)
  claim every tank in @started.runs { tank.made > 0 }
  // No tank waits for a bottle that couldn't fill it even with nothing out.
  // allow(slow-guard): As above.
  claim can_be_filled(@bottles, @started.runs, @waiting)
  // Nothing but a pour or a minute more moves a started tank, and only these take one off the
  // board.
  claim every pub method except [pour, add_minute, remove_tank, clear_finished] {
    @started == old @started
  }
  // Nothing else touches a count. Each of these says just what it does to the shelf.
  claim every pub method except [pour, add_bottle, revise_bottle, refill, remove_bottle] {
    @bottles == old @bottles
  }
  // Used chemistry is never drained into a bottle that has since been counted as fresher, unless
  // the volunteer typed that count.
  claim every pub method except [revise_bottle] {
    freshens_only_drained(old @bottles, @bottles, @started.runs)
  }
  // No press or edit passes the sample off as the volunteer's own.
  claim every pub method except [keep] { @is_sample == old @is_sample }

pub Board is Json {
  is_saved = true
  version = 3

  fn upgrade(take saved: BoardV2) -> Board {
    claim result.pace == Pace { ..saved.pace, leeway: min(saved.pace.leeway, 10) }
    claim result.started == saved.started and result.waiting == saved.waiting
    claim result.bottles == saved.bottles and not result.is_sample

    BoardV2 { pace, bottles, started, waiting } = take saved
    Board {
      pace: Pace { ..pace, leeway: min(pace.leeway, longest_leeway) },
      bottles,
      started,
      waiting,
      is_sample: false,
    }
  }
}

spec fn are_stocked(shelf: [Bottle], started: [Run], waiting: [Card]) -> Bool {
  (every tank in started { tank.card.is_stocked(shelf, tank.made) })
    and every card in waiting { card.is_stocked(shelf, 0) }
}

spec fn can_be_filled(shelf: [Bottle], started: [Run], waiting: [Card]) -> Bool {
  every bottle in shelf { fills_each(bottle, started, waiting) }
}

spec fn fills_each(bottle: Bottle, started: [Run], waiting: [Card]) -> Bool {
  (every tank in started { tank.made > Int(bottle.id.bath) or tank.card.fits(bottle) })
    and every card in waiting { card.fits(bottle) }
}

spec fn freshens_only_drained(before: [Bottle], after: [Bottle], tanks: [Run]) -> Bool {
  every was in before {
    every bottle in after {
      if bottle.id == was.id and bottle.treated < was.treated {
        every tank in tanks { not was_last_filled_from(tank, was.id) }
      }
    }
  }
}

// The second pour is the stop bath, for which water may have stood in.
spec fn was_last_filled_from(tank: Run, id: BottleId) -> Bool {
  tank.card.steps.get(tank.made - 1)?.bottle == id and not (tank.made == 2 and tank.had_water)
}

spec fn are_numbered_apart(started: [Run], waiting: [Card]) -> Bool {
  among_started = every i, one in started {
    every j, other in started { i == j or one.card.number != other.card.number }
  }

  among_waiting = every i, one in waiting {
    every j, other in waiting { i == j or one.number != other.number }
  }

  between = every tank in started {
    every card in waiting { tank.card.number != card.number }
  }

  among_started and among_waiting and between
}

// The rolls that are meant for a bottle and haven't yet been in it.
fn rolls_to_come(started: [Run], waiting: [Card], id: BottleId) -> Int {
  started.sum(tank => tank.rolls_to_come(id)) + waiting.sum(card => Int(card.rolls_for(id)))
}

pub fn Board.new(is_sample: Bool = false) -> Board {
  Board { pace: Pace {}, bottles: [], started: Schedule(), waiting: [], is_sample }
}

// Takes the sample for the volunteer's own.
pub fn Board.keep(edit self) {
  claim not @is_sample and @pace == old @pace and @waiting == old @waiting

  @is_sample = false
}

pub fn Board.emptied(self) -> Board {
  claim result.bottles.is_empty() and result.started.runs.is_empty() and result.waiting.is_empty()
  claim result.pace == @pace and not result.is_sample

  Board { ..Board(), pace: @pace }
}

pub fn Board.bottle(self, id: BottleId?) -> Bottle? { @bottles.first_where(it => id == it.id) }

pub fn Board.reserved(self, id: BottleId) -> Int { rolls_to_come(@started.runs, @waiting, id) }

fn Board.place_on_shelf(self, id: BottleId) -> Size? { @bottles.find_where(it => it.id == id) }

pub fn Board.place_in_queue(self, number: Int) -> Size? {
  @waiting.find_where(card => card.number == number)
}

// The lowest number that no tank has, so that a new tank gets a key if there's one to be had.
pub fn Board.free_number(self) -> Int {
  claim every card in @waiting { card.number != result }
  claim every tank in @started.runs { tank.card.number != result }

  var number = 1
  while @place_in_queue(number) is not none or @started.position(number) is not none { number += 1 }
  number
}

// A started tank may still name a bottle that's been discarded, so its serial isn't free yet.
pub fn Board.free_serial(self) -> Int {
  named = @started.runs.flat_map(tank => tank.card.steps.filter_map(step => step.bottle?.serial))
  ((named + @bottles.map(it => it.id.serial)).max() else 0) + 1
}

// A card's times, adjusted for all the rolls that its bottles have had or will have had first.
fn Board.times_for(self, card: Card, ahead: [Card]) -> Times {
  claim every index, step in card.steps { result[index] >= step.seconds }
  claim every index, step in card.steps {
    if step.bottle is none { result[index] == step.seconds }
  }

  claim every index, step in card.steps {
    every bottle in @bottles {
      if step.bottle == bottle.id {
        rolls = bottle.treated + rolls_to_come(@started.runs, ahead, bottle.id)
        percent = 100 + bottle.adjustment.percent * (rolls / bottle.adjustment.per_rolls)
        (result[index] - 1) * 100 < step.seconds * percent <= result[index] * 100
      }
    }
  }

  var times = [0; bath_count]
  for index, step in card.steps {
    times[index] = step.seconds
    bottle = @bottle(step.bottle) else continue
    rolls = bottle.treated + rolls_to_come(@started.runs, ahead, bottle.id)
    times[index] = lengthened(step.seconds, bottle.adjustment.percent_after(rolls))
  }

  times
}

// The seconds that a started tank's next bath needs, by its bottle's count as that is now. It can
// be more than was planned, as when a quicker tank has got to the fixer first.
fn Board.next_bath_needs(self, tank: Run) -> Int {
  claim if tank.card.steps.get(tank.made)?.bottle is none { result == 0 }
  claim every bath, step in tank.card.steps {
    every bottle in @bottles {
      if bath == tank.made and step.bottle == bottle.id {
        percent = 100 + bottle.adjustment.percent * (bottle.treated / bottle.adjustment.per_rolls)
        (result - 1) * 100 < step.seconds * percent <= result * 100
      }
    }
  }

  step = tank.card.steps.get(tank.made) else return 0
  bottle = @bottle(step.bottle) else return 0
  lengthened(step.seconds, bottle.adjustment.percent_after(bottle.treated))
}

// The evening as it stands: the started tanks just as they are, and then the queue, in its order.
pub fn Board.plan(self, now: Int) -> Schedule {
  spec begun = @started.runs.size
  claim result.runs.size == begun + @waiting.size and result.runs[..begun] == @started.runs
  claim every place, card in @waiting {
    result.runs[begun + place].card == card
      and result.runs[begun + place].times == @times_for(card, @waiting[..place])
  }

  claim every tank in result.runs[begun..] {
    tank.made == 0 and tank.pace == @pace and tank.start() > now - @pace.leeway
  }

  claim every tank in result.runs[begun..] {
    tank.is_shaken_throughout() and tank.has_time_to_pour(0)
  }

  // No waiting tank is short of a bottle, counting the started tanks and those ahead of it.
  claim every index in begun..result.runs.size {
    has_enough(result.runs[index], result.runs[..index], @bottles, now)
  }

  // So a bottle is overdrawn only in a second when the started tanks do that by themselves.
  claim every bottle in @bottles {
    every time: Int {
      drawn = drawn_at(result.runs, bottle, time)
      if bottle.volume is some(volume) and drawn > volume {
        drawn == drawn_at(@started.runs, bottle, time)
      }
    }
  }

  // No start is due, and so none is cued, while its developer is short.
  claim every index in begun..result.runs.size {
    result.runs[index].start() >= now + @pace.leeway
      or can_be_poured_now(result.runs[index], @started.runs, @bottles)
  }

  claim if @waiting.first() is some(card) {
    result.runs[begun] == @started.next_run(card, @times_for(card, []), @pace, @bottles, now)
  }

  var plan = @started
  for place, card in @waiting {
    plan.add(card, @times_for(card, @waiting[..place]), @pace, @bottles, now)
    prove has_enough(plan.runs[begun + place], plan.runs[..begun + place], @bottles, now)
  }

  // The waiting tanks that are ahead of one have nothing out yet.
  prove every index in begun..plan.runs.size {
    every bottle in @bottles {
      out_now(bottle, plan.runs[..index]) == out_now(bottle, @started.runs)
    }
  } by {
    only_started_tanks_count(plan.runs[..index], begun)
  }

  plan
}

// Replaces the queue. Adding, changing, reordering and removing a card all come through here.
pub fn Board.set_waiting(edit self, cards: List<Card>) {
  claim succeeds == old @has_room_for(cards)
  claim if fails { identical(self, old self) } else { @waiting == cards }

  for place, card in cards {
    is_repeat = cards[..place].any(it => it.number == card.number)
    if is_repeat or @started.position(card.number) is not none {
      fail Refusal.number_taken(card.number)
    }

    for bath in Bath.all {
      if card.step(bath).lacks_bottle(bath, @bottles) { fail Refusal.not_on_shelf(bath) }
    }
  }

  for bottle in @bottles {
    check_capacity(bottle, @started.runs, cards)
    check_volume(bottle, @started.runs, cards)
  }

  prove are_stocked(@bottles, @started.runs, cards) and are_numbered_apart(@started.runs, cards)
  check_pace(@pace, cards)
  @waiting = cards
}

pub fn Board.set_pace(edit self, pace: AllowedPace) {
  claim succeeds == can_be_poured(pace, @waiting)
  claim if fails { identical(self, old self) } else { @pace == pace and @waiting == old @waiting }

  check_pace(pace, @waiting)
  @pace = pace
}

// A developer can't be made to last, as the other baths are, until its own pour is over.
spec fn can_be_poured(pace: Pace, queue: [Card]) -> Bool {
  every card in queue { card.steps[0].seconds >= pace.pour_seconds + pace.leeway }
}

fn check_pace(pace: Pace, queue: [Card]) {
  for card in queue {
    if card.step(:develop).seconds < pace.pour_seconds + pace.leeway {
      fail Refusal.too_brief(card.number)
    }
  }
}

spec fn Board.has_room_for(self, queue: [Card]) -> Bool {
  are_numbered_apart(@started.runs, queue)
    and are_stocked(@bottles, @started.runs, queue)
    and can_be_filled(@bottles, @started.runs, queue)
    and can_be_poured(@pace, queue)
    and every it in @bottles {
      it.treated + rolls_to_come(@started.runs, queue, it.id) <= it.capacity
    }
}

pub fn Board.add_card(edit self, card: Card) {
  spec queue = old @waiting + [Card { ..card, number: old @free_number() }]
  claim succeeds == old @has_room_for(queue)
  claim if fails { identical(self, old self) } else { @waiting == queue }

  @set_waiting(@waiting + [Card { ..card, number: @free_number() }])
}

// Saves a form that opened on `seen`. That's too late if the tank has started, or if its card has
// changed, since a number may have passed to someone else's tank.
pub fn Board.replace_card(edit self, seen: Card, card: Card) {
  spec queue = old @waiting.map(was => if was == seen { card } else { was })
  claim succeeds == (old @waiting.has(seen) and old @has_room_for(queue))
  claim if fails { identical(self, old self) } else { @waiting == queue }

  place = @waiting.find(seen) else fail Refusal.out_of_date
  var cards = copy @waiting
  cards[place] = card
  @set_waiting(cards)
}

fn check_capacity(bottle: Bottle, started: [Run], waiting: [Card]) {
  assigned = bottle.treated + rolls_to_come(started, waiting, bottle.id)
  if assigned > bottle.capacity {
    fail Refusal.over_capacity(bottle.name, assigned, bottle.capacity)
  }
}

// The refusal gives the largest tank that has yet to be filled, as that's the volume to reach.
fn check_volume(bottle: Bottle, started: [Run], waiting: [Card]) {
  claim succeeds == fills_each(bottle, started, waiting)

  holds = bottle.volume else return
  unfilled = started.filter(tank => tank.made <= Int(bottle.id.bath)).map(tank => tank.card)
  cards = (unfilled + waiting).filter(card => card.uses(bottle))
  takes = cards.filter_map(card => card.volume).max() else return
  if takes > holds { fail Refusal.over_volume(bottle.name, takes, holds) }
}

pub fn Board.add_bottle(edit self, bottle: Bottle) {
  spec is_new = every it in old @bottles { it.id != bottle.id }
  claim succeeds == (is_new and bottle.treated + old @reserved(bottle.id) <= bottle.capacity)
  claim if fails { identical(self, old self) } else { @bottles == old @bottles + [bottle] }

  if @place_on_shelf(bottle.id) is not none { fail Refusal.out_of_date }
  check_capacity(bottle, @started.runs, @waiting)
  @bottles.push(bottle)
}

// Saves a form that opened on `seen`, and now says `typed`. Rolls may have been poured meanwhile,
// so the count is taken from the form only if it was changed there.
pub fn Board.revise_bottle(edit self, seen: Bottle, typed: Bottle) {
  require typed.id == seen.id
  claim if fails { identical(self, old self) } else { @bottles.size == old @bottles.size }
  claim if succeeds {
    every index, was in old @bottles {
      if was.id != seen.id {
        @bottles[index] == was
      } else if typed.treated == seen.treated {
        @bottles[index] == Bottle { ..typed, treated: was.treated }
      } else {
        was.treated == seen.treated and @bottles[index] == typed
      }
    }
  }

  // A form that's up to date is refused only for the bottle's capacity or volume.
  claim if old @bottles.has(seen) {
    succeeds
      == (typed.treated + old @reserved(seen.id) <= typed.capacity
        and fills_each(typed, @started.runs, @waiting))
  }

  index = @place_on_shelf(seen.id) else fail Refusal.out_of_date
  var (expected, revised) = (seen, typed)
  if typed.treated == seen.treated {
    expected.treated = @bottles[index].treated
    revised.treated = @bottles[index].treated
  }

  if @bottles[index] != expected { fail Refusal.out_of_date }
  check_capacity(revised, @started.runs, @waiting)
  check_volume(revised, @started.runs, @waiting)
  @bottles[index] = revised
}

// Records that a bottle holds a fresh batch, unless some of the old one is still in a tank.
pub fn Board.refill(edit self, id: BottleId) {
  spec is_on_shelf = any it in old @bottles { it.id == id }
  claim fails == (is_on_shelf and any tank in @started.runs { was_last_filled_from(tank, id) })
  claim if fails { identical(self, old self) } else { @bottles.size == old @bottles.size }
  claim if succeeds {
    every index, was in old @bottles {
      @bottles[index] == if was.id == id { Bottle { ..was, treated: 0 } } else { was }
    }
  }

  index = @place_on_shelf(id) else return
  holders = @started.runs.filter(tank => tank.bath() is some(bath) and tank.bottle_for(bath) == id)
  if holders.map(tank => tank.card.number).min() is some(number) {
    fail Refusal.not_drained(number, @bottles[index].name)
  }

  @bottles[index].treated = 0
}

pub fn Board.remove_bottle(edit self, id: BottleId) {
  claim succeeds == are_stocked(old @bottles.filter(it => it.id != id), @started.runs, @waiting)
  claim if old @reserved(id) > 0 { fails }
  claim if fails {
    identical(self, old self)
  } else {
    @bottles == old @bottles.filter(it => it.id != id)
  }

  index = @place_on_shelf(id) else return
  is_needed = @waiting.any(card => card.step(id.bath).bottle == id)
    or @started.runs.any(tank => tank.made <= Int(id.bath) and tank.card.step(id.bath).bottle == id)
  if is_needed { fail Refusal.bottle_in_use(@bottles[index].name) }
  @bottles.retain(it => it.id != id)
}

// Takes a tank off the board. The rolls that its bottles have treated stay counted.
pub fn Board.remove_tank(edit self, number: Int) {
  claim @started.runs == old @started.runs.filter(tank => tank.card.number != number)
  claim @waiting == old @waiting.filter(card => card.number != number)

  @started.retain(tank => tank.card.number != number)
  @waiting.retain(card => card.number != number)
}

pub fn Board.clear_finished(edit self) {
  claim @started.runs == old @started.runs.filter(tank => tank.made < pour_count)
  claim @waiting == old @waiting

  @started.retain(tank => not tank.is_done())
}

// Gives the bath that a tank is in one more minute.
pub fn Board.add_minute(edit self, number: Int, now: Int) {
  claim if fails { identical(self, old self) } else { old @started.position(number) is not none }
  claim @started.runs.size == old @started.runs.size and @waiting == old @waiting

  // Any film that's in a bath gets its minute, but for a developer with another tank in its way.
  // No other tank is shifted.
  claim every index, tank in old @started.runs {
    if tank.card.number == number {
      busy = old @started.jobs_of_others(index)
      succeeds == (tank.is_wet() and tank.has_room_for_minute(now, busy))
        and if succeeds { @started.runs[index].is_extension_of(tank, now, busy) }
    } else {
      @started.runs[index] == tank
    }
  }

  // No film loses any time that it has had, or is left with less than a bath's time.
  claim every index, was in old @started.runs {
    every bath in 0..bath_count {
      seconds = @started.runs[index].pours[bath + 1].from - @started.runs[index].pours[bath].from
      if bath < was.made {
        seconds >= was.pours[bath + 1].from - was.pours[bath].from
      } else {
        seconds >= was.times[bath]
      }
    }
  }

  // No roll is counted, reserved or freed.
  claim @bottles == old @bottles
    and every bottle in @bottles { @reserved(bottle.id) == old @reserved(bottle.id) }

  index = @started.position(number) else fail Refusal.out_of_date
  if not @started.runs[index].is_wet() { fail Refusal.out_of_date }
  if not @started.add_minute(index, now) { fail Refusal.no_room_for_minute(number) }
}

// Moves a tank to its next bath, and counts its rolls against that bath's bottle.
pub fn Board.pour(edit self, number: Int, now: Int) {
  claim if fails {
    identical(self, old self)
  } else {
    any tank in @started.runs {
      tank.card.number == number and are_counted(old @bottles, @bottles, tank)
    }
  }

  // Whoever got to a bottle first, no film is planned less time in it than its count calls for.
  claim if succeeds {
    every tank in @started.runs {
      if tank.card.number == number { has_its_time(tank, old @bottles) }
    }
  }

  // A pour only turns reserved rolls into treated ones, so it neither frees nor spends any others.
  claim every index, was in old @bottles {
    @bottles[index].treated + @reserved(was.id) == was.treated + old @reserved(was.id)
  }

  // A started tank moves on by one bath unless it's done, and the rest of its baths follow the
  // press.
  claim every index, tank in old @started.runs {
    if tank.card.number == number {
      succeeds == (tank.made < pour_count)
        and if succeeds {
          (needed, busy) = (old @next_bath_needs(tank), old @started.jobs_of_others(index))
          @started.runs[index].follows(tank, now, needed, busy)
            and @started.runs.size == old @started.runs.size
            and @waiting == old @waiting
        }
    }
  }

  // Water is recorded for just the stop baths that are short, so no press overdraws a stop bottle.
  claim every index, tank in old @started.runs {
    if tank.card.number == number and tank.made == 1 and not tank.had_water {
      @started.runs[index].had_water == not can_be_poured_now(tank, old @started.runs, old @bottles)
    }
  }

  claim spares_stop_bottles(old @bottles, old @started.runs, @started.runs)

  // However late the pour is, no other tank that has started is shifted.
  claim every index, tank in old @started.runs {
    tank.card.number == number or @started.runs.get(index) == tank
  }

  // A waiting tank starts if there's room and enough in its bottles, and the rest of the queue
  // keeps its order.
  claim every place, card in old @waiting {
    if card.number == number {
      times = old @times_for(card, [])
      succeeds
          == (old @started.has_room_to_start(card, times, @pace, @bottles, now)
            and old @started.short_for_start(card, times, @pace, @bottles, now).is_empty())
        and if succeeds {
          @started.has_started(old @started, card, times, @pace, old @bottles, now)
            and @waiting == old @waiting.without(place)
        }
    }
  }

  // However the pace came to be set, a tank that starts now can't have a press that's 10 s off
  // passed as on time.
  claim if succeeds and old @place_in_queue(number) is not none {
    @started.runs.last() is some(tank)
      and tank.pace.leeway <= 10
      and (tank.start() - now).abs() < 10
  }

  // The board never refuses the start that it has called for, and keeps to what it promised.
  claim if old @waiting.first()?.number == number {
    promised = old @plan(now).runs[old @started.runs.size]
    if promised.timing(now) == :on_time {
      succeeds and @started.runs.last()?.pours == promised.pours
    }
  }

  if @place_in_queue(number) is some(place) {
    prove every other, card in @waiting { card.number != number or other == place }
    return @start(place, now)
  }

  @move_on(@started.position(number) else fail Refusal.out_of_date, now)
}

// The bottle for the bath that this tank has just entered gains its rolls, and no other changes.
spec fn are_counted(before: [Bottle], after: [Bottle], tank: Run) -> Bool {
  poured = tank.card.steps.get(tank.made - 1)?.bottle
  has_its_bottle = poured is none or any was in before { poured == was.id }
  has_right_counts = every index, was in before {
    added = if poured == was.id { tank.card.rolls.size } else { 0 }
    after[index].treated == was.treated + added
      and Bottle { ..after[index], treated: was.treated } == was
  }

  after.size == before.size and has_its_bottle and has_right_counts
}

// No more is out of a stop bottle than it holds, or than was out already.
spec fn spares_stop_bottles(shelf: [Bottle], before: [Run], after: [Run]) -> Bool {
  every bottle in shelf {
    if bottle.id.bath == :stop and bottle.volume is some(volume) {
      out_now(bottle, after) <= max(volume, out_now(bottle, before))
    }
  }
}

spec fn has_its_time(tank: Run, shelf: [Bottle]) -> Bool {
  every bath, step in tank.card.steps {
    every bottle in shelf {
      if bath == tank.made - 1 and step.bottle == bottle.id {
        percent = 100 + bottle.adjustment.percent * (bottle.treated / bottle.adjustment.per_rolls)
        (tank.pours[bath + 1].from - tank.pours[bath].from) * 100 >= step.seconds * percent
      }
    }
  }
}

fn Board.start(edit self, place: Size, now: Int) {
  card = copy @waiting[place]
  times = @times_for(card, [])
  if not @started.start(card, times, @pace, @bottles, now) {
    short = @started.short_for_start(card, times, @pace, @bottles, now)
    if short.is_empty() { fail Refusal.no_room_to_start(card.number) }
    fail Refusal.too_little_to_start(card.number, short.map(bottle => bottle.name))
  }

  _ = @waiting.remove(place)
  @bottles = @bottles.map(bottle => after_pour(bottle, card, 0))
}

fn Board.move_on(edit self, index: Size, now: Int) {
  claim spares_stop_bottles(old @bottles, old @started.runs, @started.runs)

  tank = copy @started.runs[index]
  if not tank.is_wet() { fail Refusal.out_of_date }
  with_water = stops_in_water(tank, @started.runs, @bottles)
  @started.pour(index, now, needed: @next_bath_needs(tank), with_water: with_water)
  @bottles = @bottles.map(bottle => after_pour(bottle, tank.card, tank.made))
}

fn after_pour(bottle: Bottle, card: Card, pour: Int) -> Bottle {
  if Int(bottle.id.bath) != pour { return bottle }
  Bottle { ..bottle, treated: bottle.treated + card.rolls_for(bottle.id) }
}
