// The tanks that wait, the pace that they'll start with, and taking a tank off the board.
part of board

pub fn Board.place_in_queue(self, number: Int) -> Size? {
  @waiting.find_where(card => card.number == number)
}

// The lowest number that no tank has, so that a new tank gets a key if there's one to be had.
pub fn Board.free_number(self) -> Int {
  claim every card in @waiting { card.number != result }
  claim every tank in @started.runs { tank.card.number != result }

  var number = 1
  while @place_in_queue(number) is not none or @started.position(number) is not none { number += 1 }
  number
}

// Replaces the queue, if the board has room for the new one. A card is added or changed through
// here. Taking one off can break no rule, so `remove_tank` checks nothing.
pub fn Board.set_waiting(edit self, cards: List<Card>) {
  claim succeeds == old @has_room_for(cards)
  claim if fails { identical(self, old self) } else { @waiting == cards }

  for place, card in cards {
    is_repeat = cards[..place].any(it => it.number == card.number)
    if is_repeat or @started.position(card.number) is not none {
      fail Refusal.number_taken(card.number)
    }

    for bath in Bath.all {
      if card.step(bath).lacks_bottle(bath, @bottles) { fail Refusal.not_on_shelf(bath) }
    }
  }

  for bottle in @bottles {
    check_capacity(bottle, @started.runs, cards)
    check_volume(bottle, @started.runs, cards)
  }

  prove are_stocked(@bottles, @started.runs, cards) and are_numbered_apart(@started.runs, cards)
  check_pace(@pace, cards)
  @waiting = cards
}

spec fn Board.has_room_for(self, queue: [Card]) -> Bool {
  are_numbered_apart(@started.runs, queue)
    and are_stocked(@bottles, @started.runs, queue)
    and can_be_filled(@bottles, @started.runs, queue)
    and developers_outlast_a_pour(@pace, queue)
    and every it in @bottles {
      it.treated + rolls_to_come(@started.runs, queue, it.id) <= it.capacity
    }
}

pub fn Board.add_card(edit self, card: Card) {
  spec queue = old @waiting + [Card { ..card, number: old @free_number() }]
  claim succeeds == old @has_room_for(queue)
  claim if fails { identical(self, old self) } else { @waiting == queue }

  @set_waiting(@waiting + [Card { ..card, number: @free_number() }])
}

// Saves a form that opened on `seen`. That's too late if the tank has started, or if its card has
// changed, since a number may have passed to someone else's tank.
pub fn Board.replace_card(edit self, seen: Card, card: Card) {
  spec queue = old @waiting.map(was => if was == seen { card } else { was })
  claim succeeds == (old @waiting.has(seen) and old @has_room_for(queue))
  claim if fails { identical(self, old self) } else { @waiting == queue }

  place = @waiting.find(seen) else fail Refusal.out_of_date
  var cards = copy @waiting
  cards[place] = card
  @set_waiting(cards)
}

pub fn Board.set_pace(edit self, pace: AllowedPace) {
  claim succeeds == developers_outlast_a_pour(pace, @waiting)
  claim if fails { identical(self, old self) } else { @pace == pace and @waiting == old @waiting }

  check_pace(pace, @waiting)
  @pace = pace
}

// Saves a form that opened on `seen`. That's too late if the pace has changed since.
pub fn Board.replace_pace(edit self, seen: Pace, pace: AllowedPace) {
  claim succeeds == (old @pace == seen and developers_outlast_a_pour(pace, @waiting))
  claim if fails { identical(self, old self) } else { @pace == pace and @waiting == old @waiting }

  if @pace != seen { fail Refusal.out_of_date }
  @set_pace(pace)
}

// A developer can't be made to last, as the other baths are, until its own pour is over.
spec fn developers_outlast_a_pour(pace: Pace, queue: [Card]) -> Bool {
  every card in queue { card.steps[0].seconds >= pace.pour_seconds + pace.leeway }
}

fn check_pace(pace: Pace, queue: [Card]) {
  for card in queue {
    if card.step(:develop).seconds < pace.pour_seconds + pace.leeway {
      fail Refusal.too_brief(card.number)
    }
  }
}

// Takes a tank off the board. The rolls that its bottles have treated stay counted.
pub fn Board.remove_tank(edit self, number: Int) {
  claim @started.runs == old @started.runs.filter(tank => tank.card.number != number)
  claim @waiting == old @waiting.filter(card => card.number != number)

  @started.retain(tank => tank.card.number != number)
  @waiting.retain(card => card.number != number)
}

pub fn Board.clear_finished(edit self) {
  claim @started.runs == old @started.runs.filter(tank => tank.made < pour_count)
  claim @waiting == old @waiting

  @started.retain(tank => not tank.is_done())
}
