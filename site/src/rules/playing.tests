// What a generated evening is made of, and how it's played.
import ./agenda { Job, jobs_to_do }
import ./baths { AllowedPace, Bath, Rhythm }
import ./board { Board }
import ./bottle { Bottle }
import ./card { Card, TankVolume }
import ./fixtures { plain_card }

// A few round amounts make an exact fit likely.
pub table Amount | ml: TankVolume? {
  half           | 500
  most           | 600
  third          | 300
  blank          | none
}

// Short baths keep an evening quick to play.
pub type ShortBath = Int where 5 <= it <= 400
pub type FewRolls = Size where 1 <= it <= 3

// A tank uses every bottle on the shelf, except for its `one_shot` bath.
pub data Order {
  seconds: [ShortBath; 4],
  rolls: FewRolls,
  rhythm: Rhythm,
  amount: Amount,
  one_shot: Bath,
}

// Adds a card for each order to a board that has only bottles, and at most one for each bath.
pub fn board_for(take stocked: Board, orders: [Order], pace: AllowedPace) -> Board {
  stocked.set_pace(pace)
  for order in orders {
    var card = Card {
      ..plain_card(0, rolls: order.rolls),
      rhythm: order.rhythm,
      volume: order.amount.ml,
    }

    for bath, seconds in order.seconds { card.steps[bath].seconds = seconds }

    // The board refuses a developer that's shorter than its pour.
    card.steps[0].seconds = max(order.seconds[0], pace.pour_seconds + pace.leeway)
    for bottle in stocked.bottles {
      if bottle.id.bath != order.one_shot { card.steps[Int(bottle.id.bath)].bottle = bottle.id }
    }

    stocked.add_card(card)
  }

  stocked
}

pub type TankNumber = Int where 1 <= it <= 5
pub type ShelfPlace = Size where it <= 2

// The volunteer may do any of these at any time, whatever the cue says.
pub type Move =
  | press(TankNumber)
  | obey_cue
  | dawdle(u8)  // Obeys the cue this many seconds late.
  | pause(u8)
  | add_minute(TankNumber)
  | take_off(TankNumber)
  | correct(ShelfPlace, Amount)  // Changes a bottle's volume.
  | refill  // Mixes a fresh batch in the first bottle.
  | rename  // Renames the first bottle, in a form that opened when it had had one roll.
  | clear

pub fn next_pour(board: Board, now: Int) -> Job? {
  jobs_to_do(board.plan(now), board.bottles, now)
    .first_where(job => job.chore != :shake and job.stage != :under_way)
}

// Returns the number of the tank that was poured, if one was. A press, a minute or too small a
// volume may be refused, and any other refusal is passed on.
pub fn play(edit board: Board, edit now: Int, move: Move) -> Int? {
  match move {
    :press(number) => return press(edit board, number, now)
    :obey_cue => return obey_cue(edit board, edit now, 0)
    :dawdle(seconds) => return obey_cue(edit board, edit now, seconds)
    :pause(seconds) => now += seconds
    :add_minute(number) => board.add_minute(number, now) catch _ {}
    :take_off(number) => board.remove_tank(number)
    :correct(place, amount) => {
      seen = copy board.bottles[place]
      board.revise_bottle(seen, Bottle { ..seen, volume: amount.ml }) catch :over_volume(..) {}
    }
    :refill => board.refill(copy board.bottles[0].id)
    :rename => {
      seen = Bottle { ..board.bottles[0], treated: 1 }
      board.revise_bottle(seen, Bottle { ..seen, name: "Batch {now}" })
    }
    :clear => board.clear_finished()
  }

  none
}

fn press(edit board: Board, number: Int, now: Int) -> Int? {
  board.pour(number, now) catch _ { return none }
  number
}

fn obey_cue(edit board: Board, edit now: Int, delay: Int) -> Int? {
  job = try next_pour(board, now)
  now = max(now, job.at) + delay
  press(edit board, job.number, now)
}
