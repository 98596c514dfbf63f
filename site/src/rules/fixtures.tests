// Cards and bottles that the rules' tests share.
import json
import ./baths { Bath, Pace }
import ./board { Board }
import ./bottle { Adjustment, Bottle, BottleId, BottleVolume }
import ./card { BathSeconds, Card, Roll, Step, TankVolume }
import ./schedule { Schedule }

pub const developer = BottleId { bath: :develop, serial: 1 }
pub const fixer = BottleId { bath: :fix, serial: 2 }

// After its developer, this has a minute of stop, three of fixer and five of washing.
pub fn plain_card(number: Int, develop: BathSeconds = 240, rolls: Size = 1) -> Card {
  Card {
    number,
    rolls: List.filled(rolls, Roll { member: "Ada" }),
    steps: [
      Step { seconds: develop },
      Step { seconds: 60 },
      Step { seconds: 180 },
      Step { seconds: 300 },
    ],
  }
}

pub fn bottled_card(number: Int, develop: BathSeconds = 240, rolls: Size = 1) -> Card {
  var made = plain_card(number, develop: develop, rolls: rolls)
  made.steps[0].bottle = developer
  made.steps[2].bottle = fixer
  made
}

// Its developer has had one roll of six, and adds 10% for each. Its fixer adds 25% for every four.
pub fn stocked_board() -> Board {
  var board = Board()
  board.add_bottle(Bottle {
    id: developer,
    name: "ID-11",
    capacity: 6,
    treated: 1,
    adjustment: Adjustment { percent: 10 },
  })

  board.add_bottle(Bottle {
    id: fixer,
    name: "Rapid",
    capacity: 20,
    treated: 3,
    adjustment: Adjustment { percent: 25, per_rolls: 4 },
  })

  board
}

// Each of these is good for 20 rolls, and adds no time.
pub fn plain_bottle(bath: Bath, volume: BottleVolume? = 1000) -> Bottle {
  name = ["ID-11", "Citric stop", "Rapid"][Int(bath)]
  Bottle { id: BottleId { bath, serial: Int(bath) + 1 }, name, capacity: 20, volume }
}

// Plain tanks of these volumes, which share a bottle for each of these baths.
pub fn sharing(baths: [Bath], tanks: [TankVolume?], holds: BottleVolume? = 1000) -> Board {
  var board = Board(), card = plain_card(0)
  for bath in baths {
    bottle = plain_bottle(bath, volume: holds)
    card.steps[Int(bath)].bottle = bottle.id
    board.add_bottle(bottle)
  }

  for volume in tanks { board.add_card(Card { ..card, volume }) }
  board
}

// Reads a board that has no bottles, as it was saved when the leeway could be 30 seconds.
pub fn from_second_version(pace: Pace, started: Schedule, waiting: List<Card>) -> Board {
  json.decode_saved<Board>(
    json.fill(
      `{"stet_version":2,"pace":?,"bottles":[],"started":?,"waiting":?}`,
      pace,
      started,
      waiting,
    )
  )
}
