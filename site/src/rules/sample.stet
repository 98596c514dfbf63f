// The evening that a newcomer sees. Its times are plausible, but they aren't a developing chart.
import ./board { Board }
import ./bottle { Adjustment, Bottle, BottleId }
import ./card { BathSeconds, Card, Roll, Step }

const developer = Bottle {
  id: BottleId { bath: :develop, serial: 1 },
  name: "ID-11 stock",
  capacity: 10,
  treated: 2,
  adjustment: Adjustment { percent: 10, per_rolls: 2 },
  volume: 1000,
}

const stop = Bottle {
  id: BottleId { bath: :stop, serial: 2 },
  name: "Citric stop",
  capacity: 15,
  treated: 8,
  volume: 1000,
}

const fixer = Bottle {
  id: BottleId { bath: :fix, serial: 3 },
  name: "Rapid fixer",
  capacity: 24,
  treated: 9,
  adjustment: Adjustment { percent: 25, per_rolls: 12 },
  volume: 1000,
}

fn steps(develop: BathSeconds, bottle: BottleId?) -> [Step; 4] {
  [
    Step { seconds: develop, bottle },
    Step { seconds: 60, bottle: stop.id },
    Step { seconds: 240, bottle: fixer.id },
    Step { seconds: 480 },
  ]
}

fn roll(member: Str, film: Str) -> Roll { Roll { member, film } }

pub fn evening() -> Board {
  var board = Board(is_sample: true)
  for bottle in [developer, stop, fixer] { board.add_bottle(bottle) }
  board.set_waiting([
    Card {
      number: 1,
      rolls: [roll("Ada", "HP5 Plus"), roll("Ada", "HP5 Plus")],
      steps: steps(435, developer.id),
      volume: 500,
    },
    Card {
      number: 2,
      rolls: [roll("Ben", "FP4 Plus"), roll("Noor", "FP4 Plus")],
      steps: steps(500, developer.id),
      volume: 500,
    },
    Card {
      number: 3,
      rolls: [roll("Kenji", "Tri-X 400")],
      steps: steps(420, developer.id),
      volume: 500,
    },
    Card {
      number: 4,
      rolls: [roll("Marta", "Fomapan 100")],
      steps: steps(1200, none),
      rhythm: :sparing,
      volume: 500,
    },
  ])

  board
}
