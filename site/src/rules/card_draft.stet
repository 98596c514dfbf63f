// A tank's card while it's being filled in, when its times are still text.
import ./baths { Bath, Rhythm, bath_count }
import ./bottle { BottleId }
import ./card { BathSeconds, Card, Roll, Step, TankVolume, longest_bath_minutes }
import ./minutes
import ./typed { Mistake, whole_number_or_blank }

pub data StepDraft { time: Text, serial: Int? = none }

// `seen` is the card that's being changed. A new tank has none, and so no number until it's saved.
pub data CardDraft {
  seen: Card?,
  rolls: List<Roll>,
  steps: List<StepDraft>,
  rhythm: Rhythm,
  volume: Text,
}

pub fn from_card(card: Card) -> CardDraft {
  steps = card.steps.map(step => StepDraft {
    time: minutes.show(step.seconds),
    serial: step.bottle?.serial,
  })

  volume = card.volume.map(ml => "{ml}") else ""
  CardDraft { seen: card, rolls: card.rolls, steps, rhythm: card.rhythm, volume }
}

// A new card borrows the last tank's baths, but never its developing time, which is the film's own.
pub fn blank(last: Card?) -> CardDraft {
  var steps = ["", "1:00", "5:00", "10:00"].map(time => StepDraft { time })
  if last is some(card) { steps = from_card(card).steps }
  steps[0].time = ""
  CardDraft { seen: none, rolls: [Roll { member: "" }], steps, rhythm: :each_minute, volume: "" }
}

pub fn CardDraft.to_card(self) -> Card {
  rolls = @rolls.map(roll => Roll { member: roll.member.trim(), film: roll.film.trim() })
  if rolls.any(roll => roll.member.is_empty()) {
    fail Mistake { message: "Say whose each roll is." }
  }

  steps: [Step; bath_count] = [@step(:develop), @step(:stop), @step(:fix), @step(:wash)]
  Card {
    number: @seen?.number else 0,
    rolls,
    steps,
    rhythm: @rhythm,
    volume: parse_volume(@volume),
  }
}

fn CardDraft.step(self, bath: Bath) -> Step {
  typed = @steps[Int(bath)]
  seconds = parse_time(typed.time) else fail Mistake {
    message: "{bath.label} needs a time such as 7:30, from 0:05 to {longest_bath_minutes}:00.",
  }

  Step { seconds, bottle: typed.serial.map(serial => BottleId { bath, serial }) }
}

fn parse_time(text: Str) -> BathSeconds? { BathSeconds.of(try minutes.parse(text)) }

fn parse_volume(text: Str) -> TankVolume? {
  ml = try whole_number_or_blank(text)
  volume = TankVolume.of(ml) else fail Mistake { message: "A tank's volume is 100 to 5000 ml." }
  volume
}
