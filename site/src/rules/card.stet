// A tank's card says what's in the tank, and what it's to be given.
import json { Json }
import ./baths { Bath, Rhythm, bath_count }
import ./bottle { Bottle, BottleId }

pub const longest_bath_minutes = 240

pub type BathSeconds = Int where 5 <= it <= longest_bath_minutes * 60
pub type TankVolume = Int where 100 <= it <= 5000

pub data Roll is Json { member: Text, film: Text = "" }

// `seconds` is the supplied time, before any adjustment. With no bottle, the chemistry is one-shot.
pub data Step is Json { seconds: BathSeconds, bottle: BottleId? = none }

pub fn Step.lacks_bottle(self, bath: Bath, shelf: [Bottle]) -> Bool {
  @bottle is some(id) and (id.bath != bath or not shelf.any(it => it.id == id))
}

// `number` is the tank's name on the board, and may be its key. `steps` has one for each bath.
pub data Card is Json {
  number: Int,
  rolls: List<Roll>,
  steps: [Step; bath_count],
  rhythm: Rhythm = :each_minute,
  volume: TankVolume? = none,
}

pub fn Card.step(self, bath: Bath) -> Step { @steps[Int(bath)] }

// How many rolls this tank puts through a bottle.
pub fn Card.rolls_for(self, id: BottleId) -> Size {
  if @step(id.bath).bottle == id { @rolls.size } else { 0 }
}

pub fn Card.uses(self, bottle: Bottle) -> Bool { @step(bottle.id.bath).bottle == bottle.id }

// How much this tank takes from a bottle. Nothing is measured out of one that has no volume.
pub fn Card.ml_from(self, bottle: Bottle) -> Int {
  claim if @step(bottle.id.bath).bottle == bottle.id and bottle.volume is some(whole) {
    result == (@volume else whole)
  } else {
    result == 0
  }

  whole = bottle.volume else return 0
  if not @uses(bottle) { return 0 }
  @volume else whole
}

// The bottle holds enough to fill this tank, if it has to.
pub spec fn Card.fits(self, bottle: Bottle) -> Bool {
  if @uses(bottle) and (@volume, bottle.volume) is (some(takes), some(holds)) { takes <= holds }
}

// Each bath, from this one on, is one-shot or has a bottle of its own chemical on the shelf.
pub spec fn Card.is_stocked(self, shelf: [Bottle], from: Int) -> Bool {
  every bath, step in @steps {
    if bath >= from and step.bottle is some(id) {
      Int(id.bath) == bath and any bottle in shelf { bottle.id == id }
    }
  }
}

// The same card, with each bath made one-shot if its bottle isn't on the shelf.
pub fn Card.limited_to(self, shelf: [Bottle]) -> Card {
  claim result.is_stocked(shelf, 0) and result == Card { ..self, steps: result.steps }
  claim every bottle in shelf { result.rolls_for(bottle.id) == @rolls_for(bottle.id) }
  claim every bottle in shelf { result.uses(bottle) == @uses(bottle) }

  var card = self
  for bath in Bath.all {
    if @step(bath).lacks_bottle(bath, shelf) { card.steps[Int(bath)].bottle = none }
  }

  card
}

// Only the developer's rhythm changes the picture, so the card chooses only that.
pub fn Card.rhythm_in(self, bath: Bath) -> Rhythm {
  match bath {
    :develop => @rhythm
    :fix => :each_minute
    :stop | :wash => :still
  }
}

// The members who have film in the tank, each named once.
pub fn Card.owners(self) -> Text {
  var names = List<Text>()
  for roll in @rolls {
    if not names.has(roll.member) { names.push(roll.member) }
  }

  names.join(" & ")
}
