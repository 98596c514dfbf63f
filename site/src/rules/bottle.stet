// A reusable bottle of chemistry, which works more slowly as it's used.
import json { Json }
import ./baths { Bath }

// An id names its bath, so a bottle of fixer can never turn into a bottle of developer.
pub data BottleId is Json { bath: Bath, serial: Int }

pub type Rolls = Int where 0 <= it <= 999
pub type SomeRolls = Int where 1 <= it <= 999
pub type Percent = Int where 0 <= it <= 100

// Here and in the other rules, a volume is a whole number of ml.
pub type BottleVolume = Int where 100 <= it <= 20_000

// The club adds `percent` of the supplied time for every `per_rolls` rolls that a bottle has had.
pub data Adjustment is Json { percent: Percent = 0, per_rolls: SomeRolls = 1 }

// A bottle with no volume is never short.
pub data Bottle is Json {
  id: BottleId,
  name: Text,
  capacity: SomeRolls,
  treated: Rolls = 0,
  adjustment: Adjustment = Adjustment {},
  volume: BottleVolume? = none,
}

pub fn Adjustment.percent_after(self, rolls: Int) -> Int {
  claim if 0 <= rolls < @per_rolls { result == 0 }
  claim if rolls >= 0 { result >= 0 }

  @percent * (rolls / @per_rolls)
}

// Adds a percentage to a time, and rounds up to a whole second.
pub fn lengthened(seconds: Int, percent: Int) -> Int {
  claim (result - 1) * 100 < seconds * (100 + percent) <= result * 100
  claim if seconds >= 0 and percent >= 0 { result >= seconds }

  (seconds * (100 + percent)).ceil_div(100)
}
