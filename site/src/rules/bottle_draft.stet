// A bottle while its form is being filled in, when its numbers are still text.
import ./baths { Bath }
import ./bottle { Adjustment, Bottle, BottleId, BottleVolume, Percent, Rolls, SomeRolls }
import ./typed { Mistake, filled_in, whole_number, whole_number_or_blank }

// `seen` is the bottle that's being changed. A new one has none.
pub data BottleDraft {
  seen: Bottle? = none,
  name: Text = "",
  bath: Bath = :develop,
  capacity: Text = "",
  treated: Text = "0",
  percent: Text = "0",
  per_rolls: Text = "1",
  volume: Text = "",
}

pub fn from_bottle(bottle: Bottle) -> BottleDraft {
  BottleDraft {
    seen: bottle,
    name: bottle.name,
    bath: bottle.id.bath,
    capacity: "{bottle.capacity}",
    treated: "{bottle.treated}",
    percent: "{bottle.adjustment.percent}",
    per_rolls: "{bottle.adjustment.per_rolls}",
    volume: bottle.volume.map(ml => "{ml}") else "",
  }
}

// Only a new bottle takes `free_serial`.
pub fn BottleDraft.to_bottle(self, free_serial: Int) -> Bottle {
  Bottle {
    id: @seen?.id else BottleId { bath: @bath, serial: free_serial },
    name: filled_in(@name),
    capacity: SomeRolls.of(whole_number(@capacity))
      else fail Mistake { message: "A capacity is 1 to 999 rolls." },
    treated: Rolls.of(whole_number(@treated))
      else fail Mistake { message: "A count is 0 to 999 rolls." },
    adjustment: Adjustment {
      percent: Percent.of(whole_number(@percent))
        else fail Mistake { message: "Add 0 to 100 percent." },
      per_rolls: SomeRolls.of(whole_number(@per_rolls))
        else fail Mistake { message: "Add it after every 1 to 999 rolls." },
    },
    volume: parse_volume(@volume),
  }
}

fn parse_volume(text: Str) -> BottleVolume? {
  ml = try whole_number_or_blank(text)
  volume = BottleVolume.of(ml)
    else fail Mistake { message: "A bottle's volume is 100 to 20000 ml." }
  volume
}
