// The pace while its form is being filled in, when its numbers are still text.
import ./baths { AllowedLeeway, AllowedPace, Pace, PourSeconds, longest_leeway }
import ./typed { Mistake, whole_number }

// `seen` is the pace that's being changed.
pub data PaceDraft { seen: Pace, pour_seconds: Text, leeway: Text }

pub fn from_pace(pace: Pace) -> PaceDraft {
  PaceDraft { seen: pace, pour_seconds: "{pace.pour_seconds}", leeway: "{pace.leeway}" }
}

pub fn PaceDraft.to_pace(self) -> AllowedPace {
  Pace {
    pour_seconds: PourSeconds.of(whole_number(@pour_seconds))
      else fail Mistake { message: "A pour takes 5 to 120 seconds." },
    leeway: AllowedLeeway.of(whole_number(@leeway))
      else fail Mistake { message: "The leeway is 2 to {longest_leeway} seconds." },
  }
}
