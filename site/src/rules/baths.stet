// The baths that a film goes through, and how the club works at them.
import json { Json }

// These are in the order that a film meets them, so `Int(bath)` is a bath's place in a list.
pub table Bath | label: Str | chemical: Str | progress: Str {
  develop      | "Develop"  | "developer"   | "Developing"
  stop         | "Stop"     | "stop bath"   | "Stopping"
  fix          | "Fix"      | "fixer"       | "Fixing"
  wash         | "Wash"     | "water"       | "Washing"
}

pub Bath is Json

pub const bath_count = 4

// How a tank is shaken: for `shake_seconds`, once in each `period`.
pub table Rhythm   | label: Str             | shake_seconds: Int | period: Int {
  each_minute      | "10 s every minute"    | 10                 | 60
  each_half_minute | "5 s every 30 s"       | 5                  | 30
  sparing          | "10 s every 3 minutes" | 10                 | 180
  still            | "Never (stand)"        | 0                  | 0
}

pub Rhythm is Json

pub type PourSeconds = Int where 5 <= it <= 120

// A tank that an earlier version started keeps its leeway, which may be longer than is now allowed.
pub type Leeway = Int where 2 <= it <= 30

// A pour is draining a tank, filling it and giving it its first shake. The leeway is kept free
// after every job, so one that's begun that much late still ends before the next is due.
pub data Pace is Json { pour_seconds: PourSeconds = 20, leeway: Leeway = 5 }

// A press within the leeway is recorded as on time, so a longer one would hide a real error.
pub const longest_leeway = 10

pub type AllowedLeeway = Int where 2 <= it <= longest_leeway
pub type AllowedPace = Pace where it.leeway <= longest_leeway
