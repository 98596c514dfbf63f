// The time in whole seconds, which is how the rules count it.

// This is a port so that a test can hold the ticks back, as a browser may.
pub port Ticker {
  time_to_next_tick() -> Duration
}

pub data EachSecond {}

pub EachSecond is Ticker {
  fn time_to_next_tick(self) -> Duration { Duration.from_ms(1000 - Clock.now().ms() % 1000) }
}

pub var now = seconds_now()

fn seconds_now() -> Int { Clock.now().ms() / 1000 }

// A browser may hold timers back, so whatever records a time calls this first.
pub fn catch_up() { @now = seconds_now() }

task tick {
  loop {
    await sleep(Ticker.time_to_next_tick())
    catch_up()
  }
}
