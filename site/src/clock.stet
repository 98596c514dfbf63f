// The time in whole seconds, which is how the rules count it.

pub var now = seconds_now()

fn seconds_now() -> Int { Clock.now().ms() / 1000 }

// A browser may hold timers back, so whatever records a time calls this first.
pub fn catch_up() { @now = seconds_now() }

task tick {
  loop {
    await sleep(Duration.from_ms(1000 - Clock.now().ms() % 1000))
    catch_up()
  }
}
