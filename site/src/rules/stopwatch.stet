// The meeting's clock. It keeps the time when it was started instead of counting ticks, so it stays
// right through a reload or a sleeping laptop.
import json { Json }
import ./hands { Seconds }

pub type Stopwatch { counted_ms: Size = 0, running_since: Moment? = none }
pub Stopwatch is Json

// What the clock reads at any moment, in milliseconds.
pub spec fn Stopwatch.reading(self, at: Moment) -> Int {
  match @running_since {
    some(since) if at >= since => @counted_ms + (at - since).ms()
    else => @counted_ms
  }
}

pub fn Stopwatch.new() -> Stopwatch {
  claim not result.is_running() and every at: Moment { result.reading(at) == 0 }

  Stopwatch {}
}

pub fn Stopwatch.is_running(self) -> Bool { @running_since is not none }

fn Stopwatch.elapsed_ms(self, now: Moment) -> Size {
  since = @running_since else return @counted_ms
  @counted_ms + max((now - since).ms(), 0)
}

pub fn Stopwatch.elapsed(self, now: Moment) -> Seconds {
  claim result == @reading(now) / 1000

  @elapsed_ms(now) / 1000
}

pub fn Stopwatch.until_next_second(self, now: Moment) -> Duration {
  Duration.from_ms(1000 - @elapsed_ms(now) % 1000)
}

pub fn Stopwatch.start(edit self, now: Moment) {
  // It carries on from where it stopped, and starting it again changes nothing.
  claim @is_running()
  claim if old @is_running() {
    self == old self
  } else {
    every later: Moment {
      if later >= now { @reading(later) == old @reading(now) + (later - now).ms() }
    }
  }

  if not @is_running() { @running_since = now }
}

pub fn Stopwatch.stop(edit self, now: Moment) {
  claim not @is_running() and every at: Moment { @reading(at) == old @reading(now) }

  @counted_ms = @elapsed_ms(now)
  @running_since = none
}

test "only the time between a start and a stop is counted" {
  noon = Moment.epoch() + 12h
  var watch = Stopwatch()
  watch.start(noon)
  watch.start(noon + 5s)
  watch.stop(noon + 10.5s)
  expect watch.elapsed(noon + 1h) == 10
  watch.start(noon + 1h)
  expect watch.elapsed(noon + 1h + 1.5s) == 12
  expect watch.until_next_second(noon + 1h + 200ms) == 300ms
  expect watch.elapsed(noon) == 10
}
