// Runs one of large.stet's models against the clock.

import moments { Problem }

pub data WrongAnswer { model: Text }

pub data TooSlow { model: Text, limit: Duration }

pub type Timer { model: Text, start: MonotonicTime, limit: Duration }

// Fails if the model's answers are wrong or it takes longer than the limit. Otherwise it prints the
// time, and returns it.
pub fn run(
  model: Str,
  limit: Duration,
  is_right: fn(Timer) -> Bool fails Problem | TooSlow,
) -> Duration {
  timer = Timer { model, start: Clock.monotonic(), limit }
  if not is_right(timer) { fail WrongAnswer { model } }
  timer.check()
  time = timer.elapsed()
  Console.print("{model}: {time}")
  time
}

fn Timer.elapsed(self) -> Duration { Clock.monotonic() - @start }

fn Timer.check(self) fails TooSlow {
  if @elapsed() > @limit { fail TooSlow { model: @model, limit: @limit } }
}

// Counts through `0..count`, but fails as soon as the time is up, so that a model that has become
// very slow doesn't hold up the tests.
pub fn Timer.steps(self, count: Size) -> Steps { Steps { timer: self, done: 0, count } }

pub type Steps { timer: Timer, done: Size, count: Size }

pub Steps is Iterator {
  fn next(edit self) -> Int? fails TooSlow {
    if @done == @count { return none }
    @timer.check()
    @done += 1
    @done - 1
  }
}
