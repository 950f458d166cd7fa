// A clock that only moves when a test adds to `passed`.
pub shared type StillClock { began: MonotonicTime, pub passed: Duration = 0s }

pub fn StillClock.new() -> StillClock { StillClock { began: Clock.monotonic() } }

pub StillClock is Clock {
  fn now(self) -> Moment { Moment.epoch() + @passed }
  fn monotonic(self) -> MonotonicTime { @began + @passed }
  fn monotonic_micros(self) -> Int { @passed.micros() }
}
