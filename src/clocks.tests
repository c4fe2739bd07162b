// Fake clocks, for the tests of timing.

// Moves on by the same time whenever it's read. A float couldn't hold its readings exactly.
pub data Ticking { now: Int = 1 << 61 }

pub Ticking is FineClock {
  fn nanos(edit self) -> Int {
    @now += 1000
    @now
  }
}

pub const drift_readings = 600

// A machine that gets 3% slower or faster at each reading of its clock, and now and then starts
// again. What it's doing makes no difference to the time that passes.
pub data Drifting { now: Int = 0, phase: Int = 0, direction: Int = 1 }

pub Drifting is FineClock {
  fn nanos(edit self) -> Int {
    @phase = (@phase + @direction).floor_mod(drift_readings)
    @now += (100.0 * F64(1.03).powi(@phase)).to_int() else never
    @now
  }
}
