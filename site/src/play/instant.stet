// A time on the world's clock, which shaders can read too. One F32 would be too coarse to count
// frames after a day or so, so the whole seconds are kept apart, and only spans of time come out.

pub type Instant { whole: i32, fraction: F32 }

pub const beginning = Instant { whole: 0, fraction: 0 }

pub fn Instant.plus(self, seconds: F32) -> Instant {
  fraction = @fraction + (seconds - seconds.floor())
  carried = seconds.floor().to_int_clamped() + fraction.floor().to_int_clamped()
  Instant { whole: i32(@whole + carried), fraction: fraction - fraction.floor() }
}

// This is negative until `earlier` has come.
pub fn Instant.seconds_since(self, earlier: Instant) -> F32 {
  F32(@whole -% earlier.whole) + (@fraction - earlier.fraction)
}

// For a shimmer or a pulse, which has no start.
pub fn Instant.seconds_past_the_hour(self) -> F32 { F32(@whole % 3600) + @fraction }
