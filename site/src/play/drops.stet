// Where the gold is. Each dead edge pours a drop onto the ground, and drops that are close run
// together.
import shading { Vec2, saturate, smoothstep }
import ../rules/lattice { Edge }
import ./instant { Instant }
import ./places { middle_of, step_of }

pub const drop_radius = 1.6

// There's gold wherever the drops add up to this depth. One alone has a depth of 1 at its center.
pub const least_depth = 0.8

pub data Drop { center: Vec2, poured_at: Instant }

pub fn Drop.new(edge: Edge, poured_at: Instant) -> Drop {
  Drop { center: middle_of(edge) + step_of(edge.direction).perpendicular() * 0.15, poured_at }
}

pub fn Drop.depth_at(self, place: Vec2, time: Instant) -> F32 {
  offset = (place - @center) / drop_radius
  saturate(1 - offset.length_squared()).powi(3)
    * smoothstep(0.2, 1.2, time.seconds_since(@poured_at))
}
