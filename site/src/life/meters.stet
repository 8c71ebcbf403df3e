// The rules count in whole millimeters. Everything else works in meters, on the same axes.
import shading { Vec2, vec2 }
import ../rules/colony { Step, longest_stride }
import ../rules/floe { Spot }

pub const floe_side = F32(floe.side) / 1000
pub const floe_middle = vec2(floe_side / 2, floe_side / 2)

// How far a place is off the floe. It's negative for one that's on it.
pub fn beyond_edge(place: Vec2) -> F32 { (place - floe_middle).max_abs_component() - floe_side / 2 }

pub fn of(spot: Spot) -> Vec2 { vec2(F32(spot.x), F32(spot.y)) / 1000 }

// Returns none for a place that's off the floe.
pub fn to_spot(at: Vec2) -> Spot? {
  Spot.on_floe(try (at.x * 1000).round().to_int(), try (at.y * 1000).round().to_int())
}

pub fn to_step(offset: Vec2) -> Step {
  Step {
    x: (offset.x * 1000).round().to_int_clamped(-longest_stride, longest_stride),
    y: (offset.y * 1000).round().to_int_clamped(-longest_stride, longest_stride),
  }
}
