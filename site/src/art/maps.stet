// Pictures of the whole floe, which tell shaders what's at each place.
import graphics { Sampler, Texture, create_texture }
import shading { Vec2, smoothstep }
import ../life/field
import ../life/meters { floe_side }
import ../life/track
import ../life/winter { Winter }

const sampler = Sampler { repeats: false, srgb: false, mipmaps: false }

pub type Maps { marks: Texture, air: Texture }

pub fn Maps.new(winter: Winter) -> Maps {
  (lee, mass) = (winter.shelter.lee.values, winter.shelter.mass.values)
  air = List.filled_by(lee.size, k => to_byte(lee[k]) | (to_byte(mass[k]) << 8))
  Maps {
    marks: create_texture(winter.track.patches, track.across, sampler: sampler),
    air: create_texture(air, field.across, sampler: sampler),
  }
}

fn to_byte(share: F32) -> u32 { u32((share * 255).to_int_clamped(0, 255)) }

// Each of these runs from 0.0 to 1.0.
pub data Patch { stained: F32, trodden: F32, lee: F32, mass: F32 }

pub fn Maps.at(self, place: Vec2) -> Patch {
  (marks, air) = (@marks.sample(place / floe_side), @air.sample((place + 0.5) / floe_side))

  // A picture's edge goes on forever, so this ends it. Only a lee trails on for a few meters.
  beyond = meters.beyond_edge(place)
  (inside, trailing) = (smoothstep(0.5, 0, beyond), smoothstep(4, 0, beyond))
  Patch {
    stained: marks.r * inside,
    trodden: marks.g * inside,
    lee: air.r * trailing,
    mass: air.g * inside,
  }
}
