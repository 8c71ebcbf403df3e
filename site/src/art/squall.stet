// How a storm looks: a dark bank of snow that gathers on its side of the picture, and then a
// whiteout.
import shading { Quad, Rgba, Vec2, mix, noise, rgb, saturate, smoothstep, vec2 }
import ../life/calendar { turns_a_day }
import ../life/storms { Storm, days_of_warning }
import ./camera { Camera }
import ./light { Light }

// `upwind` points to the side that it's on, and `size` grows from 0.0 to 1.0.
pub data Bank { upwind: Vec2, size: F32 }

// This is negative before the storm begins.
fn days_into(storm: Storm, turn: Int) -> F32 {
  F32(turn) / F32(turns_a_day) - F32(storm.first_day - 1)
}

// A bank gathers all through the warning, and blows away as its storm sets in.
pub fn bank_at(turn: Int, storms: [Storm]) -> Bank? {
  storm = try storms.first_where(due => -F32(days_of_warning) < days_into(due, turn) < 0.5)
  days = days_into(storm, turn)
  gathered = saturate(1 + days / F32(days_of_warning)).pow(0.35)
  Bank { upwind: -storm.origin.blizzard().downwind(), size: gathered * smoothstep(0.5, 0, days) }
}

// This rises from 0.0 to 1.0 as a storm sets in, and falls in the half day after it.
pub fn whiteout_at(turn: Int, storms: [Storm]) -> F32 {
  var whiteout: F32 = 0
  for storm in storms {
    (days, length) = (days_into(storm, turn), F32(storm.last_day + 1 - storm.first_day))
    whiteout += smoothstep(0, 0.5, days) * smoothstep(length + 0.5, length, days)
  }

  whiteout
}

pub fn whole_picture(camera: Camera) -> Quad {
  Quad {
    center: camera.from_window(vec2(0.5, 0.5)),
    across: vec2(camera.aspect / 2, 0),
    down: vec2(0, 0.5),
  }
}

// This is how far the bank bulges at a point, from 0.0 to 1.0. It's made of round lobes.
fn billow_at(point: Vec2) -> F32 {
  (noise(point * 4) - 0.5).abs() * 1.1
    + (noise(point * 9) - 0.5).abs() * 0.6
    + noise(point * 26) * 0.15
}

// Its front is pale with flying snow, and its billows are lit from above.
pub fn Bank.color_at(self, uv: Vec2, camera: Camera, light: Light) -> Rgba {
  rolling =
    (uv * vec2(camera.aspect, 1) + @upwind * (light.time * 0.03)) / min(camera.aspect, 1).sqrt()
  billow = billow_at(rolling)
  lit = saturate(0.45 + (billow - billow_at(rolling - vec2(0, 0.02))) * 4)

  // The sky takes up the top of the picture, so a bank in the north comes further in.
  outward = (uv * 2 - 1).dot(@upwind) / mix(1, @upwind.x.abs() + @upwind.y.abs(), 0.4)
    + max(-@upwind.y, 0) * 0.2
  depth = outward - mix(1.5, 0.34, @size) + (billow - 0.35) * 0.4
  shade = mix(1.3, 0.13 + lit * 0.3, smoothstep(0, 0.2, depth))
  (rgb(0.62, 0.85, 1.5) * (light.on_snow().g.sqrt() * 0.4 * shade)).with_alpha(
    smoothstep(0, 0.1, depth) * 0.95
  )
}
