// The light and the sky. The sun sets as the winter begins, the moon and the aurora cross the long
// night, and the sun comes back at its end. Everything is colored by the same light.
import math { pi }
import shading { Rgb, Vec2, exp, noise, random, rgb, saturate, sin, smoothstep, vec2 }
import ./camera { horizon }

// `beam` comes from the sun or the moon, which is at `source` in the picture, and `ambient` comes
// from the whole sky. `time` is in seconds. The other numbers run from 0.0 to 1.0. `windiness` is
// how hard the wind blows, in any winter, and `whiteout` is a storm's thicker snow. `heat_view`
// fades the picture into a heat camera's.
pub data Light {
  time: F32,
  sunshine: F32,
  night: F32,
  windiness: F32,
  source: Vec2,
  beam: Rgb,
  ambient: Rgb,
  zenith: Rgb,
  haze: Rgb,
  whiteout: F32,
  heat_view: F32,
}

// `season` runs from 0.0 to 1.0 through the winter.
pub fn Light.new(
  season: F32,
  time: F32,
  wind_strength: F32,
  aspect: F32,
  whiteout: F32 = 0,
  heat_view: F32 = 0,
) -> Light {
  depth = min(season, 1 - season)
  (sunshine, night) = (smoothstep(0.2, 0.03, depth), smoothstep(0.17, 0.3, depth))
  height = 0.03 - 0.3 * min(depth, 0.2) + 0.14 * smoothstep(0.2, 0.45, depth)
  Light {
    time,
    sunshine,
    night,
    windiness: smoothstep(0.3, 1.1, wind_strength),
    source: vec2((season - 0.5) * 0.6 * aspect, horizon - height),
    beam: rgb(0.5, 0.2, 0.22)
      .mix(rgb(1.15, 0.62, 0.26), sunshine)
      .mix(rgb(0.15, 0.21, 0.27), night),
    ambient: rgb(0.24, 0.27, 0.58)
      .mix(rgb(0.36, 0.48, 0.85), sunshine)
      .mix(rgb(0.05, 0.105, 0.27), night),
    zenith: rgb(0.05, 0.06, 0.22)
      .mix(rgb(0.16, 0.26, 0.56), sunshine)
      .mix(rgb(0.003, 0.008, 0.035), night),
    haze: rgb(0.56, 0.3, 0.48)
      .mix(rgb(1.05, 0.68, 0.6), sunshine)
      .mix(rgb(0.05, 0.12, 0.24), night),
    whiteout,
    heat_view,
  }
}

// The way that shadows fall on the floe, and how many meters long a bird's is.
pub fn Light.shadow(self) -> Vec2 {
  vec2(-@source.x * 2.4, 0.8).normalize_or_zero() * (2.8 - 1.3 * @night)
}

// The color of snow that's in the air.
pub fn Light.on_snow(self) -> Rgb {
  (@ambient + @beam * 0.8).mix(rgb(0.06, 0.1, 0.26), @heat_view)
}

// The light on the side of a bird that we see. It's brighter at night than it should be, so that
// his markings still show.
pub fn Light.on_birds(self) -> Rgb { @ambient * (1 + @night * 0.5) + @beam * 0.35 + @night * 0.07 }

// The color of the air along the horizon, which glows near the sun.
pub fn Light.haze_at(self, x: F32) -> Rgb {
  @haze + @beam * (0.9 * exp(-(x - @source.x).abs() * 2.6))
}

// The aurora's color and strength above this part of the horizon.
pub fn Light.aurora_at(self, x: F32) -> Rgb {
  strength = smoothstep(0.05, 0.85, noise(vec2(x * 1.7 - @time * 0.04, @time * 0.06)))
  rgb(0.03, 1, 0.4) * (strength * @night)
}

pub fn Light.sky_at(self, point: Vec2) -> Rgb {
  height = max(horizon - point.y, 0)
  air = @zenith.mix(@haze_at(point.x), exp(-height * 11))
  streaks = smoothstep(0.5, 0.9, noise(vec2(point.x * 3 + @time * 0.01 + height * 9, height * 70)))
  air.mix(@haze_at(point.x) * 1.1, streaks * 0.45 * (1 - @night))
    + @disc_at(point)
    + @curtains_at(point.x, height)
    + rgb(0.8, 0.9, 1) * (stars_at(point, @time) * (1 - @sunshine) * saturate(height * 9))
}

// The sun or the moon, with the halo that ice in the air puts around it.
fn Light.disc_at(self, point: Vec2) -> Rgb {
  distance = (point - @source).length()
  radius = 0.022 - 0.009 * @night
  halo = exp(-(distance - 0.15).abs() * 70) * 0.12
  @beam * (smoothstep(radius, radius - 0.002, distance) * 14 + exp(-distance * 26) * 1.6 + halo)
}

// Each curtain has a sharp green hem, and fades upward to violet.
fn Light.curtains_at(self, x: F32, height: F32) -> Rgb {
  var sum = rgb(0, 0, 0)
  for layer in 0..2 {
    along = x + F32(layer) * 0.37
    fold = sin(along * (5 + F32(layer) * 3) + @time * 0.21) * 0.018
    hem = 0.015 + F32(layer) * 0.04 + fold + noise(vec2(along * 3, @time * 0.08)) * 0.05
    rays = 0.5 + noise(vec2(along * 70 + fold * 400, @time * 0.5)) * 0.7
    glow = @aurora_at(along) * (smoothstep(-0.012, 0.004, height - hem) * rays)
    above = max(height - hem, 0)
    sum += glow * exp(-above * 26)
      + rgb(0.3, 0.03, 0.4) * (glow.g * sin(saturate(above * 7) * pi) * 0.4)
  }

  sum
}

fn stars_at(point: Vec2, time: F32) -> F32 {
  cell = (point * 130).map(F32.floor)
  luck = random((cell.x + cell.y * 1013).to_int_clamped())
  offset = point * 130 - cell - vec2(0.3, 0.3) - vec2(luck * 71 % 0.4, luck * 113 % 0.4)
  smoothstep(0.22, 0.02, offset.length()) * luck.powi(40) * (1 + 0.4 * sin(time * 2 + luck * 900))
}

// Lets bright colors fade gently to white.
pub fn develop(color: Rgb) -> Rgb {
  color.map(amount => (1 - exp(-max(amount, 0) * 1.9)).pow(1.45))
}
