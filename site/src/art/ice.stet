// A block of ice: a leaning slab with a broken top, which the low light shines through.
import shading { Rgba, Vec2, mix, noise, random, rgb, saturate, smoothstep, vec2 }
import ./camera { Card }
import ./light { Light }
import ./shapes { cover }

pub const card = Card { half_width: 0.85, below: 0.22, above: 2.3 }

// `crest` is how far to the right of its middle the peak is, and `risen` runs from 0.0 to 1.0.
pub data Block { at: Vec2, height: F32, lean: F32, crest: F32, risen: F32 = 0 }

// Heights change slowly along a ridge, which gives it peaks and saddles.
pub fn Block.new(at: Vec2, number: Int) -> Block {
  Block {
    at,
    height: 0.45 + random(3 * number).powi(2) * 1 + noise(at * 0.45) * 0.75,
    lean: (random(3 * number + 1) - 0.5) * 0.46,
    crest: (random(3 * number + 2) - 0.5) * 0.4,
  }
}

pub fn Block.rise(edit self, seconds: F32) { @risen = saturate(@risen + seconds * 2.5) }

pub fn Block.showing(self) -> F32 { @height * (1 - (1 - @risen).powi(3)) }

// `blur` is the size of a pixel, in meters.
pub fn Block.color_at(self, uv: Vec2, blur: F32, light: Light) -> Rgba? {
  upright = card.point(uv)
  (x, y) = (upright.x - @lean * upright.y, upright.y)
  below_top = @showing() - (x - @crest).abs() * 1.1 - y
  inside =
    min(0.33 - y * 0.06 - x.abs(), min(below_top * 0.7, y + 0.17 - (x - @crest * 0.5).abs() * 0.45))
  coverage = cover(-inside, blur)
  if coverage == 0 { return none }

  // A crease runs down from the peak, between a face that's toward the beam and one that isn't.
  is_left = cover(x - @crest * (0.5 + 0.5 * y / @height), blur)
  sunward = saturate(0.5 + (is_left - 0.5) * light.shadow().normalize_or_zero().x * 1.2 + @lean)
  cracks = noise(vec2(x * 5 + y * 4, y * 9 - x * 6) + @at * 7)
  depth = rgb(0.02, 0.22, 0.4)
    .mix(rgb(0.42, 0.8, 0.86), saturate(y * 0.45 + is_left * 0.2 + cracks * 0.3 - 0.15))
  body = depth * (light.ambient * 0.9 + light.night * 0.36 + light.beam.g * mix(0.25, 0.9, sunward))
  snow =
    max(cover(below_top - 0.05 - cracks * 0.16, blur), smoothstep(0.16, -0.1, y - cracks * 0.2))
  edge = light.beam * (smoothstep(0.035 + blur, 0, inside) * saturate(y - 0.3) * 0.5)
  (
    body.mix(light.ambient * 0.8 + light.beam * (sunward * 0.6 + light.night), snow) + edge
  ).with_alpha(coverage)
}
