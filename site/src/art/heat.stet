// The view through a heat camera, and the steam that rises from a bird who's too hot.
import math { pi }
import shading { Quad, Rgb, Rgba, Vec2, fract, noise, random, rgb, sin, smoothstep, vec2 }
import ./camera { Camera }
import ./light { Light }

// A cold bird is blue, a snug one is pale, and a hot one is red. `warmth` runs from 0.0 to 1.0.
pub fn color_of(warmth: F32) -> Rgb {
  rgb(0.03, 0.14, 1.1)
    .mix(rgb(0.15, 0.7, 1.1), smoothstep(0.05, 0.35, warmth))
    .mix(rgb(1.1, 1, 0.65), smoothstep(0.35, 0.5, warmth))
    .mix(rgb(1.5, 0.42, 0.03), smoothstep(0.5, 0.75, warmth))
    .mix(rgb(2, 0.08, 0.03), smoothstep(0.74, 0.9, warmth))
}

// `age` runs from 0.0 to 1.0 as the puff rises and drifts away from the bird who stands `at`.
pub data Puff { at: Vec2, age: F32, thickness: F32, seed: F32 }

pub fn add_steam(
  edit puffs: List<Puff>,
  id: Size,
  at: Vec2,
  thickness: F32,
  time: F32,
  drift: Vec2,
) {
  for k in 0..8 {
    age = fract(time * 0.45 + random(id) + F32(k) / 8)
    puffs.push(Puff { at: at + drift * (age * age), age, thickness, seed: F32(id % 100 + k) })
  }
}

pub fn Puff.quad(self, camera: Camera) -> Quad {
  scale = camera.scale_at(@at)
  Quad.square(
    camera.project(@at) - vec2(0, (0.95 + @age * 1.5) * scale),
    (0.12 + @age * 0.7) * scale,
  )
}

pub fn Puff.color_at(self, uv: Vec2, light: Light) -> Rgba {
  billow =
    smoothstep(0.5, 0.1, (uv - 0.5).length()) * (0.3 + noise(uv * 3.5 + vec2(@seed, @age * 2)))
  (light.on_snow() * 1.5 + rgb(0.3, 0.18, 0.1)).with_alpha(
    billow * sin(@age.sqrt() * pi) * (1 - @age) * @thickness * 0.17
  )
}
