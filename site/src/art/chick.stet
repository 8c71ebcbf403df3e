// A chick on his father's feet: gray down, a black cap and a white mask.
import shading { Rgba, Vec2, noise, rgb, sin, smoothstep, vec2 }
import ./camera { Card }
import ./heat
import ./light { Light }
import ./shapes { blend, cover, limb, oval }

pub const card = Card { half_width: 0.17, below: 0.04, above: 0.44 }

// `size` grows from 0.0 to 1.0 as he hatches, and `phase` sets when he looks about.
pub data Chick { at: Vec2, size: F32, phase: F32 }

// `blur` is the size of a pixel, in meters.
pub fn Chick.color_at(self, uv: Vec2, blur: F32, light: Light) -> Rgba? {
  point = card.point(uv) / (0.45 + @size * 0.55)
  glance = sin(light.time * 1.3 + @phase) * 0.02
  head = vec2(glance, 0.31)
  down = noise(point * 70) * 0.012
  outline = blend(
    oval(point, vec2(0, 0.13), vec2(0.115, 0.145)) - down,
    (point - head).length() - 0.078,
    0.03,
  )
  if outline > blur { return none }

  // His face is the same on both sides of his beak.
  face = vec2((point.x - head.x - glance * 0.7).abs(), point.y - head.y)
  mask = oval(face, vec2(0.028, -0.016), vec2(0.034, 0.042))
  marks = min(
    (face - vec2(0.03, -0.002)).length() - 0.01,
    limb(face, vec2(0, 0.02), vec2(0, -0.032), 0.012, 0.006),
  )
  color = (rgb(0.3, 0.32, 0.36) * (0.55 + down * 15 + smoothstep(0, -0.07, outline) * 0.5))
    .mix(rgb(0.01, 0.01, 0.015), cover((point - head).length() - 0.08, blur))
    .mix(rgb(1.2, 1.2, 1.2), cover(max(mask, -marks), blur))
  (color * light.on_birds() * 1.3).mix(heat.color_of(0.75), light.heat_view)
    .with_alpha(cover(outline, blur))
}
