// An egg, peeping out from under the fold of its father's belly.
import shading { Rgba, Vec2, rgb, smoothstep, vec2 }
import ./camera { Card }
import ./heat
import ./light { Light }
import ./shapes { cover, oval }

pub const card = Card { half_width: 0.17, below: 0.04, above: 0.18 }

pub data Egg { at: Vec2 }

// `blur` is the size of a pixel, in meters.
pub fn Egg.color_at(self, uv: Vec2, blur: F32, light: Light) -> Rgba? {
  point = card.point(uv)
  below_fold = 0.135 - point.x * point.x * 7 - point.y
  shell = cover(oval(point, vec2(0, 0.09), vec2(0.064, 0.072)), blur)
  crease = smoothstep(0.115, 0.05, point.x.abs()) * smoothstep(0.07, 0, below_fold)
  coverage = max(shell, crease * 0.8) * cover(-below_fold, blur)
  if coverage == 0 { return none }

  color =
    rgb(0.04, 0.03, 0.04).mix(rgb(0.85, 1.15, 0.8), shell * smoothstep(-0.01, 0.06, below_fold))
  (color * light.on_birds() * 1.2).mix(heat.color_of(0.75) * shell, light.heat_view)
    .with_alpha(coverage)
}
