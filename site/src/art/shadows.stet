// The long shadows that birds throw on the snow.
import shading { Quad, Rgba, Vec2, gray, smoothstep }
import ./camera { Camera }
import ./light { Light }

// Something that stands on the floe and is `height` meters tall.
pub data Caster { at: Vec2, height: F32 }

pub fn Caster.quad(self, camera: Camera, light: Light) -> Quad {
  reach = light.shadow() * @height
  middle = @at + reach * 0.46
  center = camera.project(middle)
  Quad {
    center,
    across: camera.project(middle + reach * 0.54) - center,
    down: camera.project(middle + reach.normalize_or_zero().perpendicular() * 0.3) - center,
  }
}

// A shadow is darkest at the feet, and narrows and softens toward the head.
pub fn darkness_at(uv: Vec2) -> Rgba {
  width = smoothstep(-0.03, 0.09, uv.x) * (1 - uv.x.powi(3))
  (gray(1 - uv.x * 0.35) * smoothstep(0, 0.4, width - (uv.y * 2 - 1).abs())).opaque()
}
