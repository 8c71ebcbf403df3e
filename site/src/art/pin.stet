// The orange pin that hangs over the bird whom the viewer is following.
import shading { Quad, Rgba, Vec2, rgb, vec2 }
import ./camera { Camera }
import ./shapes { cover, limb }

// It's the same size in the picture however far away he is.
const radius: F32 = 0.02

pub fn quad(foot: Vec2, camera: Camera) -> Quad {
  Quad.square(camera.project(foot) - vec2(0, 1.1 * camera.scale_at(foot) + radius), radius)
}

pub fn color_at(uv: Vec2) -> Rgba {
  distance = limb(uv, vec2(0.5, 0.32), vec2(0.5, 0.9), 0.23, 0.02)
  rgb(0.01, 0.01, 0.03)
    .mix(rgb(3, 0.35, 0.08), cover(distance, 0.04))
    .with_alpha(cover(distance - 0.05, 0.04))
}
