// Blowing snow, which is how the viewer sees the wind. It's moved on the GPU. It swerves round the
// huddle, and drops out of the air in a lee.
import gpu
import math { pi }
import shading { Quad, Rgba, Vec2, fract, mix, noise, random, sin, smoothstep, vec2 }
import ../life/weather { Wind }
import ./camera { Camera }
import ./light { Light }
import ./maps { Maps }

// `age` runs from 0.0 to 1.0, and then the snow starts again somewhere else in the window.
pub data Snow { seed: u32, age: F32, at: Vec2, velocity: Vec2 = Vec2.zero(), strength: F32 = 0 }

pub fn scatter(count: Size, camera: Camera) -> gpu.Buffer<Snow> {
  gpu.Buffer.filled_by(count, k => {
    seed = u32.wrap(k *% 7919)
    Snow { seed, age: random(seed +% 2), at: somewhere(seed, camera) }
  })
}

fn somewhere(seed: u32, camera: Camera) -> Vec2 {
  uv = vec2(random(seed) * 1.4 - 0.2, 0.2 + random(seed +% 1) * 0.95)
  camera.ground_at(camera.from_window(uv))
}

pub fn blow(edit snow: gpu.Buffer<Snow>, seconds: F32, wind: Wind, maps: Maps, camera: Camera) {
  downwind = wind.downwind()
  snow.each((k, edit flake) => {
    flake.age += seconds * (0.4 + random(k) * 0.4)
    if flake.age >= 1 {
      flake.seed = flake.seed +% 3
      (flake.age, flake.at) = (fract(flake.age), somewhere(flake.seed, camera))
    }

    (ahead, aside) = (flake.at + downwind * 2.5, downwind.perpendicular())
    swerve = maps.at(ahead - aside * 2).mass - maps.at(ahead + aside * 2).mass
    eddy = noise(flake.at * 0.2 + F32(k % 3)) - 0.5
    flake.fly(seconds, wind, swerve * 0.7 + eddy * 0.4, maps.at(flake.at).lee)
  })
}

// `veer` is how far it goes to the side for each meter downwind.
fn Snow.fly(edit self, seconds: F32, wind: Wind, veer: F32, lee: F32) {
  speed = (1.5 + wind.strength * 13) * mix(1, 0.25, lee)
  @velocity = wind.downwind().rotate(vec2(1, veer)) * speed
  @at += @velocity * seconds
  @strength = (1 - lee).powi(2) * sin(@age * pi) * smoothstep(-0.1, 0.9, wind.strength)
}

// A flake flies at about head height, and is smeared by its speed.
pub fn Snow.flake_quad(self, camera: Camera, size: F32 = 1) -> Quad {
  lift = vec2(0, random(@seed +% 2) * -1.6 * camera.scale_at(@at))
  tail = @at - @velocity * (0.002 * min(camera.span, 40) * size)
  Quad.stroke(
    camera.project(tail) + lift,
    camera.project(@at) + lift,
    0.0008 + random(@seed).powi(6) * 0.001,
  )
}

pub fn Snow.flake_color(self, uv: Vec2, light: Light, thickness: F32 = 0.8) -> Rgba {
  shape = uv.x * smoothstep(0.5, 0.1, (uv.y - 0.5).abs())
  (light.on_snow() * (1.7 + light.whiteout * 1.3)).with_alpha(shape * @strength * thickness)
}

// A wisp is a long, thin veil that snakes along the ground.
pub fn Snow.wisp_quad(self, camera: Camera) -> Quad {
  (way, center) = (@velocity.normalize_or_zero() * (camera.span * 0.1 + 1.5), camera.project(@at))
  Quad {
    center,
    across: camera.project(@at + way) - center,
    down: camera.project(@at + way.perpendicular() * 0.17) - center,
  }
}

pub fn Snow.wisp_color(self, uv: Vec2, light: Light) -> Rgba {
  phase = random(@seed) * 90
  across = uv.y * 2 - 1 + sin(uv.x * 7 + phase + @age * 5) * 0.3
  threads = noise(vec2(uv.x * 3 + phase, across * 6))
  shape = sin(uv.x * pi).powi(2) * smoothstep(0.7, 0, across.abs()) * threads
  (light.on_snow() * (1.9 + light.whiteout * 0.9)).with_alpha(
    shape * @strength * (0.25 + light.windiness * 0.45)
  )
}
