// An emperor penguin, painted on a card. He can face any way, because his markings are laid around
// an imagined round body.
import shading { Rgb, Rgba, Vec2, mix, noise, rgb, saturate, smoothstep, vec2 }
import ./camera { Card }
import ./heat
import ./light { Light }
import ./shapes { blend, cover, limb, oval }

pub const card = Card { half_width: 0.42, below: 0.1, above: 1.14 }

const slate = rgb(0.085, 0.105, 0.15)
const ink = rgb(0.008, 0.009, 0.014)
const ivory = rgb(0.95, 0.93, 0.86)
const gold = rgb(1.5, 0.72, 0.06)

// `facing` is a direction on the floe, and `lean` is how far he rocks to the right. The rest run
// from 0.0 to 1.0. `alertness` lifts his head, `crowding` is how closely others stand around him,
// `frost` whitens his back, and `buried` covers all of him.
pub data Penguin {
  at: Vec2,
  facing: Vec2,
  height: F32,
  lean: F32 = 0,
  alertness: F32 = 0,
  flippers: F32 = 0,
  crowding: F32 = 0,
  frost: F32 = 0,
  buried: F32 = 0,
  warmth: F32 = 0,
}

// `blur` is the size of a pixel, in meters.
pub fn Penguin.color_at(self, uv: Vec2, blur: F32, light: Light) -> Rgba? {
  point = @straightened(card.point(uv))
  (trunk, limbs) = (@distance_to_trunk(point), @distance_to_limbs(point))
  coverage = cover(min(trunk, limbs), blur)
  if coverage == 0 { return none }

  feathers = ink
    .mix(@plumage_at(point, blur), cover(trunk, blur))
    .mix(rgb(0.75, 0.8, 0.9), @buried * smoothstep(0, 0.6, point.y) * 0.85)
  radiant =
    heat.color_of(@warmth) * (0.12 + smoothstep(0.3, 0.9, point.y) * (0.6 + @alertness * 0.5))
  @lit(feathers, point, trunk, light).mix(radiant, light.heat_view).with_alpha(coverage)
}

// About how many meters a point of his card is from him. It's 0.0 wherever he's painted.
pub fn Penguin.distance_to(self, on_card: Vec2) -> F32 {
  point = @straightened(on_card)
  max(min(@distance_to_trunk(point), @distance_to_limbs(point)), 0)
}

// Where a point of his card would be if he stood upright, and were of the usual height.
fn Penguin.straightened(self, on_card: Vec2) -> Vec2 {
  point = on_card / vec2(1, @height)
  point - vec2(@lean * point.y, 0)
}

// A resting bird sinks his head forward between his shoulders.
fn Penguin.head(self) -> Vec2 {
  vec2(0, mix(0.76, 0.93, @alertness))
    + vec2(@facing.x, @facing.y * -0.4) * mix(0.08, 0.035, @alertness)
}

fn Penguin.distance_to_trunk(self, point: Vec2) -> F32 {
  girth = 0.225 + 0.04 * saturate(1 - point.y * 3) - 0.04 * saturate(point.y * 2 - 0.7)
  body = oval(point, vec2(0, 0.37), vec2(girth, 0.41))
  neck = limb(point, vec2(0, 0.6), @head(), 0.135, 0.082)
  blend(body, neck, 0.05)
}

fn Penguin.distance_to_limbs(self, point: Vec2) -> F32 {
  forward = vec2(@facing.x, @facing.y * -0.5)
  tip = @head() + forward * 0.19 + vec2(0, mix(-0.11, 0.02, @alertness))
  var nearest = limb(point, @head(), tip, 0.04, 0.006)
  nearest = min(
    nearest,
    limb(point, vec2(0, 0.14), forward * vec2(-0.27, -0.18) + vec2(0, 0.02), 0.11, 0.02),
  )
  for side in 0..2 {
    outward = vec2(@facing.y, @facing.x * 0.4) * (F32(side) * 2 - 1)
    wingtip = outward * mix(0.215, 0.37, @flippers) + vec2(0, mix(0.24, 0.36, @flippers))
    nearest = min(nearest, limb(point, outward * 0.15 + vec2(0, 0.6), wingtip, 0.04, 0.016))
    nearest =
      min(nearest, oval(point, outward * 0.085 + forward * vec2(0.11, 0.06), vec2(0.07, 0.035)))
  }

  nearest
}

// Which way the feathers at this point face on the floe. Only those toward the viewer show.
fn Penguin.outward_at(self, point: Vec2) -> Vec2 {
  up_the_neck = smoothstep(0.5, @head().y, point.y)
  across = ((point.x - @head().x * up_the_neck) / mix(0.225, 0.095, up_the_neck)).clamp(-1, 1)
  vec2(across, saturate(1 - across * across).sqrt())
}

fn Penguin.plumage_at(self, point: Vec2, blur: F32) -> Rgb {
  (frontness, below_head) = (@outward_at(point).dot(@facing), @head().y - point.y)
  soft = min(blur * 4, 0.3) + 0.02
  rime = @frost
    * smoothstep(0.3, 0.75, noise(point * vec2(60, 30) + @height * 900) * 0.25 + point.y * 0.7)
  back = slate.mix(rgb(0.6, 0.68, 0.8), rime * 0.6).mix(ink, smoothstep(-0.15, 0.2, frontness))
  front = ivory.mix(gold, smoothstep(0.32, 0.05, below_head) * 0.45)
  body = back.mix(front, cover(0.3 - frontness, soft))
  hooded = body.mix(ink, cover((point - @head()).length() - 0.105, blur + 0.01))

  // The ear patches are on the sides of his neck, so a sliver of each shows even from behind. They
  // half vanish when he hunches.
  patch = oval(
    vec2(frontness * 0.1, below_head),
    vec2(0, 0.07),
    vec2(0.05, 0.062) * mix(0.62, 1.1, @alertness),
  )
  hooded.mix(gold.mix(ivory, smoothstep(0.06, 0.2, below_head)), cover(patch, blur * 0.6 + 0.008))
}

// The beam comes from behind, so it only catches his edge. The snow throws light back at his front,
// unless others stand in the way.
fn Penguin.lit(self, feathers: Rgb, point: Vec2, trunk: F32, light: Light) -> Rgb {
  openness = mix(1, smoothstep(0.4, 0.95, point.y + @alertness * 0.1), @crowding * 0.93)
  sunward = saturate(0.5 - @outward_at(point).x * light.shadow().normalize_or_zero().x * 0.8)
  rim = smoothstep(-0.05, 0, trunk) * sunward * saturate(point.y * 1.3) * cover(trunk, 0.02)
  roundness = 0.6 + 0.4 * @outward_at(point).y
  fill = (light.on_birds() + light.beam * (sunward * 0.8)) * roundness
  (feathers * fill + light.beam * (rim * (0.3 + light.night * 0.4))) * openness
    + @ember_at(point, feathers)
}

// Warmth is shown as if it were firelight, which comes up from between the birds.
fn Penguin.ember_at(self, point: Vec2, feathers: Rgb) -> Rgb {
  glow = smoothstep(0.5, 1, @warmth) * @crowding * smoothstep(0.68, 0.3, point.y)
  rgb(1, 0.36, 0.05) * (feathers * 0.3 + rgb(0.8, 0.8, 0.8)) * glow
}
