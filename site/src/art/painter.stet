// Draws a scene, from far to near. A Painter has all that's kept on the GPU between frames, so if
// the GPU is lost, a new one takes up the same winter.
import browser
import gpu
import graphics { Frame, RenderPass, Texture }
import shading { Vec2, black, rgb, transparent }
import ../life/winter { Winter }
import ./camera { Camera }
import ./ground
import ./heat { Puff }
import ./light { Light, develop }
import ./maps { Maps }
import ./pin
import ./scene { Scene, Thing }
import ./shadows
import ./spindrift { Snow }
import ./squall { Bank }

// The storm's snow only moves and shows in a whiteout.
pub type Painter {
  maps: Maps,
  mapped_version: (Int, Int),
  painted_time: F32,
  flakes: gpu.Buffer<Snow>,
  wisps: gpu.Buffer<Snow>,
  storm_snow: gpu.Buffer<Snow>,
}

pub fn Painter.new(winter: Winter, scene: Scene) -> Painter {
  Painter {
    maps: Maps(winter),
    mapped_version: winter.shelter_version(),
    painted_time: scene.light.time,
    flakes: spindrift.scatter(3600, scene.camera),
    wisps: spindrift.scatter(900, scene.camera),
    storm_snow: spindrift.scatter(9000, scene.camera),
  }
}

pub fn Painter.paint(edit self, canvas: HTMLCanvasElement, winter: Winter, scene: Scene) {
  @catch_up(winter, scene)
  var frame = Frame.new(canvas)
  (things, rows) = (gpu.Buffer.of(scene.things), F32(frame.height))
  shade = draw_shadows(edit frame, things, scene.camera, scene.light)
  picture = frame.render_to_texture(frame.width, frame.height, transparent, (edit pass) => {
    pass.camera = scene.camera.frame()
    @draw_ground(edit pass, shade, scene.camera, scene.light)
    if scene.bank is some(bank) { draw_bank(edit pass, bank, scene.camera, scene.light) }
    draw_things(edit pass, things, rows, scene.camera, scene.light)
    @draw_air(edit pass, scene.steam, scene.camera, scene.light)
    if scene.light.whiteout > 0 { @draw_whiteout(edit pass, scene.camera, scene.light) }
    if scene.pinned is some(foot) { draw_pin(edit pass, foot, scene.camera) }
  })

  frame.render_to_screen(black, (edit pass) => pass.fill(pixel => {
    vignette = 1.05 - (pixel.uv - 0.5).length_squared() * 0.85
    develop(picture.sample(pixel.uv).rgb() * vignette)
  }))
}

fn Painter.catch_up(edit self, winter: Winter, scene: Scene) {
  if winter.shelter_version() != @mapped_version {
    (@maps, @mapped_version) = (Maps(winter), winter.shelter_version())
  }

  seconds = max(scene.light.time - replace(edit @painted_time, scene.light.time), 0)
  spindrift.blow(edit @flakes, seconds, winter.weather.wind, @maps, scene.camera)
  spindrift.blow(edit @wisps, seconds, winter.weather.wind, @maps, scene.camera)
  if scene.light.whiteout > 0 {
    spindrift.blow(edit @storm_snow, seconds, winter.weather.wind, @maps, scene.camera)
  }
}

// Shadows are soft, so half as many pixels each way will do. Where they cross, the darkest wins.
fn draw_shadows(
  edit frame: Frame,
  things: gpu.Buffer<Thing>,
  camera: Camera,
  light: Light,
) -> Texture {
  (width, height) = (frame.width.ceil_div(2), frame.height.ceil_div(2))
  frame.render_to_texture(width, height, transparent, format: :r8, (edit pass) => {
    pass.camera = camera.frame()
    pass.draw_quads(
      things,
      :max,
      thing => thing.caster().quad(camera, light),
      (pixel, _) => shadows.darkness_at(pixel.uv),
    )
  })
}

fn Painter.draw_ground(self, edit pass: RenderPass, shade: Texture, camera: Camera, light: Light) {
  pass.fill(pixel => {
    color = ground.backdrop_at(pixel.position_2d(), shade.sample(pixel.uv).r, camera, light, @maps)
    color.mix(rgb(0.05, 0.06, 0.16) * max(color.g, 0).sqrt(), light.heat_view)
  })

  pass.draw_quads(
    @wisps,
    :alpha,
    wisp => wisp.wisp_quad(camera),
    (pixel, wisp) => wisp.wisp_color(pixel.uv, light),
  )
}

// `rows` is the picture's height in pixels.
fn draw_things(
  edit pass: RenderPass,
  things: gpu.Buffer<Thing>,
  rows: F32,
  camera: Camera,
  light: Light,
) {
  pass.draw_quads(
    things,
    :alpha,
    thing => thing.quad(camera),
    (pixel, thing) => thing.color_at(pixel.uv, 1 / (rows * camera.scale_at(thing.foot())), light),
  )
}

fn Painter.draw_air(self, edit pass: RenderPass, steam: [Puff], camera: Camera, light: Light) {
  pass.draw_quads(
    gpu.Buffer.of(steam),
    :alpha,
    puff => puff.quad(camera),
    (pixel, puff) => puff.color_at(pixel.uv, light),
  )
  pass.draw_quads(
    @flakes,
    :alpha,
    flake => flake.flake_quad(camera),
    (pixel, flake) => flake.flake_color(pixel.uv, light),
  )
}

fn Painter.draw_whiteout(self, edit pass: RenderPass, camera: Camera, light: Light) {
  pass.draw_quads(
    @storm_snow,
    :alpha,
    flake => flake.flake_quad(camera, size: 2),
    (pixel, flake) => flake.flake_color(pixel.uv, light, thickness: light.whiteout),
  )
}

// It's drawn behind the birds and the ice, so that it hides no ridge that's raised against it.
fn draw_bank(edit pass: RenderPass, bank: Bank, camera: Camera, light: Light) {
  pass.draw_quads(
    gpu.Buffer.of([bank]),
    :alpha,
    _ => squall.whole_picture(camera),
    (pixel, gathered) => gathered.color_at(pixel.uv, camera, light),
  )
}

fn draw_pin(edit pass: RenderPass, foot: Vec2, camera: Camera) {
  pass.draw_quads(
    gpu.Buffer.of([foot]),
    :alpha,
    at => pin.quad(at, camera),
    (pixel, _) => pin.color_at(pixel.uv),
  )
}
