// Draws one frame, from far to near.
import browser
import gpu
import graphics { Frame, Texture }
import shading { black, transparent }
import ./camera { Camera }
import ./ground
import ./light { Light, develop }
import ./penguin { Penguin }
import ./shadows { Caster }

// `penguins` are in order from north to south.
pub data Scene { camera: Camera, light: Light, penguins: List<Penguin> }

pub fn Scene.draw(self, canvas: HTMLCanvasElement) {
  var frame = Frame.new(canvas)
  (camera, light, rows) = (@camera, @light, F32(frame.height))
  shade = @draw_shadows(edit frame)
  picture = frame.render_to_texture(frame.width, frame.height, transparent, (edit pass) => {
    pass.camera = camera.frame()
    pass.fill(pixel => {
      ground.backdrop_at(pixel.position_2d(), shade.sample(pixel.uv).r, camera, light)
    })

    pass.draw_quads(
      gpu.Buffer.of(@penguins),
      :alpha,
      father => penguin.card.quad(father.at, camera),
      (pixel, father) => father.color_at(pixel.uv, 1 / (rows * camera.scale_at(father.at)), light),
    )
  })

  frame.render_to_screen(black, (edit pass) => pass.fill(pixel => {
    vignette = 1.05 - (pixel.uv - 0.5).length_squared() * 0.55
    develop(picture.sample(pixel.uv).rgb() * vignette)
  }))
}

// Shadows are soft, so half as many pixels each way will do. Where they cross, the darkest wins.
fn Scene.draw_shadows(self, edit frame: Frame) -> Texture {
  (camera, light) = (@camera, @light)
  casters = @penguins.map(father => Caster { at: father.at, height: father.height })
  frame.render_to_texture(
    frame.width.ceil_div(2),
    frame.height.ceil_div(2),
    transparent,
    format: :r8,
    draw: (edit pass) => {
      pass.camera = camera.frame()
      pass.draw_quads(
        gpu.Buffer.of(casters),
        :max,
        caster => caster.quad(camera, light),
        (pixel, _) => shadows.darkness_at(pixel.uv),
      )
    },
  )
}
