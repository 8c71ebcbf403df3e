// The colony, and the camera that looks at it. app.stet calls these methods.
import browser
import shading { direction, random }
import ./art/camera { Camera }
import ./art/light { Light }
import ./art/penguin { Penguin }
import ./art/scene { Scene }
import ./life/arrival
import ./life/meters
import ./rules/colony { Colony }

pub type World { colony: Colony, camera: Camera }

pub fn World.new(seed: Int) -> World {
  World {
    colony: arrival.gather(2400, meters.floe_middle, seed),
    camera: Camera { focus: meters.floe_middle, span: 28, aspect: 1.6 },
  }
}

// `aspect` is the window's width over its height.
pub fn World.resize(edit self, aspect: F32) { @camera.aspect = aspect }

pub fn World.draw(self, canvas: HTMLCanvasElement) {
  penguins = @colony.floe.spots.sorted_by(spot => spot.y).map(spot => Penguin {
    at: meters.of(spot),
    facing: direction(random(spot.x) * 6.28),
    height: 0.94 + random(spot.y) * 0.12,
  })

  Scene { camera: @camera, light: Light(0, 0, @camera.aspect), penguins }.draw(canvas)
}
