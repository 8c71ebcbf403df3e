// A winter, and the camera that watches it. app.stet calls these methods.
import shading { exp }
import ./art/camera { Camera }
import ./art/figure { Figure }
import ./art/light { Light }
import ./art/scene { Scene }
import ./life/winter { Winter, turn_seconds }

const fathers = 2400

// `unplayed` is the seconds that have passed since the last turn.
pub type World {
  pub readonly winter: Winter,
  figures: List<Figure>,
  camera: Camera,
  unplayed: F32 = 0,
  time: F64 = 0.0,
}

pub fn World.new(seed: Int) -> World {
  season = Winter(fathers, seed)
  World {
    figures: List.filled_by(season.colony.birds.size, id => Figure(season, id)),
    camera: Camera { focus: season.shelter.middle, span: 26, aspect: 1.6 },
    winter: season,
  }
}

// `aspect` is the window's width over its height.
pub fn World.resize(edit self, aspect: F32) { @camera.aspect = aspect }

pub fn World.pass(edit self, seconds: F32) {
  @time += seconds
  @unplayed += seconds
  while @unplayed >= turn_seconds {
    @unplayed -= turn_seconds
    @winter.play_turn()
    for id, edit figure in @figures { figure.follow(@winter, id) }
  }

  @camera.focus = @winter.shelter.middle.mix(@camera.focus, exp(-seconds))
}

pub fn World.scene(self) -> Scene {
  lag = 1 - @unplayed / turn_seconds
  var penguins = @figures.map(figure => figure.pose_at(lag))
  penguins.retain(father => @camera.can_see(father.at))
  penguins.sort_with((a, b) => a.at.y < b.at.y)
  Scene { camera: @camera, light: Light(@winter.season(), F32(@time), @camera.aspect), penguins }
}
