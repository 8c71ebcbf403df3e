// The viewer's work with the ice: the ridges that he draws, and the offer to put back what he has
// leveled. Points run from (0, 0) to (1, 1) across the window, and paths are in meters.
import shading { Vec2 }
import ../art/camera { Camera }
import ../life/promises { fit_together }
import ../rules/floe { Spot }
import ./winters { Winters }

// `offer` is the ice that he last leveled, for as long as he can put it back. `ridge_end` is the
// ground that his latest drag had got to, unless it was in the sky.
pub type Icework { pub readonly offer: List<Spot> = [], ridge_end: Vec2? = none }
  claim fit_together(@offer)

pub fn Icework.new() -> Icework { Icework {} }

// ## Ridges

pub fn Icework.begin_ridge(edit self, edit winters: Winters, lens: Camera, from: Vec2, to: Vec2) {
  @ridge_end = none
  @extend_ridge(edit winters, lens, from, to)
}

// The ground may have moved under the pointer since the drag's last move, so the ridge goes on from
// where it had got to.
pub fn Icework.extend_ridge(edit self, edit winters: Winters, lens: Camera, from: Vec2, to: Vec2) {
  var path = lens.path_under(from, to)
  if @ridge_end is some(end) { path.insert(0, end) }
  @raise_along(edit winters, path)
  @ridge_end = lens.ground_under(to)
}

// A line across the wind that would shelter the huddle if it stood where the camera is looking.
// If a storm is on its way, that's the wind to keep off.
pub fn Icework.raise_windbreak(edit self, edit winters: Winters, lens: Camera) {
  threat = if winters.yours.outlook() is :coming(origin, _) {
    origin.blizzard()
  } else {
    winters.yours.weather.wind
  }

  reach = threat.downwind() * (winters.yours.shelter.radius * 1.2 + 2)
  (middle, arm) = (lens.focus - reach, reach.perpendicular() * 0.8)
  @raise_along(edit winters, [middle - arm, middle + arm])
}

// New ice ends the offer.
pub fn Icework.raise_along(edit self, edit winters: Winters, path: [Vec2]) {
  winters.raise_ridge(path)
  if not winters.yours.colony.ice().is_empty() { @offer.clear() }
}

// ## The eraser

pub fn Icework.level(edit self, edit winters: Winters) {
  if winters.yours.colony.ice().is_empty() { return }
  @offer = winters.yours.colony.ice()
  winters.level_ice()
}

pub fn Icework.put_back(edit self, edit winters: Winters) {
  proved require @offer.is_empty() or winters.yours.colony.ice().is_empty()

  if @offer.is_empty() { return }
  winters.put_ice_back(@offer)
  @offer.clear()
}
