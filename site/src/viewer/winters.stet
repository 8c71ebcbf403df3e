// The viewer's winter, and the same one left alone. Whatever he does to his comes through here, so
// that the other is always set aside first.
import shading { Vec2 }
import ../life/promises { fit_together }
import ../life/ridge
import ../life/weather { Wind }
import ../life/winter { Winter }
import ../rules/colony { birds_untouched }
import ../rules/floe { Spot }

// `left_alone` is the winter as it would be if the viewer had never touched it. There's none until
// he does, since it's the same.
pub type Winters { pub readonly yours: Winter, pub readonly left_alone: Winter? = none }
  // The two winters are always at the same moment.
  claim if @left_alone is some(twin) { twin.turn == @yours.turn }

pub fn Winters.new(take season: Winter) -> Winters { Winters { yours: season } }

pub fn Winters.play_turn(edit self) {
  claim if old @yours.is_over() {
    keeps_the_comparison(old self, self)
  } else {
    identical(@untouched(), a_turn_later(old @untouched()))
  }

  was_over = @yours.is_over()
  @yours.play_turn()
  if not was_over and edit @left_alone is some(twin) { twin.play_turn() }
}

// ## Touches

// Call this before the viewer changes the winter. After the hatching, he's too late to matter.
fn Winters.touch(edit self) {
  if @left_alone is none and not @yours.is_over() { @left_alone = @yours }
}

pub fn Winters.hold_wind(edit self, wind: Wind) {
  @touch()
  @yours.weather.hold(wind)
}

pub fn Winters.turn_wind(edit self, clockwise: F32) {
  @touch()
  @yours.weather.turn(clockwise)
}

pub fn Winters.strengthen_wind(edit self, amount: F32) {
  @touch()
  @yours.weather.strengthen(amount)
}

// `path` is in meters. A ridge that raises no block isn't a touch.
pub fn Winters.raise_ridge(edit self, path: [Vec2]) {
  if @left_alone is none and not ridge.has_room_along(@yours.colony, path) { return }
  @touch()
  @yours.raise_ridge(path)
}

pub fn Winters.level_ice(edit self) {
  @touch()
  @yours.level_ice()
}

pub fn Winters.put_ice_back(edit self, leveled: [Spot]) {
  proved require @yours.colony.ice().is_empty() and fit_together(leveled)

  @touch()
  @yours.put_ice_back(leveled)
}

// ## The words that claims about both winters use

pub spec fn same_moment(before: Winter, after: Winter) -> Bool {
  birds_untouched(before.colony, after.colony) and after.turn == before.turn
}

// The winter that nobody has touched, which is the viewer's own until he does.
pub spec fn Winters.untouched(self) -> Winter { @left_alone else @yours }

// Before the hatching, the untouched winter is just as it was. After it, so is all that the ending
// shows.
pub spec fn keeps_the_comparison(before: Winters, after: Winters) -> Bool {
  if before.yours.is_over() {
    identical(after.left_alone, before.left_alone)
      and same_moment(before.yours, after.yours)
      and after.yours.daily_fat == before.yours.daily_fat
  } else {
    identical(after.untouched(), before.untouched())
  }
}

// This is only for claims, which can't call a method that edits.
fn a_turn_later(season: Winter) -> Winter {
  var later = copy season
  later.play_turn()
  later
}

pub spec fn turns_later(season: Winter, turns: Int) -> Winter {
  if turns <= 0 { season } else { a_turn_later(turns_later(season, turns - 1)) }
}
