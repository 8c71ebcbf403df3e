// These tests use a world as the page does, by its requests and its clock, with no browser. A point
// of the window runs from (0, 0) to (1, 1), and the window is 1.6 times as wide as it's high.
import random
import shading { saturate }
import ./art/camera { focus_in_window }
import ./life/meters
import ./life/ridge { is_one_wall }
import ./life/shelter { Shelter }
import ./page/report { kilograms }

// ## Helpers

fn World.run_for(edit self, seconds: Size) {
  for _ in 0..seconds * 4 { @pass(0.25, 1) }
}

// This stops as the day begins, before its first turn.
fn World.run_to_day(edit self, day: Int) {
  while calendar.day_of(@winter().turn) < day { @pass(turn_seconds, 1) }
}

fn World.run_to_spring(edit self) {
  while not @winter().is_over() { @pass(0.25, 1) }
}

// The winter is paused while the camera gets there.
fn World.zoom_and_settle(edit self, scale: F32) {
  @grant(:zoom(scale, focus_in_window))
  @pass(10, 0)
}

// `path` is in meters.
fn World.raise_along(edit self, path: [Vec2]) {
  @ice.raise_along(edit @winters, path)
  @stage.follow_ice(@winters.yours)
}

fn World.blocks(self) -> List<Spot> { @winter().colony.ice() }

fn World.ground_under(self, uv: Vec2) -> Vec2 {
  @stage.eye.camera.ground_under(uv) else panic("it's in the sky")
}

// Plays a winter that no viewer is anywhere near, until it has caught up with another.
fn catch_up(edit model: Winter, other: Winter) {
  while model.turn < other.turn { model.play_turn() }
}

fn is_same_winter(a: Winter, b: Winter) -> Bool {
  a.turn == b.turn
    and a.colony.birds == b.colony.birds
    and a.colony.floe.spots == b.colony.floe.spots
    and a.loner == b.loner
}

// ## Generated values

// A point of the window, which is this many steps across and down some area of it.
data Place { across: u8, down: u8 }
data Area { corner: Vec2, steps_a_window: Vec2 }

const in_or_near_the_window = Area { corner: vec2(-0.1, -0.1), steps_a_window: vec2(200, 200) }

// This keeps below the far distance, and so on the floe.
const on_the_snow = Area { corner: vec2(0.2, 0.4), steps_a_window: vec2(425, 500) }

fn Place.point(self, area: Area = in_or_near_the_window) -> Vec2 {
  area.corner + vec2(F32(@across), F32(@down)) / area.steps_a_window
}

// Anything that a viewer does. A `blow` is in any direction and mostly too long to tell from a
// blizzard, while a `short_blow` is due south and of any strength. A `wheel` zooms by any amount,
// and off the middle, while a `zoom` keeps to the middle and never goes far out.
type Whim =
  | left
  | right
  | up
  | down
  | blow(i8, i8)
  | short_blow(u8)
  | ridge(Place, Place)
  | windbreak
  | level
  | put_back
  | pan(i8, i8)
  | wheel(u8)
  | zoom(u8)
  | tap(Place)
  | follow
  | show_huddle
  | resize(u8)
  | hurry(u8)
  | again

fn World.indulge(edit self, whim: Whim) {
  middle = focus_in_window
  match whim {
    :left => @grant(:turn_wind(-0.4))
    :right => @grant(:turn_wind(0.4))
    :up => @grant(:strengthen_wind(0.2))
    :down => @grant(:strengthen_wind(-0.2))
    :blow(x, y) => @grant(:blow(vec2(0, 0), vec2(F32(x), F32(y)) / 100))
    :short_blow(length) => @grant(:blow(vec2(0, 0), vec2(0, F32(length) / 500)))
    :ridge(from, to) => @grant(:begin_ridge(from.point(), to.point()))
    :windbreak => @grant(:raise_windbreak)
    :level => @grant(:level_ice)
    :put_back => @grant(:put_ice_back)
    :pan(x, y) => @grant(:pan(middle, middle + vec2(F32(x), F32(y)) / 800))
    :wheel(scale) => @grant(:zoom(F32(scale) / 50, Place { across: scale, down: 100 }.point()))
    :zoom(scale) => @grant(:zoom(0.8 + F32(scale) / 100, middle))
    :tap(at) => @grant(:follow(at.point()))
    :follow => @grant(:follow_a_walker)
    :show_huddle => @grant(:show_huddle)
    :resize(aspect) => @resize(1 + F32(aspect) / 255)
    :hurry(frames) => for _ in 0..frames / 4 { @pass(0.05, 4) }
    :again => @grant(:begin_again)
  }
}

// ## The clock, and beginning a winter

test "the pace sets how many turns are played, but a long gap isn't made up" {
  var world = World(1, count: 50)
  world.pass(1, 0)
  expect world.winter().turn == 0
  world.pass(0.055, 4)
  expect world.winter().turn == 4
  world.pass(3600, 1)
  expect world.winter().turn == 9
}

test "in spring every father who has fat has a chick, and then another winter can begin" {
  var world = World(1, count: 300, first_day: 60)
  while not world.winter().is_over() { world.run_for(1) }
  expect not world.stage.cast.things(world.winter(), 0).any(thing => thing is :chick(_))
  world.run_for(10)
  expect world.stage.cast.things(world.winter(), 0).count(thing => thing is :chick(_)) == 300

  world.grant(:begin_again)
  expect world.winter().turn == 0
    and world.winter().colony.birds.size == 300
    and world.stage.followed is none
}

test "a new winter's first picture fits the window, and keeps the heat camera on" {
  var world = World(1, count: 1)
  world.resize(0.5)
  world.set_heat_camera(true)
  world.run_for(1)
  world.grant(:begin_again)
  expect world.scene().camera.aspect == 0.5 and world.scene().light.heat_view == 1
}

test "a winter that's tried again begins as it first did, and ends as it would have left alone" {
  set_time_limit(5m)
  var world = World(each(1, 2), count: 600, first_day: 45, kind: :stormy)
  first = copy world.winter()
  world.grant(:raise_windbreak)
  world.run_for(30)
  world.grant(:turn_wind(2))
  world.run_to_spring()
  ending = world.report()
  expect ending.left_alone != ending.toll

  world.grant(:try_again)
  expect world.report().day == 45 and world.winter().kind == :stormy
  expect world.stage.cast.blocks.is_empty() and world.winter().weather.held is none
  expect is_same_winter(world.winter(), first)
  world.run_to_spring()
  expect world.report().left_alone is none and ending.left_alone == world.report().toll
}

// ## What's drawn

test "birds are drawn from north to south, so that near ones hide far ones" {
  things = World(1, count: 50).scene().things
  expect things.count(thing => thing is :father(_)) == 50
  expect every k in 1..things.size { things[k - 1].foot().y <= things[k].foot().y }
}

test "every egg that's drawn is on some father's toes" {
  var world = World(1, count: 200)
  world.run_for(10)
  things = world.scene().things
  eggs = things.filter(thing => thing is :egg(_))
  expect eggs.size > 10
  expect eggs.all(
    egg => things.any(
      thing => thing is :father(father) and (father.at - egg.foot()).length() < 0.17
    )
  )
}

test "all through a full colony, each father is drawn where he stands, with his own egg" {
  var world = World(1, first_day: 30)
  world.run_for(5)
  var owner = 0, eggs = 0
  things = world.stage.cast.things(world.winter(), 0)
  expect things[..2400].map(thing => thing.foot())
    == world.winter().colony.floe.spots.map(meters.of)

  // Eggs come in their fathers' order, and no other father stands as close to one as its own.
  for thing in things[2400..] {
    while (things[owner].foot() - thing.foot()).length() > 0.17 { owner += 1 }
    expect thing is :egg(_) and owner < 2400
    (owner, eggs) = (owner + 1, eggs + 1)
  }

  expect eggs > 100
}

test "steam rises over a bird who's getting out, and over nobody at first" {
  var world = World(1, count: 500)
  expect world.scene().steam.is_empty()
  world.grant(:strengthen_wind(-1))
  while not world.winter().colony.birds.any(father => father.doing == :getting_out) {
    world.pass(0.05, 1)
  }

  world.run_for(1)
  hot = world.winter().colony.birds.find_where(father => father.doing == :getting_out)
    else panic("he cooled at once")
  expect world.scene().steam
    .any(puff => (puff.at - world.stage.cast.figures[hot].pose.at).length() < 0.2)
}

test "a bird who runs out of fat is buried where he stands, and has no chick" {
  set_time_limit(3m)
  var world = World(1, count: 1)
  while world.winter().colony.birds[0].fat > 0 { world.run_for(1) }
  spot = world.winter().colony.floe.spots[0]
  while not world.winter().is_over() { world.run_for(1) }
  world.run_for(20)
  expect world.winter().colony.eggs[0].at == spot
  expect world.scene().things[..] is [:father(father)] and father.buried > 0.8
}

test "whatever the viewer does, what's drawn doesn't overlap and nothing panics" (
  whims: [Whim; 17],
) {
  set_time_limit(5m)
  var world = World(1, count: 40)
  for whim in whims {
    world.indulge(whim)
    world.pass(0.25, 1)
    expect world.scene().things.all(thing => thing.foot().is_finite())
    for id, figure in world.stage.cast.figures {
      expect world.stage.cast.figures[..id].all(
        other => (other.pose.at - figure.pose.at).length() > 0.359
      )
      expect world.stage.cast.blocks.all(block => (block.at - figure.pose.at).length() > 0.359)
    }
  }
}

// ## Following a bird

test "a tap on a bird follows him, and a tap on the snow follows nobody" {
  var world = World(1, count: 50)
  world.grant(:follow(vec2(0.1, 0.9)))
  expect world.stage.followed is none
  (lens, foot) = (world.stage.eye.camera, world.stage.cast.figures[33].pose.at)
  world.grant(:follow(lens.to_window(lens.project(foot) - vec2(0, 0.65 / lens.span))))
  world.run_for(5)
  expect world.stage.followed == 33
    and (world.stage.eye.camera.focus - world.stage.cast.figures[33].pose.at).length() < 0.5
  world.grant(:show_huddle)
  expect world.scene().pinned is none
}

test "from close up, a tap on a bird's head follows him, and not the one behind" {
  var world = World(1, count: 50)
  world.zoom_and_settle(7)
  id = each(0..10)
  (lens, father) = (world.stage.eye.camera, world.stage.cast.figures[id].pose)
  head = vec2(father.facing.x * 0.08, -0.8 * father.height) * lens.scale_at(father.at)
  world.grant(:follow(lens.to_window(lens.project(father.at) + head)))
  expect world.stage.followed == id
}

// Where the father stands who's painted last at a point of the window. It's none on the micron
// of his edge that's blended with what's behind, since either bird would be right there.
fn father_seen_at(scene: Scene, uv: Vec2) -> Vec2? {
  for thing in reverse scene.things {
    quad = thing.quad(scene.camera)
    within = (scene.camera.from_window(uv) - quad.center) / vec2(quad.across.x, quad.down.y)
    if thing is not :father(_) or within.max_abs_component() > 1 { continue }
    color = thing.color_at(within / 2 + 0.5, 1e-6, scene.light) else continue
    return if color.a == 1 { thing.foot() } else { none }
  }

  none
}

test "a tap follows the bird who's painted at that point" (x: u8, y: u8, zoom: u8, moment: u8) {
  set_time_limit(5m)
  var world = World(1, count: 100)
  world.zoom_and_settle(F32(zoom) / 36)
  world.pass(F32(moment) / 1000, 1)
  scene = world.scene()

  // This is within two meters of the huddle's middle.
  tap = scene.camera.to_window((vec2(F32(x), F32(y)) / 64 - 2) / scene.camera.span)
  world.grant(:follow(tap))
  if father_seen_at(scene, tap) is some(foot) { expect world.scene().pinned == foot }
}

test "at the hatching the camera goes to a chick who isn't hidden by a ridge in the south" {
  var world = World(1, count: 600, first_day: 64)
  front = world.winter().shelter.middle + vec2(0, world.winter().shelter.radius + each(F32(1), 2.5))
  world.raise_along([front - vec2(12, 0), front + vec2(12, 0)])
  world.run_to_spring()
  world.run_for(10)
  scene = world.scene()
  foot = scene.pinned else panic("the camera follows a father")
  chick = scene.camera.project(foot) - vec2(0, 0.15 * scene.camera.scale_at(foot))
  for thing in scene.things {
    quad = thing.quad(scene.camera)
    within = (chick - quad.center) / vec2(quad.across.x, quad.down.y)
    expect thing is not :block(_) or within.max_abs_component() > 1
  }
}

test "at the hatching the camera stays with a father who's followed already" {
  var world = World(1, count: 50, first_day: 64)
  id = each(0, 1)
  for _ in 0..=id { world.grant(:follow_a_walker) }
  world.run_to_spring()
  expect world.stage.followed == id
}

// ## The wind

test "a drag blows the way that it points, and harder if it's longer" {
  var world = World(1, count: 50)
  world.grant(:blow(vec2(0.5, 0.8), vec2(0.5, 0.2)))
  world.run_for(2)
  expect world.winter().weather.wind.downwind().y < -0.99
    and world.winter().weather.wind.strength > 0.99
  world.grant(:blow(vec2(0.5, 0.5), vec2(0.45, 0.5)))
  world.run_for(2)
  expect world.winter().weather.wind.downwind().x < -0.99
    and world.winter().weather.wind.strength < 0.2
}

fn World.wind_panel(self) -> Text { "{@report().wind_force()}, {@report().wind_origin()}" }

test "a storm that's turned on its last day dies down as it would have, and the ending is pinned" {
  set_time_limit(15m)
  var world = World(1, kind: :stormy)
  world.run_to_day(32)
  world.grant(:turn_wind(0.4))
  world.run_to_day(35)
  expect world.wind_panel() == "Blizzard, 100 km/h, from the northwest"
  world.run_to_day(37)
  expect world.wind_panel() == "Gale, 90 km/h, from the northwest"

  world.run_to_spring()
  ending = world.report()
  alone = ending.left_alone else panic("it was touched")
  expect ending.verdict() == "You lost 49 eggs"
  expect (ending.toll.living, ending.toll.mean_fat) == (2252, 3_659_504)
  expect (alone.living, alone.mean_fat) == (2301, 3_473_606)
}

test "a wind that's only turned dies down in the thaw, and doesn't bite" {
  var world = World(1, count: 300, first_day: 59)
  world.grant(:turn_wind(0.4))
  world.run_to_spring()
  ending = world.report()
  expect (ending.wind_force(), ending.loners_fate()) == ("Breeze, 20 km/h", "16.5 kg")
  expect world.winters.left_alone?.loner == ending.loner
}

test "a blizzard that the viewer asked for keeps its strength when he turns it" {
  var world = World(1, count: 20)
  for _ in 0..3 { world.grant(:strengthen_wind(0.2)) }
  world.run_for(2)
  world.grant(:turn_wind(0.4))
  world.run_to_day(7)
  expect world.report().wind_force() == "Blizzard, 120 km/h"
}

type WindWhim = Whim where it is :left | :right | :up | :down | :short_blow(_)

// The model is only ever told of strengths, and always blows them due east. The lone bird shows
// whether the wind bites. Half of the cases are in the last twenty days.
test "turning the wind never changes how hard it blows, but renews a strength that was asked for" (
  moves: [(WindWhim, u8); 5],
  kind: Kind,
  any_day: Day,
  is_late: Bool,
) {
  set_time_limit(5m)
  first_day = if is_late { 64 - any_day % 20 } else { any_day }
  var world = World(1, count: 1, first_day: first_day, kind: kind)
  var model = copy world.winter(), asked: F32 = 0
  for (whim, wait) in moves {
    world.indulge(whim)
    latest = if model.weather.held is not none { asked } else { model.weather.wind.strength }
    asked = match whim {
      :up => saturate(latest + 0.2)
      :down => saturate(latest - 0.2)
      :short_blow(length) => world.wind_of(vec2(0, F32(length) / 500)).strength.clamp(0, 1)
      else => asked
    }

    if model.weather.held is not none or whim is not :left | :right {
      model.weather.hold(Wind { angle: 0, strength: asked })
    }

    // One wait in eight outlasts the minute.
    for _ in 0..(if wait % 8 == 7 { 1250 } else { Int(wait) }) {
      world.pass(turn_seconds, 1)
      model.play_turn()
      expect world.winter().weather.wind.strength == model.weather.wind.strength
      expect world.winter().loner == model.loner
    }
  }
}

// ## Ice: raising a ridge

test "a ridge rises where it's drawn, but not in the sky" {
  var world = World(1, count: 50)
  world.grant(:begin_ridge(vec2(0.1, 0.1), vec2(0.9, 0.1)))
  expect world.stage.cast.blocks.is_empty()
  world.grant(:begin_ridge(vec2(0.2, 0.4), vec2(0.2, 0.8)))
  lens = world.stage.eye.camera
  expect world.stage.cast.blocks.size == world.blocks().size > 60
  expect world.stage.cast.blocks.all(
    block => (lens.to_window(lens.project(block.at)).x - 0.2).abs() < 0.03
  )
  world.grant(:level_ice)
  expect world.stage.cast.blocks.is_empty() and world.blocks().is_empty()
}

test "a quick drag raises all of its ridge, though it's long or ends in the sky" {
  var world = World(1, count: 1)
  if each(true, false) {
    world.grant(:begin_ridge(vec2(0.3, 0.9), vec2(0.3, 0.15)))
    expect world.blocks().any(spot => spot.y < 70_000)
  } else {
    world.zoom_and_settle(0.1)
    world.grant(:begin_ridge(vec2(0.02, 0.5), vec2(0.98, 0.5)))
    expect world.blocks().any(spot => spot.x > 150_000)
  }
}

test "there's ice all along a drag, wherever it passes over open snow" (
  start: Place,
  end: Place,
  zoom: u8,
) {
  set_time_limit(5m)
  var world = World(1, count: 1)
  world.zoom_and_settle(F32(zoom) / 100)
  (from, to) = (start.point(), end.point())
  world.grant(:begin_ridge(from, to))
  for k in 0..=200 {
    uv = from.mix(to, F32(k) / 200)

    // The haze ends at 0.21.
    if uv.y < 0.215 { continue }
    place = world.stage.eye.camera.ground_under(uv) else panic("it's below the haze")
    if not (1 < place.x < 199 and 1 < place.y < 199) { continue }
    expect world.winter().colony.floe.spots.any(spot => (meters.of(spot) - place).length() < 0.45)
  }
}

test "a drag that rests in a hurry raises one ridge, and two if it's let go" {
  set_time_limit(5m)
  var on_day_3 = World(1)
  on_day_3.run_to_day(3)
  east: F32 = 850.0 / 960
  (top, halfway, bottom) = (vec2(east, 0.4), vec2(east, 0.6), vec2(east, 0.8))
  for (meanwhile, lets_go) in [
    (Request.show_huddle, false),
    (Request.zoom(0.67, focus_in_window), false),
    (Request.follow_a_walker, false),
    (Request.show_huddle, true),
  ] {
    var world = copy on_day_3
    start = world.ground_under(top)
    world.grant(:begin_ridge(top, halfway))
    world.grant(meanwhile)
    for _ in 0..60 { world.pass(0.05, 4) }
    if lets_go {
      world.grant(:begin_ridge(halfway, bottom))
    } else {
      world.grant(:extend_ridge(halfway, bottom))
    }

    // A walker takes the camera, and so the pointer, across the huddle.
    bodies = if meanwhile == :follow_a_walker {
      world.winter().colony.floe.spots
    } else {
      world.blocks()
    }

    expect is_one_wall(bodies, [start, world.ground_under(bottom)]) == not lets_go
  }
}

// These leave the ridge standing, and the pointer over the floe.
type MidDragWhim = Whim
  where it is :windbreak | :pan(_, _) | :zoom(_) | :follow | :show_huddle | :resize(_) | :hurry(_)

// Wherever the one bird stood as ice rose counts as part of the wall.
test "whatever happens during a drag, its ridge goes straight on from where it was, with no gap" (
  start: Place,
  moves: [(Place, MidDragWhim); 4],
) {
  set_time_limit(5m)
  var world = World(1, count: 1), at = start.point(area: on_the_snow)
  var passed = List<Vec2>(), in_the_way = List<Spot>()
  for (next, meanwhile) in moves {
    (to, under) = (next.point(area: on_the_snow), world.ground_under(at))
    if passed.last() is some(end) {
      passed.append(List.filled_by(10, k => end.mix(under, F32(k) / 10)))
      world.grant(:extend_ridge(at, to))
    } else {
      world.grant(:begin_ridge(at, to))
    }

    passed.extend([under, world.ground_under(to)])
    in_the_way.push(world.winter().colony.floe.spots[0])
    at = to
    world.indulge(meanwhile)
    world.pass(0.1, 0)
  }

  expect is_one_wall(world.blocks() + in_the_way, passed)
}

test "a drag isn't joined across the sky, or to what it drew in the winter before" {
  var world = World(1, count: 1)
  (west, east) = (F32(200) / 960, F32(760) / 960)
  (sky, far, near) = (F32(50) / 600, F32(200) / 600, F32(300) / 600)
  world.grant(:begin_ridge(vec2(west, far), vec2(west, near)))
  if each(true, false) {
    world.grant(:extend_ridge(vec2(west, near), vec2(west, sky)))
    world.grant(:extend_ridge(vec2(west, sky), vec2(east, sky)))
    world.grant(:extend_ridge(vec2(east, sky), vec2(east, near)))
  } else {
    world.grant(each(Request.begin_again, :begin_other_kind, :try_again))
    world.grant(:extend_ridge(vec2(east, far), vec2(east, near)))
  }

  east_of_middle = world.blocks().map(spot => meters.of(spot).x - world.stage.eye.camera.focus.x)
  expect east_of_middle.any(x => x > 10) and east_of_middle.all(x => x.abs() > 10)
}

test "a windbreak shelters the huddle, whichever way the wind blows" {
  var world = World(1, count: 300)
  world.grant(:turn_wind(F32(each(0..6))))
  world.run_for(2)
  edge = world.winter().shelter.middle - world.winter().weather.wind.downwind() * 5
  expect world.winter().shelter.lee.at(edge) < 0.2
  world.grant(:raise_windbreak)
  expect world.winter().shelter.lee.at(edge) > 0.8
}

test "during a warning a windbreak faces the coming storm, and at other times the wind" {
  (day, upwind) =
    each((5, vec2(1, 0)), (6, vec2(0, -1)), (7, vec2(0, -1)), (8, vec2(1, 0)), (26, vec2(-1, 0)))
  var world = World(1, count: 300, first_day: day, kind: :stormy)
  world.grant(:blow(vec2(0.8, 0.5), vec2(0.5, 0.5)))
  world.run_for(2)
  world.grant(:raise_windbreak)
  ice = world.blocks()
  expect ice.size > 30
  expect ice.all(spot => 6 < (meters.of(spot) - world.winter().shelter.middle).dot(upwind) < 7.5)
}

test "in a pause or in spring, the lee is still that of the ice and the wind that there are" (
  whims: [Whim; 9],
  is_spring: Bool,
) {
  set_time_limit(5m)
  var world = World(1, count: 1, first_day: 64)
  if is_spring { world.run_for(9) }
  for whim in whims {
    if whim is :hurry(_) { continue }
    world.indulge(whim)
    world.pass(0.25, if world.winter().is_over() { 1 } else { 0 })
    shown = world.winter().shelter
    expect shown.downwind.dot(world.winter().weather.wind.downwind()) > 0.99
    fresh = Shelter(world.winter().colony, shown.downwind)
    is_fresh = shown.lee == fresh.lee and shown.mass == fresh.mass
    expect is_fresh
  }
}

// ## Ice: leveling it and putting it back

// Any change to what ice does for the birds would show in this.
test "a winter whose ice is leveled and never put back is pinned to the milligram" {
  set_time_limit(5m)
  var world = World(1, count: 300, first_day: 26, kind: :stormy)
  for request in [
    Request.raise_windbreak,
    :level_ice,
    :begin_ridge(vec2(0.1, 0.1), vec2(0.9, 0.1)),
    :level_ice,
    :raise_windbreak,
    :level_ice,
  ] {
    world.grant(request)
    world.run_for(8)
  }

  expect world.winter().colony.birds.sum(father => father.fat) == 3_850_482_499
}

test "the ice that's put back is the same, with the same shelter, in a pause or after the hatching" {
  set_time_limit(5m)
  is_spring = each(false, true)
  var world = World(1, first_day: if is_spring { 64 } else { 1 })
  if is_spring { world.run_to_spring() }
  world.grant(:show_huddle)
  world.grant(:raise_windbreak)
  world.pass(10, 0)
  raised = copy world
  expect raised.blocks().size > 100
  for _ in 0..2 {
    world.grant(:level_ice)
    expect world.blocks().is_empty()

    // A second tap on the eraser can come before its button has changed.
    world.grant(:level_ice)
    world.grant(:put_ice_back)
    world.pass(10, 0)
    expect world.blocks() == raised.blocks() and world.stage.cast.blocks == raised.stage.cast.blocks
    is_as_sheltered = world.winter().shelter.lee == raised.winter().shelter.lee
    expect is_as_sheltered and world.ice.offer.is_empty()
    expect (world.winters.left_alone is none) == is_spring
  }
}

test "a ridge that's put back in a storm saves fat, and the winter left alone is the same" {
  set_time_limit(10m)
  var world = World(1, first_day: 26, kind: :stormy)
  world.grant(:raise_windbreak)
  raised = world.blocks()
  expect raised.size > 100
  expect raised.all(spot => meters.of(spot).x < world.winter().shelter.middle.x - 10)
  world.run_to_day(28)
  world.grant(:level_ice)
  world.run_to_day(29)
  var left_leveled = copy world
  world.grant(:put_ice_back)
  expect world.blocks() == raised
  behind = meters.of(raised[raised.size / 4]) + vec2(2, 0)
  expect left_leveled.winter().shelter.lee.at(behind) < 0.1
  expect world.winter().shelter.lee.at(behind) > 0.8

  world.run_to_day(33)
  left_leveled.run_to_day(33)
  (mine, other) = (world.report(), left_leveled.report())
  expect mine.toll.mean_fat > other.toll.mean_fat
  expect mine.left_alone is not none and mine.left_alone == other.left_alone
}

test "a ridge that the huddle has wandered onto rises all round the birds, and under none" {
  set_time_limit(5m)
  var world = World(1, count: 300, first_day: 20)
  downwind = world.winter().shelter.middle + vec2(world.winter().shelter.radius + 1, 0)
  world.raise_along([downwind - vec2(0, 12), downwind + vec2(0, 12)])
  raised = world.blocks()
  world.grant(:level_ice)
  world.grant(:blow(vec2(0.2, 0.5), vec2(0.5, 0.5)))
  while world.winter().shelter.middle.x < downwind.x { world.run_for(1) }
  birds = copy world.winter().colony.floe.spots
  world.grant(:put_ice_back)
  free = raised.filter(
    spot => birds.all(bird => (bird.x - spot.x).pow(2) + (bird.y - spot.y).pow(2) >= 360 * 360)
  )
  expect 20 < free.size < raised.size - 20
  expect world.winter().colony.floe.spots == birds + free and world.ice.offer.is_empty()
}

test "all 4,000 blocks can be put back" {
  set_time_limit(5m)
  var world = World(1)
  world.zoom_and_settle(0.1)
  for row in 0..12 {
    y = 0.75 + F32(row) * 0.02
    world.grant(:begin_ridge(vec2(0.3, y), vec2(0.95, y)))
  }

  raised = world.blocks()
  world.grant(:level_ice)
  world.grant(:put_ice_back)
  expect raised.size == 4000 and world.blocks() == raised
}

test "the offer outlasts days, wind, looking and ridges that raise nothing, but not new ice" {
  set_time_limit(5m)
  var world = World(1, count: 50, first_day: 62)
  world.grant(:raise_windbreak)
  raised = world.blocks()
  world.grant(:level_ice)
  for request in [
    Request.blow(vec2(0.2, 0.5), vec2(0.4, 0.5)),
    :turn_wind(0.1),
    :zoom(0.8, vec2(0.5, 0.5)),
    :pan(vec2(0.5, 0.5), vec2(0.52, 0.5)),
    :begin_ridge(vec2(0.1, 0.1), vec2(0.9, 0.1)),
    :follow_a_walker,
    :show_huddle,
  ] {
    world.grant(request)
    world.run_for(4)
  }

  // This one is drawn on a bird's back.
  father = meters.of(world.winter().colony.floe.spots[0])
  world.raise_along([father, father])
  expect world.winter().is_over() and world.blocks().is_empty() and world.ice.offer == raised

  world.grant(:begin_ridge(vec2(0.9, 0.6), vec2(0.9, 0.65)))
  short = world.blocks()
  world.grant(:put_ice_back)
  expect 0 < short.size < raised.size and world.blocks() == short
  world.grant(:level_ice)
  world.grant(:put_ice_back)
  expect world.blocks() == short
}

test "the offer ends when any winter begins" {
  var world = World(1, count: 50)
  for request in [Request.raise_windbreak, :level_ice] { world.grant(request) }
  expect not world.ice.offer.is_empty()
  world.grant(each(Request.try_again, :begin_again, :begin_other_kind))
  world.grant(:put_ice_back)
  expect world.blocks().is_empty() and world.winters.left_alone is none
}

test "with no offer, putting the ice back doesn't even have the shelter worked out afresh" {
  var world = World(1, count: 50)
  if each(true, false) {
    for request in [Request.raise_windbreak, :level_ice, :put_ice_back] { world.grant(request) }
  }

  before = copy world
  world.grant(:put_ice_back)
  expect world.blocks() == before.blocks()
  expect world.winter().shelter_version() == before.winter().shelter_version()
  expect world.report() == before.report()
}

// ## Ice: what no bird can feel

test "a ridge that's raised and leveled in a pause saves no egg and loses none" {
  set_time_limit(15m)
  var world = World(1, kind: :stormy)
  world.run_to_day(each(3, 9, 20))
  world.grant(:raise_windbreak)
  world.pass(1, 0)
  expect world.blocks().size > 100
  world.grant(:level_ice)
  world.run_to_spring()
  ending = world.report()
  expect ending.verdict() == "You saved none and lost none"
  expect ending.toll.living == 2301 and ending.left_alone == ending.toll
  expect is_same_winter(world.winter(), world.winters.left_alone else panic("it was touched"))
}

test "in a winter that's been touched, a drag in the sky or a slip that's taken back changes no bird" {
  set_time_limit(15m)
  is_drag = each(true, false)
  var world = World(1, kind: :stormy)
  world.run_to_day(6)
  world.grant(if is_drag { :strengthen_wind(-0.2) } else { :raise_windbreak })
  world.run_to_day(9)
  var without = copy world.winter()
  if is_drag {
    world.grant(:begin_ridge(vec2(400.0 / 960, 0.05), vec2(560.0 / 960, 0.05)))
  } else {
    for request in [Request.level_ice, :put_ice_back] { world.grant(request) }
  }

  world.run_to_spring()
  catch_up(edit without, world.winter())
  expect is_same_winter(world.winter(), without)
  if is_drag {
    expect world.report().verdict() == "You saved none and lost none"
  }
}

// A ridge is drawn through the huddle, so that birds lean on it. `shuffle` is the order in which
// its blocks come back.
test "whatever's done with the ice in a pause, no bird can tell, if the same blocks stand after it" (
  has_ridge: Bool,
  turns_before: u8,
  whims: [Whim; 9],
  shuffle: Int,
  kind: Kind,
  first_day: Day,
) {
  set_time_limit(5m)
  var world = World(1, count: 60, first_day: first_day, kind: kind)
  if has_ridge { world.grant(:begin_ridge(vec2(0.47, 0.4), vec2(0.53, 0.8))) }
  for _ in 0..turns_before { world.pass(turn_seconds, 1) }
  var without = copy world.winter(), blocks = world.blocks(), luck = random.new(shuffle)
  for whim in whims {
    if whim is :left | :right | :up | :down | :blow(_, _) | :short_blow(_) | :hurry(_) | :again {
      continue
    }

    world.indulge(whim)
    world.pass(1, 0)
  }

  luck.shuffle(edit blocks)
  world.grant(:level_ice)
  if has_ridge { world.winters.put_ice_back(blocks) }
  world.run_for(5)
  catch_up(edit without, world.winter())
  expect world.winter().colony.birds == without.colony.birds
  expect world.winter().colony.eggs == without.colony.eggs
}

// ## The winter left alone

test "wind and ice are touching, from the moment that they're asked for" {
  var world = World(1, count: 30)
  world.grant(
    each(
      Request.blow(vec2(0, 0), vec2(0, 0)),
      :turn_wind(0.4),
      :strengthen_wind(0.2),
      :raise_windbreak,
      :begin_ridge(vec2(0.2, 0.4), vec2(0.2, 0.8)),
    )
  )
  expect world.report().left_alone == world.report().toll
  world.grant(:level_ice)
  expect world.report().left_alone is not none
  world.grant(each(Request.begin_again, :begin_other_kind))
  expect world.report().left_alone is none
}

test "looking, following, a ridge in the sky and leveling no ice leave a winter just as it was" {
  var world = World(1, count: 300), model = Winter(300, 1)
  for request in [
    Request.begin_ridge(vec2(0.1, 0.1), vec2(0.9, 0.1)),
    :level_ice,
    :put_ice_back,
    :pan(vec2(0.5, 0.5), vec2(0.6, 0.6)),
    :zoom(2, vec2(0.5, 0.5)),
    :follow(vec2(0.5, 0.6)),
    :follow_a_walker,
    :show_huddle,
  ] {
    world.run_for(1)
    world.grant(request)
  }

  world.run_for(1)
  catch_up(edit model, world.winter())
  expect world.winters.left_alone is none and is_same_winter(world.winter(), model)
}

test "whatever the viewer does, at any pace, the winter left alone is the one that nobody touched" (
  moves: [(Whim, u8); 14],
  kind: Kind,
  first_day: Day,
) {
  set_time_limit(5m)
  var world = World(1, count: 30, first_day: first_day, kind: kind)
  var model = Winter(30, 1, first_day: first_day, kind: kind)
  for (whim, pace) in moves {
    world.indulge(whim)
    if whim == :again { model = Winter(30, world.winter().seed, kind: kind) }
    for _ in 0..10 { world.pass(0.06, F32(pace % 5)) }
    catch_up(edit model, world.winter())
    expect is_same_winter(world.winters.left_alone else world.winter(), model)
  }
}

test "a ridge in an ordinary winter saves fat but no egg, and nothing changes the ending" {
  set_time_limit(15m)
  var world = World(1)
  world.grant(:raise_windbreak)
  for frame in 0..3000 {
    world.pass(0.03, if frame < 1000 { 4 } else if frame < 1100 { 0 } else { 1 })
    expect world.winters.left_alone?.turn == world.winter().turn
  }

  world.run_to_spring()
  ending = world.report()
  alone = ending.left_alone else panic("it was touched")
  expect (ending.toll.living, alone.living) == (2400, 2400)
  expect ending.verdict() == "You saved none and lost none"
  expect kilograms(alone.mean_fat) == "7.3 kg" and alone.mean_fat == 17_550_366_642 / 2400
  expect ending.toll.mean_fat > alone.mean_fat + 100_000

  for request in [
    Request.raise_windbreak,
    :turn_wind(2),
    :strengthen_wind(1),
    :level_ice,
    :put_ice_back,
  ] {
    world.grant(request)
    world.run_for(2)
    expect world.report().toll == ending.toll and world.report().left_alone == alone
  }
}

test "left alone, each of three storm winters starves some, and a ridge at each warning saves most" {
  set_time_limit(30m)
  var starved_alone = 0, starved_with_help = 0
  for seed in 1..=3 {
    var untouched = World(seed, kind: :stormy), helped = copy untouched
    untouched.run_to_spring()
    alone = untouched.report()
    expect 40 <= alone.toll.spent <= 400 and alone.verdict() == "You left this winter alone"
    expect alone.toll.living == [2301, 2250, 2136][seed - 1]

    while not helped.winter().is_over() {
      before = helped.winter().outlook()
      helped.pass(0.25, 1)
      if before == :clear and helped.winter().outlook() != :clear { helped.grant(:raise_windbreak) }
    }

    mine = helped.report()
    expect mine.toll.spent < alone.toll.spent and mine.left_alone == alone.toll
    expect mine.verdict() == "You saved {alone.toll.spent - mine.toll.spent} eggs"
    starved_alone += alone.toll.spent
    starved_with_help += mine.toll.spent
  }

  expect 2 * starved_with_help <= starved_alone
}
