// How a ridge is built. Its path is crowded with spots, and a block rises on each one that's still
// free when its turn comes. Then any slit that's left between two blocks is plugged.
import shading { Vec2, random }
import ../rules/colony { Colony }
import ../rules/floe { Floe, Spot, are_apart, body_width }
import ./meters { floe_middle, floe_side }
import ./promises { clear_of, fit_together, only_ice_was_added }

pub const most_ice = 4000

const tries_a_meter = 24
const thickness: F32 = 1.1

// Only a step's end has to be free, so a bird can pass between two blocks if one step takes him
// over the stretch where he'd overlap them. For middles that are this many meters apart, that
// stretch is 173 mm long, and the longest step that the rules allow is 170 mm, on a diagonal. A
// millimeter further apart, it's 169 mm.
const least_slit: F32 = 0.699

// This is the room that a block needs, with a little over for rounding to millimeters.
const clearance = F32(body_width + 2) / 1000

// Whether there's room for any of a ridge's blocks.
pub fn has_room_along(colony: Colony, path: [Vec2]) -> Bool {
  spots_along(path).any(spot => colony.floe.has_room(spot, colony.floe.spots.size))
}

// The slits can only be found once the blocks stand, so the plugs come second.
pub fn raise(edit colony: Colony, path: [Vec2]) {
  proved require colony.ice().size <= most_ice
  claim colony.ice().size <= most_ice and only_ice_was_added(old colony, colony)

  raise_blocks(edit colony, spots_along(path))
  raise_blocks(edit colony, plugs_along(path, colony.floe, colony.birds.size))
}

pub fn raise_blocks(edit colony: Colony, spots: [Spot]) {
  proved require colony.ice().size <= most_ice
  claim colony.ice().size <= most_ice and only_ice_was_added(old colony, colony)

  // Until the ice runs out, no spot is left free.
  claim colony.ice().size == most_ice or every spot in spots {
    any body in colony.floe.spots { not are_apart(body, spot) }
  }

  // On level ice, blocks that fit together all rise, but for those that a bird is in the way of.
  spec birds = old colony.floe.spots
  spec is_simple = old colony.ice().is_empty() and fit_together(spots)
  claim if is_simple { colony.ice() == clear_of(birds, spots) }

  for tried, spot in spots {
    invariant colony.ice().size <= most_ice
    invariant if is_simple { colony.floe.spots == birds + clear_of(birds, spots[..tried]) }

    if colony.ice().size < most_ice { _ = colony.raise_ice(spot) }
  }
}

// Far more spots than there's room for, so that those which fit make a wall with no gaps. The
// middle line comes first, since that's the one which has to be whole.
fn spots_along(path: [Vec2]) -> List<Spot> {
  var spine = List<Vec2>(), rubble = List<Vec2>()
  for k in 1..path.size {
    aside = (path[k] - path[k - 1]).normalize_or_zero().perpendicular()
    for place in places_between(path[k - 1], path[k]) {
      luck = random(((place.x * 31 + place.y) * 1000).to_int_clamped())
      spine.push(place)
      rubble.push(place + aside * ((luck - 0.5) * thickness))
    }
  }

  (spine + rubble).filter_map(meters.to_spot)
}

// Where a path bends or meets other ice, two blocks can stand too close for any of its spots to fit
// between them, and still leave a slit. These spots touch both, and any block that's in their way
// closes the slit itself. The floe's bodies are ice from `first_block` on.
fn plugs_along(path: [Vec2], ground: Floe, first_block: Size) -> List<Spot> {
  var plugs = List<Vec2>(), nearby = List<Int>()
  for k in 1..path.size {
    for place in places_between(path[k - 1], path[k]) {
      spot = meters.to_spot(place) else continue
      ground.find_near(spot, edit nearby)
      blocks = nearby
        .filter(body => body >= first_block)
        .map(body => meters.of(ground.spots[body]))
        .filter(block => (block - place).length() < clearance + 1 / F32(tries_a_meter))
      for one in blocks {
        for other in blocks {
          if (other - one).length() >= least_slit { plugs.push(plug_between(one, other)) }
        }
      }
    }
  }

  plugs.filter_map(meters.to_spot)
}

// As near to halfway as there's room for, on one side of the line from one block to the other.
fn plug_between(one: Vec2, other: Vec2) -> Vec2 {
  half = (other - one) / 2
  aside = max(clearance * clearance - half.length_squared(), 0).sqrt()
  one + half + half.normalize_or_zero().perpendicular() * aside
}

// This leaves out any part of the line that's far out to sea.
fn places_between(from: Vec2, to: Vec2) -> List<Vec2> {
  way = (to - from).normalize_or_zero()
  abreast = (floe_middle - from).dot(way)
  (start, end) = (max(abreast - floe_side, 0), min(abreast + floe_side, (to - from).length()))
  count = (max(end - start, 0) * tries_a_meter).to_int_clamped() + 1
  List.filled_by(count, k => from + way * (start + F32(k) / tries_a_meter))
}
