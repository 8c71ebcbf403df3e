// How the colony stands when the winter begins.
import random
import shading { Vec2, direction, noise, vec2 }
import ../rules/bird { Bird }
import ../rules/colony { Colony }
import ./meters
import ./storms { Kind }

const spacing: F32 = 0.435

// A ragged crowd that's warmest in the middle.
pub fn gather(count: Size, middle: Vec2, seed: Int, kind: Kind = :ordinary) -> Colony {
  var dice = random.new(seed)
  arrivals = places(count * 2, seed).filter_map(offset => {
    jitter = vec2(F32(dice.float()) - 0.5, F32(dice.float()) - 0.5) * 0.07
    depth = max(1 - offset.length() / radius_of(count), 0)
    warmth = (15_000 + depth.sqrt() * 45_000).to_int_clamped(0, 60_000) + dice.below(32_000)
    fat = dice.between(14_000_000, 20_000_000) - kind.missing_fat
    meters.to_spot(middle + offset + jitter).map(spot => (spot, Bird(fat, warmth)))
  })

  Colony(arrivals, count)
}

// About how many meters it is from the middle of a round huddle to its edge.
pub fn radius_of(count: Size) -> F32 { F32(count).sqrt() * 0.228 }

// The places in a warped honeycomb that are nearest to its middle, by a measure that makes a lumpy
// outline.
fn places(count: Size, seed: Int) -> List<Vec2> {
  reach = F32(count).sqrt().to_int_clamped(1, 200)
  var honeycomb = List<Vec2>()
  for row in -reach..=reach {
    for column in -reach..=reach {
      place = vec2(F32(column) + F32(row.floor_mod(2)) / 2, F32(row) * 0.866) * spacing
      honeycomb.push(
        place + direction(noise(place * 0.16) * 9) * 0.16 + direction(noise(place * 0.5) * 7) * 0.05
      )
    }
  }

  lumps = vec2(F32(seed.floor_mod(100)) * 7, 5)
  honeycomb.sort_by(place => {
    (
      place.length() * (3000 + noise(place.normalize_or_zero() * 1.6 + lumps) * 900)
    ).to_int_clamped()
  })

  honeycomb.truncate(count)
  honeycomb
}
