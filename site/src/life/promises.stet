// The words that claims about a winter use, both here in life/ and in viewer/.
// None of this runs.
import shading { Vec2 }
import ../rules/bird { Senses }
import ../rules/colony { Colony, landing }
import ../rules/floe { Spot, are_apart, are_neighbors }
import ./calendar { thaw_at }
import ./company { Company }
import ./meters
import ./ridge { most_ice }
import ./senses
import ./wave { Wave }
import ./winter { Memory, Winter }

pub spec fn are_his_neighbors(spots: [Spot], id: Size, bodies: [Int]) -> Bool {
  require id < spots.size

  every other in bodies {
    0 <= other < spots.size and are_neighbors(spots[other], spots[id])
  }
}

// Whether all of these blocks of ice could stand at once, on an empty floe.
pub spec fn fit_together(blocks: [Spot]) -> Bool {
  blocks.size <= most_ice and every later in 0..blocks.size {
    every earlier in 0..later { are_apart(blocks[earlier], blocks[later]) }
  }
}

pub spec fn only_ice_was_added(before: Colony, after: Colony) -> Bool {
  after.birds == before.birds and after.floe.spots.starts_with(before.floe.spots)
}

// Those of these blocks that no body is in the way of.
pub spec fn clear_of(bodies: [Spot], blocks: [Spot]) -> [Spot] {
  blocks.filter(block => bodies.all(body => are_apart(body, block)))
}

pub spec fn other_memories_kept(before: [Memory], after: [Memory], id: Int) -> Bool {
  after.size == before.size
    and every other, memory in after { other == id or identical(memory, before[other]) }
}

// What a bird feels where he stands, in this turn's weather.
pub spec fn senses_of(season: Winter, id: Size, company: Company) -> Senses {
  require id < season.memories.size

  (place, nature) = (meters.of(season.colony.floe.spots[id]), season.memories[id].nature)
  senses.at(place, company, season.shelter, season.weather, thaw_at(season.turn), nature)
}

// The end of the first sidestep that there's room for, or else where he stands.
pub spec fn end_of_step(spots: [Spot], id: Size, offset: Vec2, choices: [Vec2]) -> Spot {
  require id < spots.size

  sidestep = choices.first() else return spots[id]
  landing(spots, id, meters.to_step(offset.rotate(sidestep)))
    else end_of_step(spots, id, offset, choices[1..])
}

// Bird `id` still has the wave that he had, or has now joined a newer one, which another bird was
// already stepping in.
pub spec fn kept_or_joined(before: [Memory], id: Int, wave: Wave, now: Int) -> Bool {
  require 0 <= id < before.size

  identical(wave, before[id].wave)
    or (wave.turn == now and wave.number > before[id].wave.number and any other in before {
      other.wave.number == wave.number and other.wave.turn < now and other.wave.is_stepping(now)
    })
}

// Bird `id` still has the wave that he had, or has taken his neighbor's, and its way with it.
pub spec fn follows_a_neighbor(
  before: [Memory],
  spots: [Spot],
  id: Int,
  wave: Wave,
  now: Int,
) -> Bool {
  require 0 <= id < before.size <= spots.size

  identical(wave, before[id].wave) or any other, theirs in before {
    are_neighbors(spots[other], spots[id])
      and theirs.wave.spreads_to(before[id].wave, now)
      and identical(
        wave,
        theirs.wave.passed_on(
          (meters.of(spots[id]) - meters.of(spots[other])).normalize_or_zero(),
          now,
        ),
      )
  }
}
