// The marks that the colony leaves on the snow. They never fade, so they map the whole winter.
import shading { sin }
import ../rules/colony { Colony }
import ../rules/floe { Spot }

const patch_side = 250
pub const across = floe.side / patch_side

// These are the turns between one bird's stains, and how dark each one is, out of 255.
const turns_between_stains = 150
const stain = 15

// There's a number for each patch of the floe, in rows from the north. Its low byte says how
// stained the patch is and the next how trodden, so the list can be drawn as the red and green of a
// picture.
pub type Track { pub readonly patches: List<u32> } where patches.size == across * across

// The colony came in from the west while it was courting, so there's a faint track already.
pub fn Track.new(colony: Colony) -> Track {
  var track = Track { patches: List.filled(across * across, u32(0)) }
  for back in 0..40_000 by 300 {
    bend = (sin(F32(back) / 9000) * -4500).to_int_clamped()
    for id, spot in colony.floe.spots {
      if (id * 7 + back / 300) % (3 + back / 5000) != 0 { continue }
      if Spot.on_floe(spot.x - back, spot.y + bend) is some(earlier) {
        track.mark(earlier, stain, 0)
      }
    }
  }

  track
}

// Call this after each turn.
pub fn Track.follow(edit self, colony: Colony, turn: Int) {
  for id, father in colony.birds {
    if father.doing == :walking_around {
      @mark(colony.floe.spots[id], 0, 1)
    } else if father.doing != :spent and (id + turn) % turns_between_stains == 0 {
      @mark(colony.floe.spots[id], stain, 0)
    }
  }
}

fn patch_of(spot: Spot) -> Int { spot.y / patch_side * across + spot.x / patch_side }

fn Track.mark(edit self, spot: Spot, stained: u8, trodden: u8) {
  edit patch = @patches[patch_of(spot)]
  patch = min((patch & 255) + stained, 255) | (min((patch >> 8) + trodden, 255) << 8)
}
