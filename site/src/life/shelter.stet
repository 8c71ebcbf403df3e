// Where the crowd is, and where it and the ice keep the wind off.
import shading { Vec2, mix, saturate, sign, smoothstep }
import ../rules/colony { Colony }
import ../rules/floe { Spot }
import ./arrival
import ./field { Field, across }
import ./meters

// The square meters that one body takes up in a tight huddle.
const footprint: F32 = 0.16

// How much of the wind a meter of tight huddle stops, and how much of a lee is left a meter on.
const stopping: F32 = 0.36
const lingering: F32 = 0.955

// A block of ice stops as much wind as this many birds.
const ice_weight: F32 = 6

// A wind that's nearer to square onto the shore than this sine, or about six degrees, is too unsure
// a guide to which way to go along it.
const least_slant: F32 = 0.1

// A living bird, as the last survey found him.
data Sighting { place: Vec2, mass: F32 }

// `mass` is about 1.0 in a huddle and 0.0 in the open, and counts ice, but hardly birds who are
// walking. `lee` is the share of the wind that has been stopped. `middle` and `radius` are those of
// the living birds, as if they stood in a circle. `back` points to the side that they walk round
// to.
pub type Shelter {
  pub readonly mass: Field = Field(),
  pub readonly lee: Field = Field(),
  pub readonly middle: Vec2 = meters.floe_middle,
  pub readonly radius: F32 = 0,
  pub readonly downwind: Vec2 = Vec2.zero(),
  pub readonly back: Vec2 = Vec2.zero(),
  crowd: List<Sighting> = [],
  obstacles: Field = Field(),
}

// Whether two shelters know just the same of the birds and the wind.
pub spec fn same_survey(a: Shelter, b: Shelter) -> Bool {
  identical(a, Shelter { ..b, mass: a.mass, lee: a.lee, obstacles: a.obstacles })
}

pub fn Shelter.new(colony: Colony, downwind: Vec2) -> Shelter {
  var shelter = Shelter {}
  shelter.survey(colony, downwind)
  shelter
}

// `downwind` is a direction, of length 1.
pub fn Shelter.survey(edit self, colony: Colony, downwind: Vec2) {
  @crowd.clear()
  var sum = Vec2.zero(), living: F32 = 0
  for id, father in colony.birds {
    if father.doing == :spent { continue }
    place = meters.of(colony.floe.spots[id])
    (sum, living) = (sum + place, living + 1)
    mass = if father.doing == :walking_around { footprint * 0.1 } else { footprint }
    @crowd.push(Sighting { place, mass })
  }

  if living > 0 { @middle = sum / living }
  (@radius, @downwind) = (arrival.radius_of(living.to_int_clamped(0, 1_000_000)), downwind)
  @back = (downwind + @away_from_shore() + @along_shore(downwind)).normalize() else downwind
  @follow_ice(colony.ice())
}

// Makes the shelter what the last survey would have found, had this ice stood then.
pub fn Shelter.follow_ice(edit self, ice: [Spot]) {
  @mass.clear()
  @obstacles.clear()
  for father in @crowd {
    @mass.add(father.place, father.mass)
    @obstacles.add(father.place, footprint)
  }

  // A sum of floats depends on its order, and the order in which the blocks rose mustn't matter.
  for spot in ice.sorted_by(block => block.y * floe.side + block.x) {
    @mass.add(meters.of(spot), footprint * 2)
    @obstacles.add(meters.of(spot), footprint * ice_weight)
  }

  @mass.blur()
  @mass.blur()
  @blow(@downwind)
}

// There's no room behind a huddle that's on a lee shore, so it goes along the shore instead.
fn Shelter.away_from_shore(self) -> Vec2 {
  room = meters.floe_side / 2 - @radius
  (meters.floe_middle - @middle).map(
    inland => sign(inland) * smoothstep(room - 14, room - 2, inland.abs()) * 1.5
  )
}

// In a wind that's square onto the shore, the way inland would cancel it and leave the huddle no
// back to walk to. So this makes up the least slant, on the side that the huddle is already going
// to.
fn Shelter.along_shore(self, downwind: Vec2) -> Vec2 {
  inland = @away_from_shore().normalize_or_zero()
  along = inland.perpendicular()
  slant = downwind.dot(along)
  if downwind.dot(inland) >= 0 or slant.abs() >= least_slant { return Vec2.zero() }
  along * ((if @back.dot(along) < 0 { -least_slant } else { least_slant }) - slant)
}

pub fn Shelter.toward_middle(self, place: Vec2) -> Vec2 { (@middle - place).normalize_or_zero() }

// Sweeps across the floe from the windward edge, along whichever axis is nearer to the wind. Each
// line of squares inherits the lee of the line before, shifted sideways and spread a little.
fn Shelter.blow(edit self, downwind: Vec2) {
  is_level = downwind.x.abs() >= downwind.y.abs()
  (forward, sideways) = if is_level { (downwind.x, downwind.y) } else { (downwind.y, downwind.x) }
  (line_stride, side_stride) = if is_level { (1, across) } else { (across, 1) }
  upwind = if forward > 0 { -line_stride } else { line_stride }
  (path, drift) = (1 / forward.abs(), sideways / forward.abs())
  (drifts_from, kept) = (if drift > 0 { -side_stride } else { side_stride }, lingering.pow(path))

  @lee.clear()
  for count in 1..across {
    line = if forward > 0 { count } else { across - 1 - count }
    for side in 1..across - 1 {
      here = line * line_stride + side * side_stride
      behind = here + upwind
      straight = mix(@lee.values[behind], @lee.values[behind + drifts_from], drift.abs())
      spread = (@lee.values[behind - side_stride] + @lee.values[behind + side_stride]) / 2
      stopped = saturate(@obstacles.values[here] * stopping * path)
      @lee.values[here] = mix(mix(straight, spread, 0.15) * kept, 1, stopped)
    }
  }
}
