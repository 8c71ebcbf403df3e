// Where each kind of step leads. These give velocities, in meters a second, and are only wishes,
// since the colony refuses a step that there's no room for.
import shading { Vec2, smoothstep }
import ./company { Company }
import ./shelter { Shelter }

const walking_speed: F32 = 2
const shuffling_speed: F32 = 0.3
const barging_speed: F32 = 0.6

// A walker keeps to the line around the huddle where its mass has thinned to this.
const edge_mass: F32 = 0.3

// A walker heads for the back of the huddle. Where birds or ice are in his way, he follows their
// edge round by the side that he's on.
pub fn walk_around(place: Vec2, company: Company, shelter: Shelter) -> Vec2 {
  goal = (shelter.middle + shelter.back * shelter.radius - place).normalize_or_zero()
  (inward, mass) = (shelter.mass.slope_at(place).normalize_or_zero(), shelter.mass.at(place))
  side: F32 = if shelter.back.cross(place - shelter.middle) > 0 { 1 } else { -1 }
  along_edge = inward.perpendicular() * side + inward * ((edge_mass - mass) * 2.2)
  blockage = smoothstep(0.01, 0.1, mass) * smoothstep(-0.3, 0.1, goal.dot(inward))
  route = goal.mix(along_edge, blockage).normalize_or_zero()
  limit(route + company.push * 0.5) * walking_speed
}

// The last few steps of a walk, straight into the back of the huddle.
pub fn tuck_in(place: Vec2, company: Company, shelter: Shelter) -> Vec2 {
  limit(shelter.toward_middle(place) + company.push * 0.4) * (walking_speed * 0.8)
}

pub fn shuffle_closer(place: Vec2, company: Company, shelter: Shelter) -> Vec2 {
  closer =
    company.pull * 0.12 + shelter.mass.slope_at(place) * 0.5 + shelter.toward_middle(place) * 0.8
  limit(closer + company.push * 1.3) * shuffling_speed
}

// He makes for wherever the crowd is thinner, and stops once he has air. Deep inside he can't tell
// where that is, so he heads away from the middle.
pub fn get_out(place: Vec2, company: Company, shelter: Shelter) -> Vec2 {
  depth = smoothstep(0.4, 0.8, shelter.mass.at(place))
  outward = -shelter.toward_middle(place) * depth - shelter.mass.slope_at(place) * 5
  limit(limit(outward) + company.push * 0.35) * barging_speed
}

// This is all that a bird who's neither cold nor hot ever does, so it isn't told of any shelter.
pub fn give_way(company: Company, wave: Vec2) -> Vec2 {
  wave + limit(company.push * 1.1) * barging_speed
}

fn limit(wish: Vec2) -> Vec2 { wish / max(wish.length(), 1) }
