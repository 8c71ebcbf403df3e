// Turns a bird's company and the wind into the whole numbers and cases that he chooses by.
import shading { Vec2, random }
import ../rules/bird { Exposure, Place, Senses }
import ./company { Company }
import ./shelter { Shelter }
import ./weather { Weather }

// A bird gives way to a push that's harder than this.
const tolerated_push: F32 = 0.07

// How birds differ, from 0.0 to 1.0. One with a thick `coat` is the first to overheat. `lane` is
// how far to the side of the huddle's back he'll settle, which spreads the walkers across it.
pub data Nature { coat: F32, lane: F32 }

pub fn Nature.of(id: Size) -> Nature {
  Nature { coat: random(2 * id).powi(12), lane: random(2 * id + 1).pow(1.25) * 0.95 }
}

// `gust` is the strength of the wind that reaches him.
fn wind_chill(cover: F32, gust: F32) -> F32 { gust * (660 - cover * 320) }

fn exposure(cover: F32, gust: F32, coat: F32) -> Exposure {
  (76 - coat * 72 + (1 - cover) * 260 + wind_chill(cover, gust)).to_int_clamped(0, 1000)
}

// The thaw takes away his exposure, except for the wind's part while the viewer's wind bites.
pub fn thawed_exposure(cover: F32, gust: F32, coat: F32, thaw: F32, bites: Bool) -> Exposure {
  kept = if bites { wind_chill(cover, gust).to_int_clamped(0, 1000) } else { 0 }
  kept + (F32(exposure(cover, gust, coat) - kept) * (1 - thaw)).to_int_clamped(0, 1000 - kept)
}

pub fn at(
  place: Vec2,
  company: Company,
  shelter: Shelter,
  weather: Weather,
  thaw: F32,
  nature: Nature,
) -> Senses {
  gust = weather.wind.strength * (1 - shelter.lee.at(place - shelter.downwind * 0.6))
  Senses {
    exposure: thawed_exposure(company.cover, gust, nature.coat, thaw, weather.bites()),
    place: place_of(
      company,
      gust,
      shelter.mass.at(place),
      nature.is_far_enough_round(place, shelter),
    ),
    is_nudged: company.push.length() > tolerated_push,
  }
}

pub fn Nature.is_far_enough_round(self, place: Vec2, shelter: Shelter) -> Bool {
  offset = place - shelter.middle
  offset.dot(shelter.back) > shelter.radius * 0.1
    and offset.cross(shelter.back).abs() < shelter.radius * @lane + 0.3
}

// A place where the huddle's mass is thin is a spur, and a bird who stayed there would only make it
// grow. Walking on from those is what keeps the huddle round.
fn place_of(company: Company, gust: F32, mass: F32, is_behind: Bool) -> Place {
  if company.cover > 0.85 or (company.jostling >= 5 and (is_behind or mass > 0.6)) {
    return :tucked_in
  }

  if company.touching >= 2 and is_behind and mass > 0.5 { return :near_a_gap }
  if company.cover < 0.78 and (gust > 0.13 or mass < 0.42) { :in_the_open } else { :on_the_way }
}
