// The snow, and the open water and icebergs beyond it.
import shading { Rgb, Vec2, direction, mix, noise, rgb, saturate, smoothstep, vec2 }
import ../life/meters
import ./camera { Camera, horizon }
import ./light { Light }
import ./maps { Maps, Patch }

// Everything that's behind the birds. `shade` is how much of the beam they keep from this point.
pub fn backdrop_at(point: Vec2, shade: F32, camera: Camera, light: Light, maps: Maps) -> Rgb {
  if point.y < horizon {
    return skyline_at(point, camera, light).mix(light.haze_at(point.x), light.whiteout * 0.7)
  }

  place = camera.ground_at(point)
  patch = maps.at(place + direction(noise(place * 3.1) * 9) * 0.12)
  snow = snow_at(place, point, shade, patch, light) * tint_of(patch, place, light)
  nearby = snow.mix(water_at(place, point, light), offshore(place))

  // A hard wind veils the ground in drift, except in a lee.
  drift = light.windiness * smoothstep(0.6, 0, patch.lee)
  veiled = nearby.mix(
    light.on_snow() * (1.2 + light.whiteout * 0.7),
    drift * (0.14 + light.whiteout * 0.45),
  )
  veiled.mix(
    light.haze_at(point.x),
    smoothstep(horizon + 0.11 + light.windiness * 0.1, horizon - 0.01, point.y).powi(3),
  )
}

// The sky, with a row of flat-topped icebergs that are frozen into the sea.
fn skyline_at(point: Vec2, camera: Camera, light: Light) -> Rgb {
  along = point.x * 7 + camera.focus.x * 0.012
  outline = noise(vec2(along, 3.5)) + noise(vec2(along * 9, 1.5)) * 0.06
  top = smoothstep(0.6, 0.63, outline) * (0.008 + noise(vec2(along * 0.8, 9.5)) * 0.016)
  facets = noise(vec2(along * 22, point.y * 60))
  berg = (light.ambient * (0.6 + facets * 0.35)).mix(
    light.haze_at(point.x),
    0.3 + light.windiness * 0.45,
  )
  light.sky_at(point).mix(berg, smoothstep(0, 0.0012, top - (horizon - point.y)))
}

// The height of the long, low ridges that the wind has carved.
fn relief(place: Vec2) -> F32 {
  bent = place.rotate(vec2(0.97, 0.22)) + vec2(0, noise(place * 0.23) * 1.6)
  noise(bent * vec2(0.07, 0.16)) * 1.1
    + (noise(bent * vec2(0.3, 1.1)) - 0.5).abs() * -0.26
    + noise(bent * vec2(1.5, 4.3)) * 0.035
}

fn snow_at(place: Vec2, point: Vec2, shade: F32, patch: Patch, light: Light) -> Rgb {
  // Feet flatten the ridges, and leave the snow rough.
  carved = (relief(place) - relief(place - light.shadow().normalize_or_zero() * 0.12)) / 0.12
  slope = mix(
    carved,
    noise(place * vec2(7, 11)) * 0.5 - 0.3,
    saturate(patch.trodden * 5 + patch.stained * 4) * 0.55,
  )
  sheen = 1 / (1 + ((point - light.source) * vec2(2.2, 1)).length_squared() * 2.5)
  glint = smoothstep(0.93, 1, noise(place * 19)) * noise(place * 3 + vec2(light.time * 0.7, 0))
  lit = saturate(0.4 + slope * 1.1) * (0.55 + sheen * 1.5) + glint * 1.5
  light.ambient * (0.82 - shade * 0.24)
    + light.beam * (lit * (1 - shade))
    + light.aurora_at(point.x + point.y * 0.4) * (0.06 + sheen * 0.16)
}

// A thin stain is ochre and a thick one is brown. Fresh snow has blown across it in streaks.
fn tint_of(patch: Patch, place: Vec2, light: Light) -> Rgb {
  streaks = noise(place.rotate(vec2(0.97, 0.22)) * vec2(0.22, 1.3)) + noise(place * 0.3) * 0.6
  stain = (patch.stained + 0.03) * smoothstep(0, 0.05, patch.stained) * (0.35 + streaks)

  // Ochre would look like moss under the aurora, so it's redder at night.
  thin = rgb(0.74, 0.63, 0.47).mix(rgb(1, 0.5, 0.5), light.night)
  thick = rgb(0.4, 0.25, 0.15).mix(rgb(0.8, 0.22, 0.2), light.night)
  rgb(1, 1, 1).mix(thin, smoothstep(0, 0.35, stain)).mix(thick, smoothstep(0.25, 1, stain))
    * (1 - saturate(patch.trodden * 2) * 0.14) * (1 - smoothstep(0.35, 0.9, patch.mass) * 0.55)
}

// This is 1.0 beyond the floe's ragged shore, which is a little past where a bird can walk.
fn offshore(place: Vec2) -> F32 {
  beyond = meters.beyond_edge(place)
  smoothstep(0, 0.15, beyond - 1 - noise(place * 0.05) * 14 - noise(place * 0.5) * 1.5)
}

fn water_at(place: Vec2, point: Vec2, light: Light) -> Rgb {
  ripple = noise(place * vec2(0.5, 1.8) + vec2(light.time * 0.3, 0))
  light.zenith * 0.3
    + (light.haze_at(point.x) + light.aurora_at(point.x)) * (0.04 + ripple.powi(4) * 0.2)
}
