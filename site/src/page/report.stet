// The figures and words that the page shows about a winter.
import ../life/calendar { day_of }
import ../life/loner { Loner }
import ../life/storms { Kind, Outlook, Storm }
import ../life/weather { Wind }
import ../life/winter { Winter }
import ../rules/bird { Bird, Doing }
import ../rules/colony { survivors }

// `left_alone` is none until the viewer has touched the winter.
pub data Report {
  first_day: Int,
  day: Int,
  is_spring: Bool,
  kind: Kind,
  storms: List<Storm>,
  outlook: Outlook,
  wind: Wind,
  standing: Int,
  walking: Int,
  overheated: Int,
  toll: Toll,
  left_alone: Toll?,
  loner: Loner,
  ice_blocks: Int,
  can_put_ice_back: Bool,
  portrait: Portrait?,
}

// What a winter has cost so far. `mean_fat` is in milligrams, and is over the birds who have any
// left.
pub data Toll { living: Int, spent: Int, mean_fat: Int, daily_fat: List<Int> }

fn Toll.of(season: Winter) -> Toll {
  claim result.living == survivors(season.colony.birds)
  claim result.living + result.spent == season.colony.birds.size

  living = season.colony.living()
  Toll {
    living,
    spent: season.colony.birds.size - living,
    mean_fat: season.colony.mean_fat(),
    daily_fat: season.daily_fat,
  }
}

// The bird who's being followed. People count him and his egg from 1.
pub data Portrait { number: Int, egg_number: Int, father: Bird }

fn Portrait.of(season: Winter, id: Size) -> Portrait {
  egg = season.colony.eggs.find_where(egg => egg.at == season.colony.floe.spots[id])
    else panic("every father has an egg on his feet")
  Portrait { number: id + 1, egg_number: egg + 1, father: season.colony.birds[id] }
}

pub fn Report.of(
  season: Winter,
  left_alone: Winter? = none,
  followed: Size? = none,
  can_put_ice_back: Bool = false,
) -> Report {
  birds = season.colony.birds
  Report {
    first_day: season.first_day,
    day: day_of(season.turn),
    is_spring: season.is_over(),
    kind: season.kind,
    storms: season.storms,
    outlook: season.outlook(),
    wind: season.weather.wind,
    standing: birds.count(father => father.doing.is_standing()),
    walking: birds.count(father => father.doing == :walking_around),
    overheated: birds.count(father => father.doing == :getting_out),
    toll: Toll.of(season),
    left_alone: left_alone.map(twin => Toll.of(twin)),
    loner: season.loner,
    ice_blocks: season.colony.ice().size,
    can_put_ice_back,
    portrait: followed.map(id => Portrait.of(season, id)),
  }
}

pub fn Report.hatched(self) -> Text {
  "{@toll.living.with_commas()} of {(@toll.living + @toll.spent).with_noun("egg", "eggs")} hatched."
}

pub fn Report.verdict(self) -> Text {
  alone = @left_alone else return "You left this winter alone"
  saved = @toll.living - alone.living
  if saved == 0 { return "You saved none and lost none" }
  "You {if saved > 0 { "saved" } else { "lost" }} {saved.abs().with_noun("egg", "eggs")}"
}

pub fn kilograms(milligrams: Int) -> Text { "{(F64(milligrams) / 1e6).to_fixed(1)} kg" }

pub fn Report.loners_fate(self) -> Text {
  if @loner.body.fat > 0 { kilograms(@loner.body.fat) } else { "gone on day {@loner.last_day}" }
}

pub fn Report.storm_notice(self) -> Text? {
  match @outlook {
    :clear => none
    :coming(origin, away) => "Storm from the {origin.name} in {away.with_noun("day", "days")}"
    :blowing(_, left) => "Storm: {left.with_noun("day", "days")} left"
  }
}

pub fn Report.wind_origin(self) -> Text { "from the {@wind.origin().name}" }

pub fn Report.wind_force(self) -> Text {
  speed = (@wind.strength * 24).round().to_int_clamped(0, 24) * 5
  "{force_name(speed)}, {speed} km/h"
}

table force_name(kilometers_an_hour: Int) -> Str {
  0..=9   => "Calm"
  10..=39 => "Breeze"
  40..=64 => "Wind"
  65..=99 => "Gale"
  else    => "Blizzard"
}

pub table describe(doing: Doing) -> Str {
  :holding          => "Holding still"
  :shuffling_closer => "Shuffling closer"
  :walking_around   => "Walking around to the lee"
  :getting_out      => "Trying to get out"
  :giving_way       => "Making room for a neighbor"
  :spent            => "Out of fat, and still"
}
