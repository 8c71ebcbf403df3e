// The two kinds of winter, and when the storms of one of them come.
import ./calendar { Day }
import ./weather { Point }

// `missing_fat` is the milligrams that each bird arrives without.
pub table Kind | label: Str        | missing_fat: Int {
  ordinary     | "Ordinary winter" | 0
  stormy       | "Storm winter"    | 3_000_000
}

pub fn Kind.other(self) -> Kind {
  if self == :ordinary { :stormy } else { :ordinary }
}

pub data Storm { first_day: Day, last_day: Day, origin: Point }

pub const days_of_warning = 2

const first_winters_storms: [Storm; _] = [
  Storm { first_day: 8, last_day: 12, origin: :north },
  Storm { first_day: 18, last_day: 22, origin: :southeast },
  Storm { first_day: 28, last_day: 32, origin: :west },
  Storm { first_day: 38, last_day: 42, origin: :northeast },
  Storm { first_day: 48, last_day: 52, origin: :south },
]

// Each winter after the first turns the storms one point further clockwise.
pub fn of_winter(kind: Kind, seed: Int) -> List<Storm> {
  if kind == :ordinary { return [] }
  first_winters_storms.map(storm => {
    Storm { ..storm, origin: storm.origin.turned(seed.floor_mod(8) - 1) }
  })
}

// `days_left` counts today.
pub type Outlook =
  | clear
  | coming(origin: Point, days_away: Int)
  | blowing(origin: Point, days_left: Int)

pub fn outlook_on(day: Day, storms: [Storm]) -> Outlook {
  for storm in storms {
    if storm.first_day <= day <= storm.last_day {
      return :blowing(storm.origin, storm.last_day + 1 - day)
    }

    if 0 < storm.first_day - day <= days_of_warning {
      return :coming(storm.origin, storm.first_day - day)
    }
  }

  :clear
}

// Where the storm that's blowing came from, if there is one.
pub fn Outlook.storm(self) -> Point? {
  if self is :blowing(origin, _) { origin } else { none }
}
