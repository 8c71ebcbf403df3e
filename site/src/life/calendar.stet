// How the turns add up to a winter.
import shading { smoothstep }

pub const turns_a_second = 20
pub const turn_seconds = 1 / F32(turns_a_second)

// A father keeps the egg for 64 days.
pub const days = 64
pub const turns_a_day = 8 * turns_a_second
pub const last_turn = days * turns_a_day

pub type Day = Int where 1 <= it <= days

pub fn day_of(turn: Int) -> Day { (turn / turns_a_day + 1).clamp(1, days) }

pub fn turn_before(day: Day) -> Int { (day - 1) * turns_a_day }

// This runs from 0.0 to 1.0 through the winter.
pub fn season_at(turn: Int) -> F32 { F32(turn) / F32(last_turn) }

// This rises from 0.0 to 1.0 as the sun comes back in the last week, and takes away the cold.
pub fn thaw_at(turn: Int) -> F32 { smoothstep(55, 58, F32(turn) / F32(turns_a_day)) }
