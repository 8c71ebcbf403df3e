// One father's body and mind: how warm he is, how much fat he has left, and what he chooses to do.
// It's all in whole numbers. Where he stands is the colony's business.

// Fat is counted in milligrams.
pub type Fat = Int where 0 <= it <= 20_000_000

// This runs from 0, for a bird who's wrapped in others, to 1,000, for one who's alone in a
// blizzard.
pub type Exposure = Int where 0 <= it <= 1000

pub const most_warmth = 100_000
pub type Warmth = Int where 0 <= it <= most_warmth

const freezing_below = 20_000
const cold_below = 40_000
const cooled_off_below = 55_000
const overheated_from = 90_000

// A bird's warmth drifts toward a level that his exposure sets, and takes about this many turns.
const settling_turns = 650

// These are the milligrams that it costs to live for a turn, to bear each unit of exposure for a
// turn, and to move a millimeter.
const resting_cost = 500
const exposure_cost = 3
pub const moving_cost = 4

pub type Feeling = freezing | cold | snug | warm | overheated

pub type Doing = holding | shuffling_closer | walking_around | getting_out | giving_way | spent

pub fn Doing.seeks_shelter(self) -> Bool {
  claim result == (self is not :holding | :getting_out | :giving_way | :spent)

  self is :shuffling_closer | :walking_around
}

// Whether he keeps his place in the crowd, give or take a shuffle.
pub fn Doing.is_standing(self) -> Bool { self is :holding | :shuffling_closer | :giving_way }

pub fn Doing.is_still(self) -> Bool {
  claim result == not (@seeks_shelter() or self is :getting_out | :giving_way)

  self is :holding | :spent
}

// Where a bird finds himself. He's `in_the_open` if the wind or a lack of company gives him a
// reason to walk, and `on_the_way` if that's not so bad, but he wouldn't end a walk there.
pub type Place = in_the_open | on_the_way | near_a_gap | tucked_in

// A bird is nudged when a neighbor steps or leans on him.
pub data Senses { exposure: Exposure, place: Place, is_nudged: Bool = false }

pub type Bird { pub readonly fat: Fat, pub readonly warmth: Warmth, pub readonly doing: Doing }
  // A bird seeks more shelter only when he's cold.
  claim if @doing.seeks_shelter() { @warmth < cold_below }
  // He never pushes out of the huddle unless he has warmth to spare.
  claim if @doing == :getting_out { @warmth >= cooled_off_below > cold_below }
  // A bird does nothing more once his fat has gone, and never gives up before that.
  claim (@doing == :spent) == (@fat == 0)
  claim every method { @fat <= old @fat }

pub fn Bird.new(fat: Fat, warmth: Warmth) -> Bird {
  claim result.fat == fat and result.warmth == warmth

  Bird { fat, warmth, doing: if fat == 0 { :spent } else { :holding } }
}

pub fn feeling_at(warmth: Warmth) -> Feeling {
  if warmth < freezing_below { return :freezing }
  if warmth < cold_below { return :cold }
  if warmth < cooled_off_below { return :snug }
  if warmth < overheated_from { :warm } else { :overheated }
}

pub fn Bird.is_cold(self) -> Bool {
  claim result == (feeling_at(@warmth) is :freezing | :cold)

  @warmth < cold_below
}

// After a turn, he's neither cold nor overheated, nor still cooling off from that.
pub spec fn is_comfortable(before: Bird, after: Bird) -> Bool {
  cold_below <= after.warmth < overheated_from
    and (after.warmth < cooled_off_below or before.doing != :getting_out)
}

// The first row that matches wins. A bird who has set out goes on for longer than it took to start
// him, so that he doesn't dither.
table choose(
  feeling: Feeling,
  was: Doing,
  place: Place,
  is_nudged: Bool,
  must_wait: Bool,
) -> Doing {
  :overheated        | _               | _                           | _                | _     => :getting_out
  :warm              | :getting_out    | _                           | _                | _     => :getting_out
  :freezing          | _               | :in_the_open                | _                | false => :walking_around
  :freezing or :cold | :walking_around | :in_the_open or :on_the_way | _                | _     => :walking_around
  _                  | _               | _                           | true             | _     => :giving_way
  :freezing or :cold | _               | :in_the_open or :on_the_way or :near_a_gap | _ | _     => :shuffling_closer
  _                  | _               | _                           | _                | _     => :holding
}

pub fn standing_cost(exposure: Exposure) -> Int { resting_cost + exposure * exposure_cost }

// Living is never free, and shelter is always worth having.
pub proof fn shelter_saves_fat(sheltered: Exposure, exposed: Exposure) {
  claim if sheltered < exposed { 0 < standing_cost(sheltered) < standing_cost(exposed) }
}

// A bird who's wrapped in others out of the wind bears under 100, and one alone in it over 300.
pub fn warmth_after(warmth: Warmth, exposure: Exposure) -> Warmth {
  claim if exposure <= 100 { result >= min(warmth + 40, cold_below) }
  claim if exposure >= 300 { result <= max(warmth - 40, 0) }

  level = 130_000 - exposure * 600
  (warmth + (level - warmth) / settling_turns).clamp(0, most_warmth)
}

pub proof fn shelter_never_chills(warmth: Warmth, sheltered: Exposure, exposed: Exposure) {
  claim if sheltered <= exposed {
    warmth_after(warmth, sheltered) >= warmth_after(warmth, exposed)
  }
}

// The bird bears the weather for a turn, and then chooses what to do. If he `must_wait`, he doesn't
// set out on a walk, but goes on with one that he has begun.
pub fn Bird.live_a_turn(edit self, senses: Senses, must_wait: Bool = false) {
  claim @fat == max(old @fat - standing_cost(senses.exposure), 0)
  claim if @fat > 0 { @warmth == warmth_after(old @warmth, senses.exposure) }
  claim if @fat > 0 and @warmth >= overheated_from { @doing == :getting_out }
  claim if @fat > 0 and @warmth < freezing_below and senses.place == :in_the_open {
    (@doing == :walking_around) == (old @doing == :walking_around or not must_wait)
  }

  claim if must_wait and @doing == :walking_around { old @doing == :walking_around }

  claim if @fat > 0 and @is_cold() and senses.place != :tucked_in and not senses.is_nudged {
    @doing.seeks_shelter()
  }

  claim if senses.place == :tucked_in { not @doing.seeks_shelter() }
  claim if @doing == :getting_out { @warmth >= overheated_from or old @doing == :getting_out }
  claim if @doing == :giving_way { senses.is_nudged }

  @fat = max(@fat - standing_cost(senses.exposure), 0)
  if @fat == 0 {
    (@warmth, @doing) = (0, :spent)
    return
  }

  @warmth = warmth_after(@warmth, senses.exposure)
  @doing = choose(feeling_at(@warmth), @doing, senses.place, senses.is_nudged, must_wait)
}

pub fn Bird.pay_for_moving(edit self, millimeters: u16) {
  claim @fat == max(old @fat - millimeters * moving_cost, 0)
  claim if millimeters > 0 and old @fat > 0 { @fat < old @fat }
  claim @warmth == old @warmth and (@doing == old @doing or @fat == 0)

  @fat = max(@fat - Int(millimeters) * moving_cost, 0)
  if @fat == 0 { @doing = :spent }
}
