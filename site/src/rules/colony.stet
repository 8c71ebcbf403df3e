// The fathers, their eggs and the blocks of ice, all on one floe. Other modules only propose steps.
// These methods decide whether they're taken, so no steering can break the rules here.
import ./bird { Bird, Doing, Exposure, Senses, feeling_at }
import ./floe { Floe, Spot, are_apart }

// How far a step goes along one axis. It's too short to hop over a body.
pub const longest_stride = 120
pub type Stride = Int where -longest_stride <= it <= longest_stride
pub data Step { x: Stride, y: Stride }

pub data Egg { father: Size, at: Spot }

// Every bird needs these figures in every turn, so they're kept up to date and not counted afresh.
data Census { walking: Int = 0, living: Int = 0 }

fn Census.count(edit self, doing: Doing, birds: Int) {
  if doing == :walking_around { @walking += birds }
  if doing != :spent { @living += birds }
}

// Bird number k is the floe's body number k. The bodies after the last bird are blocks of ice.
pub type Colony {
  pub readonly floe: Floe,
  pub readonly birds: List<Bird>,
  pub readonly eggs: List<Egg>,
  census: Census,
}
  claim @census.walking == walkers(@birds) and @census.living == survivors(@birds)
  claim @eggs.size == @birds.size <= @floe.spots.size
  // Each bird has his own egg, and it's on his feet.
  claim every id, egg in @eggs { egg.father == id and egg.at == @floe.spots[id] }
  claim every method { no_fat_gained(old @birds, @birds) }

// Takes arrivals in order until there are `most`. Any who would stand on an earlier one is left
// out.
pub fn Colony.new(arrivals: [(Spot, Bird)], most: Size) -> Colony {
  claim result.ice().is_empty() and result.birds.size <= most

  var ground = Floe(), birds = List<Bird>(), eggs = List<Egg>(), census = Census {}
  for (spot, arrival) in arrivals {
    if birds.size == most { break }
    if not ground.add(spot) { continue }
    eggs.push(Egg { father: birds.size, at: spot })
    census.count(arrival.doing, 1)
    birds.push(arrival)
  }

  Colony { floe: ground, birds, eggs, census }
}

pub fn Colony.living(self) -> Int {
  claim result == survivors(@birds)

  @census.living
}

// This is in milligrams, and is over the birds who have any left.
pub fn Colony.mean_fat(self) -> Int { @birds.sum(father => father.fat) / max(@census.living, 1) }

pub fn Colony.is_ice(self, body: Int) -> Bool { body >= @birds.size }

pub fn Colony.ice(self) -> [Spot] { @floe.spots[@birds.size..] }

// This is what every change to a colony keeps: the same birds, none of whom has gained any fat.
pub spec fn no_fat_gained(before: [Bird], after: [Bird]) -> Bool {
  after.size == before.size and every id in 0..after.size { after[id].fat <= before[id].fat }
}

pub spec fn walkers(birds: [Bird]) -> Int { birds.count(father => father.doing == :walking_around) }

pub spec fn survivors(birds: [Bird]) -> Int { birds.count(father => father.fat > 0) }

// This is the only reason that a freezing bird in the open ever has to wait.
pub spec fn a_third_are_walking(birds: [Bird]) -> Bool { 3 * walkers(birds) >= survivors(birds) }

// If there are more walkers than there were, they're at most a third of the living, rounded up.
pub spec fn no_stampede(before: [Bird], after: [Bird]) -> Bool {
  survivors(after) <= survivors(before)
    and (walkers(after) <= walkers(before) or 3 * walkers(after) < survivors(before) + 3)
}

// Every bird is just as he was, and where he was.
pub spec fn birds_untouched(before: Colony, after: Colony) -> Bool {
  after.birds == before.birds
    and every id in 0..after.birds.size { after.floe.spots[id] == before.floe.spots[id] }
}

// Nothing has happened to any bird but this one, or to the ice.
pub spec fn only_changed(before: Colony, after: Colony, id: Int) -> Bool {
  after.birds.size == before.birds.size
    and after.floe.spots.size == before.floe.spots.size
    and (every other in 0..after.birds.size {
      other == id or after.birds[other] == before.birds[other]
    })
    and every other in 0..after.floe.spots.size {
      other == id or after.floe.spots[other] == before.floe.spots[other]
    }
}

// Bird `id` is at most one step from where he was, and has burned just what that step and this
// exposure cost.
pub spec fn had_one_turn(before: Colony, after: Colony, id: Int, exposure: Exposure) -> Bool {
  require 0 <= id < before.birds.size == after.birds.size

  (from, to) = (before.floe.spots[id], after.floe.spots[id])
  x = Stride.of(to.x - from.x) else return false
  y = Stride.of(to.y - from.y) else return false
  cost = bird.standing_cost(exposure) + bird.moving_cost * Step { x, y }.length()
  after.birds[id].fat == max(before.birds[id].fat - cost, 0)
}

// No step can hop over a body, since it's shorter than half of one.
pub proof fn steps_are_short(step: Step) {
  claim 4 * (step.x * step.x + step.y * step.y) < floe.body_width * floe.body_width
}

// Nobody sets out while a third of the living are walking, so there's a huddle left to walk behind.
pub fn Colony.live_a_turn(edit self, id: Size, senses: Senses) {
  require id < @birds.size
  claim @birds[id].fat == max(old @birds[id].fat - bird.standing_cost(senses.exposure), 0)
  claim only_changed(old self, self, id)
  claim @floe.spots == old @floe.spots
  claim no_stampede(old @birds, @birds)
  claim if @birds[id].fat > 0
      and feeling_at(@birds[id].warmth) == :freezing
      and senses.place == :in_the_open {
    (@birds[id].doing == :walking_around)
      == (old @birds[id].doing == :walking_around or not a_third_are_walking(old @birds))
  }

  must_wait = 3 * @census.walking >= @census.living
  @census.count(@birds[id].doing, -1)
  @birds[id].live_a_turn(senses, must_wait: must_wait)
  @census.count(@birds[id].doing, 1)
}

// A step's length, in whole millimeters.
pub fn Step.length(self) -> u16 {
  spec true_square = @x * @x + @y * @y

  // It's at most 7% over the true length, and at most 3% under before it's rounded down.
  claim 100 * 100 * (result * result) <= 107 * 107 * true_square
  claim 100 * 100 * ((result + 1) * (result + 1)) > 97 * 97 * true_square
  claim max(@x.abs(), @y.abs()) <= result <= @x.abs() + @y.abs()

  (long, short) = (max(@x.abs(), @y.abs()), min(@x.abs(), @y.abs()))
  proof octagon_is_nearly_round(long, short, long + short * 3 / 8)
  u16(long + short * 3 / 8)
}

proof fn octagon_is_nearly_round(long: Int, short: Int, length: Int) {
  require 0 <= short <= long, length == long + short * 3 / 8
  claim 100 * 100 * (length * length) <= 107 * 107 * (long * long + short * short)
  claim 100 * 100 * ((length + 1) * (length + 1)) > 97 * 97 * (long * long + short * short)

  // It overstates most where the short side is 3/8 of the long one.
  prove (3 * long - 8 * short) * (3 * long - 8 * short) >= 0
}

// Whether a spot is on the floe, and clear of every body but this one.
spec fn is_free(spots: [Spot], body: Size, spot: Spot?) -> Bool {
  spot is some(to) and every other in 0..spots.size { other == body or are_apart(spots[other], to) }
}

// Where a step would take a body, or none if there's no room for it there.
pub spec fn landing(spots: [Spot], body: Size, step: Step) -> Spot? {
  require body < spots.size

  goal = Spot.on_floe(spots[body].x + step.x, spots[body].y + step.y)
  if is_free(spots, body, goal) { goal } else { none }
}

// The bird takes the step, with his egg, if he has chosen to move and there's room for him.
pub fn Colony.try_step(edit self, id: Size, step: Step) -> Bool {
  require id < @birds.size
  spec from = old @floe.spots[id]
  spec goal = Spot.on_floe(from.x + step.x, from.y + step.y)
  claim result == (not old @birds[id].doing.is_still() and is_free(old @floe.spots, id, goal))
  claim @birds[id].warmth == old @birds[id].warmth
  claim @birds[id].doing == old @birds[id].doing or @birds[id].fat == 0
  claim if result {
    goal == @floe.spots[id]
      and @birds[id].fat == max(old @birds[id].fat - bird.moving_cost * step.length(), 0)
  } else {
    identical(self, old self)
  }

  // He pushes nobody, and no ice.
  claim only_changed(old self, self, id)

  if @birds[id].doing.is_still() { return false }
  to = Spot.on_floe(@floe.spots[id].x + step.x, @floe.spots[id].y + step.y) else return false
  if not @floe.move(id, to) { return false }
  @eggs[id].at = to
  @census.count(@birds[id].doing, -1)
  @birds[id].pay_for_moving(step.length())
  @census.count(@birds[id].doing, 1)
  true
}

// Ice only rises where nothing stands.
pub fn Colony.raise_ice(edit self, spot: Spot) -> Bool {
  claim result == every other in old @floe.spots { are_apart(other, spot) }
  claim @floe.spots == if result { old @floe.spots + [spot] } else { old @floe.spots }
  claim @birds == old @birds

  @floe.add(spot)
}

pub fn Colony.level_ice(edit self) {
  claim @floe.spots == (old @floe.spots)[..@birds.size]
  claim @birds == old @birds

  @floe.keep_first(@birds.size)
}
