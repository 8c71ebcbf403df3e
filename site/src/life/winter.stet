// One winter, played a turn at a time. In each turn every bird feels, chooses and tries to step.
import shading { Vec2, vec2 }
import ../rules/bird { Exposure, feeling_at, is_comfortable, warmth_after }
import ../rules/colony {
  Colony, a_third_are_walking, birds_untouched, had_one_turn, no_fat_gained, no_stampede,
  only_changed, survivors, walkers,
}
import ../rules/floe { Spot, are_apart }
import ./arrival
import ./calendar { Day, day_of, last_turn, thaw_at, turn_before, turn_seconds, turns_a_day }
import ./company { Company }
import ./loner { Loner }
import ./meters
import ./promises {
  are_his_neighbors, clear_of, end_of_step, fit_together, follows_a_neighbor, kept_or_joined,
  other_memories_kept, senses_of,
}
import ./ridge { most_ice }
import ./senses { Nature }
import ./shelter { Shelter, same_survey }
import ./steering
import ./storms { Kind, Outlook, Storm, outlook_on }
import ./track { Track }
import ./wave { Wave }
import ./weather { Weather }

const turns_between_surveys = 6
const turns_between_waves = 56

// The huddle starts in the west, since the wind mostly drives it east.
const starting_place = vec2(55, 100)

// What's kept of a bird from turn to turn, beyond what the rules need.
pub data Memory { nature: Nature, exposure: Exposure = 0, cover: F32 = 1, wave: Wave = Wave {} }

// `daily_fat` has the birds' mean fat as the winter began, and at the end of each day since.
pub type Winter {
  pub readonly colony: Colony,
  pub readonly memories: List<Memory>,
  pub readonly shelter: Shelter,
  pub readonly track: Track,
  pub weather: Weather,
  pub readonly kind: Kind,
  pub readonly storms: List<Storm>,
  pub readonly loner: Loner,
  pub readonly first_day: Day,
  pub readonly turn: Int = 0,
  pub readonly daily_fat: List<Int>,
  pub readonly seed: Int,
  waves_begun: Int = 0,
  shelter_changes: Int = 0,
}
  claim @memories.size == @colony.birds.size
  claim @colony.ice().size <= most_ice
  // So a new wave is newer than every bird's last, and any of them can join it.
  claim every memory in @memories { memory.wave.number <= @waves_begun }
  claim every method { no_fat_gained(old @colony.birds, @colony.birds) }
  // Birds only move, and time only passes, in a turn.
  claim every pub method except [play_turn] {
    birds_untouched(old @colony, @colony) and @turn == old @turn
  }

// Nothing differs that a bird could feel or remember, but for the ice and the shelter that it
// gives.
pub spec fn same_but_for_ice(a: Winter, b: Winter) -> Bool {
  birds_untouched(a.colony, b.colony)
    and same_survey(a.shelter, b.shelter)
    and identical(a, Winter {
      ..b,
      colony: a.colony,
      shelter: a.shelter,
      shelter_changes: a.shelter_changes,
    })
}

pub fn Winter.new(fathers: Size, seed: Int, first_day: Day = 1, kind: Kind = :ordinary) -> Winter {
  (crowd, due) =
    (arrival.gather(fathers, starting_place, seed, kind: kind), storms.of_winter(kind, seed))
  var sky = Weather(seed)
  sky.set_storm(outlook_on(first_day, due).storm())
  Winter {
    memories: List.filled_by(crowd.birds.size, id => Memory { nature: Nature.of(id) }),
    shelter: Shelter(crowd, sky.wind.downwind()),
    track: Track(crowd),
    daily_fat: [crowd.mean_fat()],
    colony: crowd,
    weather: sky,
    kind,
    storms: due,
    loner: Loner(kind),
    first_day,
    turn: turn_before(first_day),
    seed,
  }
}

pub fn Winter.is_over(self) -> Bool { @turn >= last_turn }

pub fn Winter.outlook(self) -> Outlook { outlook_on(day_of(@turn), @storms) }

// This is different after each change to the shelter, whether by a survey or by the ice, and in
// each winter but one that's tried again.
pub fn Winter.shelter_version(self) -> (Int, Int) { (@seed, @shelter_changes) }

fn Winter.survey(edit self) {
  @shelter.survey(@colony, @weather.wind.downwind())
  @shelter_changes += 1
}

// This mustn't be a survey. Where the birds are and how the wind blows have to wait for the next
// one that's due, since a look at them out of turn would change the rest of the winter, even if the
// ice was as it had been.
fn Winter.follow_ice(edit self) {
  @shelter.follow_ice(@colony.ice())
  @shelter_changes += 1
}

pub fn Winter.raise_ridge(edit self, path: [Vec2]) {
  claim @colony.floe.spots.starts_with(old @colony.floe.spots)

  ridge.raise(edit @colony, path)
  @follow_ice()
}

pub fn Winter.level_ice(edit self) {
  claim @colony.ice().is_empty()

  @colony.level_ice()
  @follow_ice()
}

// A block whose place a bird has taken since it was leveled is left out.
pub fn Winter.put_ice_back(edit self, leveled: [Spot]) {
  proved require @colony.ice().is_empty() and fit_together(leveled)
  claim @colony.ice() == clear_of(old @colony.floe.spots, leveled)

  ridge.raise_blocks(edit @colony, leveled)
  @follow_ice()
}

// Once the eggs have hatched, only the wind goes on, and its lee swings with it.
pub fn Winter.play_turn(edit self) {
  claim @colony.ice() == old @colony.ice()

  // Each bird is played once, in order, and nothing else moves him.
  claim never uses Colony.try_step except [Winter.play_bird]
  claim before Winter.play_bird(_, id, _) { id == Winter.play_bird.calls.size }
  claim old @is_over() or Winter.play_bird.calls.size == @colony.birds.size

  // No bird is passed over, and none has a second step.
  claim if old @is_over() {
    identical(@colony, old @colony) and @turn == old @turn
  } else {
    @turn == old @turn + 1
      and every id, memory in @memories { had_one_turn(old @colony, @colony, id, memory.exposure) }
  }

  // However cold it is, the birds never all set out and leave no huddle to walk behind.
  claim no_stampede(old @colony.birds, @colony.birds)

  // Only a cold bird begins a wave. Any other can only join one that's going on.
  claim every id, memory in @memories {
    kept_or_joined(old @memories, id, memory.wave, @turn) or (old @colony.birds)[id].is_cold()
  }

  // A new wave begins whenever one is due and there's a bird to begin it.
  claim if not old @is_over()
      and @turn % turns_between_waves == 1
      and (any id in 0..@memories.size {
        is_impatient(old @colony, id, (old @memories)[id], @shelter)
      }) {
    @waves_begun == old @waves_begun + 1 and any memory in @memories {
      memory.wave.number == @waves_begun and memory.wave.turn == @turn
    }
  }

  @weather.pass(turn_seconds, @shelter.middle, thaw: thaw_at(@turn))
  if @is_over() {
    if @shelter.downwind.dot(@weather.wind.downwind()) < 0.999 { @survey() }
    return
  }

  @turn += 1
  @weather.set_storm(@outlook().storm())
  if @turn % turns_between_surveys == 0 { @survey() }

  if @turn % turns_between_waves == 1 and @impatient_bird() is some(id) { @begin_wave(id) }

  @play_birds()
  @track.follow(@colony, @turn)
  @loner.endure(@weather.wind, day_of(@turn), thaw: thaw_at(@turn), bites: @weather.bites())
  if @turn % turns_a_day == 0 { @daily_fat.push(@colony.mean_fat()) }
}

fn Winter.play_birds(edit self) {
  claim every id, memory in @memories { kept_or_joined(old @memories, id, memory.wave, @turn) }
  claim @colony.ice() == old @colony.ice() and @turn == old @turn
  claim every id, memory in @memories { had_one_turn(old @colony, @colony, id, memory.exposure) }
  claim no_stampede(old @colony.birds, @colony.birds)

  var nearby = List<Int>()
  for id in 0..@colony.birds.size {
    invariant every done in 0..id {
      had_one_turn(old @colony, @colony, done, @memories[done].exposure)
    }

    invariant every later in id..@colony.birds.size {
      @colony.birds[later] == (old @colony.birds)[later]
    }

    invariant every later in id..@colony.floe.spots.size {
      @colony.floe.spots[later] == (old @colony.floe.spots)[later]
    }

    @play_bird(id, edit nearby)
  }
}

// Whether he's a cold bird who's well into the crowd on its windward side.
fn is_impatient(colony: Colony, id: Size, memory: Memory, shelter: Shelter) -> Bool {
  (father, place) = (colony.birds[id], meters.of(colony.floe.spots[id]))
  is_windward = shelter.toward_middle(place).dot(shelter.back) > 0.3
  father.is_cold() and father.doing.is_standing() and is_windward and memory.cover > 0.7
}

// The search starts from a different place each time, and goes once round the colony.
fn Winter.impatient_bird(self) -> Size? {
  claim if result is some(id) { id < @memories.size and @colony.birds[id].is_cold() }
  claim (result is none)
    == every id, memory in @memories { not is_impatient(@colony, id, memory, @shelter) }

  count = @colony.birds.size
  if count == 0 { return none }
  start = (@turn * 31).floor_mod(count)
  for k in 0..count {
    invariant every id, memory in @memories {
      (if id < start { id + count } else { id }) >= start + k
        or not is_impatient(@colony, id, memory, @shelter)
    }

    id = if start + k < count { start + k } else { start + k - count }
    if is_impatient(@colony, id, @memories[id], @shelter) { return id }
  }

  none
}

fn Winter.begin_wave(edit self, id: Size) {
  @waves_begun += 1
  way = @shelter.toward_middle(meters.of(@colony.floe.spots[id]))
  @memories[id].wave = Wave { number: @waves_begun, turn: @turn, way }
}

fn Winter.catch_wave(edit self, id: Size, nearby: [Int]) {
  require id < @memories.size
  proved require are_his_neighbors(@colony.floe.spots, id, nearby)
  claim follows_a_neighbor(old @memories, @colony.floe.spots, id, @memories[id].wave, @turn)
  claim other_memories_kept(old @memories, @memories, id)

  if @memories[id].wave.number == @waves_begun or not @colony.birds[id].doing.is_standing() {
    return
  }

  for other in nearby {
    if @colony.is_ice(other) { continue }
    theirs = @memories[other].wave
    if not theirs.spreads_to(@memories[id].wave, @turn) { continue }
    offset = meters.of(@colony.floe.spots[id]) - meters.of(@colony.floe.spots[other])
    if offset.length() < wave.reach {
      @memories[id].wave = theirs.passed_on(offset.normalize_or_zero(), @turn)
      return
    }
  }
}

// `nearby` is only lent to save making a list for each bird. It's left with his neighbors.
fn Winter.play_bird(edit self, id: Size, edit nearby: List<Int>) {
  require id < @colony.birds.size
  spec spots = old @colony.floe.spots
  claim had_one_turn(old @colony, @colony, id, @memories[id].exposure)
  claim only_changed(old @colony, @colony, id)
  claim no_stampede(old @colony.birds, @colony.birds)
  claim other_memories_kept(old @memories, @memories, id)
  claim are_his_neighbors(spots, id, nearby)
  claim follows_a_neighbor(old @memories, spots, id, @memories[id].wave, @turn)

  // He pays for the weather where he stands.
  claim @memories[id].exposure == senses_of(old self, id, Company(old @colony, id, nearby)).exposure

  // His warmth and his choice follow from that same place, and he keeps in step with his wave.
  claim if @colony.birds[id].fat > 0 {
    father = @colony.birds[id]
    where_he_is = senses_of(old self, id, Company(old @colony, id, nearby)).place
    father.warmth == warmth_after(old @colony.birds[id].warmth, @memories[id].exposure)
      and (if feeling_at(father.warmth) == :freezing and where_he_is == :in_the_open {
        father.doing == :walking_around
          or (old @colony.birds[id].doing != :walking_around
            and a_third_are_walking(old @colony.birds))
      })
      and (if where_he_is == :tucked_in { not father.doing.seeks_shelter() })
  }

  claim if is_comfortable(old @colony.birds[id], @colony.birds[id])
      and @memories[id].wave.is_stepping(@turn) {
    @colony.birds[id].doing is :giving_way | :spent
  }

  // He goes where his choice leads, if there's room.
  claim if @colony.birds[id].fat > 0 {
    wish = @wish(id, meters.of(spots[id]), Company(old @colony, id, nearby))
    @colony.floe.spots[id]
      == if @colony.birds[id].doing == :holding {
        spots[id]
      } else {
        end_of_step(spots, id, wish * turn_seconds, sidesteps)
      }
  }

  // Whatever his choice is called, one who's neither cold nor hot goes only where his neighbors'
  // push and their wave take him. No shelter comes into it.
  claim if is_comfortable(old @colony.birds[id], @colony.birds[id]) {
    wish = steering.give_way(Company(old @colony, id, nearby), @memories[id].wave.velocity(@turn))
    @colony.floe.spots[id] == spots[id]
      or @colony.floe.spots[id] == end_of_step(spots, id, wish * turn_seconds, sidesteps)
  }

  @colony.floe.find_near(@colony.floe.spots[id], edit nearby)
  @catch_wave(id, nearby)
  company = Company(@colony, id, nearby)
  place = meters.of(@colony.floe.spots[id])
  var felt = senses.at(place, company, @shelter, @weather, thaw_at(@turn), @memories[id].nature)
  if @memories[id].wave.is_stepping(@turn) { felt.is_nudged = true }
  (@memories[id].exposure, @memories[id].cover) = (felt.exposure, company.cover)
  @colony.live_a_turn(id, felt)

  // Only his choice can add a walker, and not the step that follows.
  prove no_stampede(old @colony.birds, @colony.birds)
  if not @colony.birds[id].doing.is_still() { @step(id, @wish(id, place, company) * turn_seconds) }
}

fn Winter.wish(self, id: Size, place: Vec2, company: Company) -> Vec2 {
  match @colony.birds[id].doing {
    :walking_around => if @memories[id].nature.is_far_enough_round(place, @shelter) {
      steering.tuck_in(place, company, @shelter)
    } else {
      steering.walk_around(place, company, @shelter)
    }
    :shuffling_closer => steering.shuffle_closer(place, company, @shelter)
    :getting_out => steering.get_out(place, company, @shelter)
    :giving_way => steering.give_way(company, @memories[id].wave.velocity(@turn))
    :holding | :spent => Vec2.zero()
  }
}

// If the way ahead is blocked, a bird tries shorter steps to each side, which slide him past.
const sidesteps: [Vec2; _] = [
  vec2(1, 0), vec2(0.55, 0.45), vec2(0.55, -0.45), vec2(0.12, 0.4), vec2(0.12, -0.4),
]

fn Winter.step(edit self, id: Size, offset: Vec2) {
  require id < @colony.birds.size
  proved require not @colony.birds[id].doing.is_still()
  spec end = end_of_step(old @colony.floe.spots, id, offset, sidesteps)
  claim @colony.floe.spots[id] == end
  claim walkers(@colony.birds) <= walkers(old @colony.birds)
  claim survivors(@colony.birds) <= survivors(old @colony.birds)

  for tried, sidestep in sidesteps {
    invariant identical(@colony, old @colony)
    invariant end == end_of_step(@colony.floe.spots, id, offset, sidesteps[tried..])

    if @colony.try_step(id, meters.to_step(offset.rotate(sidestep))) { return }
  }
}
