// An imaginary father who stands alone in the same wind, to show what the huddle is worth.
import ../rules/bird { Bird, Senses }
import ./senses
import ./storms { Kind }
import ./weather { Wind }

// `last_day` is the latest on which he had any fat.
pub data Loner { body: Bird, last_day: Int = 1 }

pub fn Loner.new(kind: Kind) -> Loner {
  Loner { body: Bird(17_000_000 - kind.missing_fat, 50_000) }
}

// `bites` says that the wind's strength is the viewer's.
pub fn Loner.endure(edit self, wind: Wind, day: Int, thaw: F32 = 0, bites: Bool = false) {
  if @body.fat > 0 { @last_day = day }
  exposure = senses.thawed_exposure(0, wind.strength, 0, thaw, bites)
  @body.live_a_turn(Senses { exposure, place: :in_the_open })
}
