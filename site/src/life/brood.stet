// The queen's young. Each lies in a cradle, asks for care, and grows from an egg into a worker.
import random { Rng }
import shading { Vec2, direction, mix, saturate }
import ../rules/colony { Site }
import ./chance { between }
import ./nest { Ring }

const cradles_per_room = 28
const growing_seconds: F32 = 68
const feeds_a_second: F32 = 0.19

// Turning by this much each time packs things evenly, as in a sunflower.
pub const golden_angle: F32 = 2.39996

// The feeds that a cradle has asked for and not yet had. Each is one unit of a nursing backlog.
pub const most_hunger = 6
pub type Hunger = Int where 0 <= it <= most_hunger

// `growth` runs from 0.0 to 1.0, and is none while the cradle is empty.
pub data Cradle { at: Vec2, growth: F32?, hunger: Hunger = 0 }

pub fn Cradle.site(self) -> Site { Site { room: nest.room_at(@at), job: :nursing } }

pub fn cradles(edit rng: Rng) -> List<Cradle> {
  claim every cradle in result { cradle.hunger == 0 }

  List.filled_by(Ring.nursery.rooms * cradles_per_room, k => {
    center = nest.room_center(Ring.nursery.first_room + k / cradles_per_room)
    place = F32(k % cradles_per_room) + 0.5
    at = center + direction(place * golden_angle) * (place.sqrt() * 1.08)
    Cradle { at, growth: if rng.chance(0.85) { between(edit rng, 0, 1) } else { none } }
  })
}

// Returns whether it asks for one more feed.
pub fn Cradle.cries(edit self, edit rng: Rng, seconds: F32) -> Bool {
  if @growth is none or @hunger == most_hunger { return false }
  if not rng.chance(feeds_a_second * seconds) { return false }
  @hunger += 1
  true
}

// Returns whether a worker hatches. Neglect slows the young but never kills them, so a nest that
// has lost every worker still comes back.
pub fn Cradle.grow(edit self, seconds: F32) -> Bool {
  growth = @growth else return false
  pace = mix(1, 0.25, saturate(F32(@hunger - 2) / 4))
  grown = growth + pace * seconds / growing_seconds
  @growth = if grown < 1 { grown } else { none }
  grown >= 1
}

// The chance each second that the queen fills an empty cradle. She lays faster when there's bread.
pub fn laying_rate(loaves: Int) -> F32 { 0.02 + (F32(loaves) / 760).powi(2) }
