// The plan of the nest: rings of chambers around the queen, joined by tunnels, in a meadow.
// Places are measured from the middle of the nest, and an ant is about two units long.
import math { tau }
import random { Rng }
import shading { Vec2, direction, fract, round, saturate, vec2 }
import ../rules/colony { RoomId }
import ./chance { scatter }

// A ring begins at the radius `start`, and its floor lies within `half_width` of `middle`.
pub table Ring | start: F32 | middle: F32 | half_width: F32 | first_room: Int | rooms: Int {
  royal        | 0          | 0           | 5               | 0               | 1
  nursery      | 6.1        | 14.2        | 7               | 1               | 6
  galleries    | 22.3       | 27.3        | 3.9             | 7               | 12
  granary      | 32.3       | 37.3        | 3.9             | 19              | 18
  meadow       | 42.5       | 53          | 8.6             | 37              | 12
}

// The meadow's floor starts at the rim, and goes on for ever.
pub const rim: F32 = 43.8
const tunnel_half_width: F32 = 1.35

// Directions that are spaced evenly around the nest, the first of them at the angle `first`.
pub data Spokes { count: F32, first: F32 }

fn spokes(count: Int, first_degrees: F32) -> Spokes {
  Spokes { count: F32(count), first: first_degrees.to_radians() }
}

// The number of the spoke that's nearest to an angle. It may be negative.
fn Spokes.nearest(self, angle: F32) -> F32 { round((angle - @first) * @count / tau) }

fn Spokes.angle_of(self, number: F32) -> F32 { @first + number * tau / @count }

pub fn Spokes.snap(self, angle: F32) -> F32 { @angle_of(@nearest(angle)) }

// The middles of a ring's rooms.
pub fn Ring.room_spokes(self) -> Spokes {
  spokes(@rooms, if self == :granary { 10 } else { 0 })
}

// The tunnels that lead inward from a ring. They're placed to join the middles of two chambers.
pub fn Ring.tunnels(self) -> Spokes {
  match self {
    :royal | :nursery => spokes(3, 60)
    :galleries => spokes(6, 0)
    :granary => spokes(6, 30)
    :meadow => spokes(9, 10)
  }
}

pub table Ring.inward(self) -> Ring {
  :royal or :nursery => :royal
  :galleries         => :nursery
  :granary           => :galleries
  :meadow            => :granary
}

pub table Ring.outward(self) -> Ring {
  :royal              => :nursery
  :nursery            => :galleries
  :galleries          => :granary
  :granary or :meadow => :meadow
}

pub fn ring_at(radius: F32) -> Ring {
  if radius >= Ring.meadow.start { return :meadow }
  if radius >= Ring.granary.start { return :granary }
  if radius >= Ring.galleries.start { return :galleries }
  if radius >= Ring.nursery.start { :nursery } else { :royal }
}

pub data Polar { radius: F32, angle: F32 }

pub fn polar(at: Vec2) -> Polar { Polar { radius: at.length(), angle: at.y.atan2(at.x) } }

// The shortest turn from one angle to another.
pub fn turn_between(from: F32, to: F32) -> F32 { (fract((to - from) / tau + 0.5) - 0.5) * tau }

// ## Walls

// About how far a place is from the nearest wall. It's negative inside the earth. The ants walk by
// this and the shaders draw by it, so they agree about where the walls are.
pub fn Polar.clearance(self) -> F32 {
  ring = ring_at(@radius)
  tunnels = if @radius < ring.middle { ring.tunnels() } else { ring.outward().tunnels() }
  in_tunnel = tunnel_half_width - (@angle - tunnels.snap(@angle)).abs() * @radius
  on_floor = match ring {
    :royal => ring.half_width - @radius
    :meadow => @radius - rim
    else => blend(@in_chamber(ring), tunnel_half_width - (@radius - ring.middle).abs())
  }

  blend(on_floor, in_tunnel)
}

// A chamber is a box with round corners, bent around the nest.
fn Polar.in_chamber(self, ring: Ring) -> F32 {
  corner = ring.half_width * 0.75
  along = (@angle - ring.room_spokes().snap(@angle)).abs() * @radius
  half_length = @radius * tau / F32(ring.rooms) / 2 - 0.45
  past = vec2(along - half_length, (@radius - ring.middle).abs() - ring.half_width) + corner
  corner - past.max(Vec2.zero()).length() - min(max(past.x, past.y), 0)
}

// The greater of two clearances, with the corner between them worn smooth.
fn blend(a: F32, b: F32) -> F32 { max(a, b) + saturate(1 - (a - b).abs() / 1.2).powi(2) * 0.3 }

// The way out of the nearest wall, from a place that's close to one.
pub fn Polar.away_from_wall(self) -> Vec2 {
  (here, nudge) = (@clearance(), F32(0.05))
  outward = Polar { ..self, radius: @radius + nudge }.clearance() - here
  around = Polar { ..self, angle: @angle + nudge / max(@radius, 1) }.clearance() - here
  vec2(outward, around).normalize_or_zero().rotate(direction(@angle))
}

// ## Rooms

pub fn room_at(at: Vec2) -> RoomId {
  place = polar(at)
  ring = ring_at(place.radius)
  ring.first_room + ring.room_spokes().nearest(place.angle).to_int_clamped().floor_mod(ring.rooms)
}

pub fn ring_of(room: RoomId) -> Ring {
  Ring.all.last_where(ring => ring.first_room <= room) else panic("the first ring has room 0")
}

pub fn Ring.room_ids(self) -> List<RoomId> { List.filled_by(@rooms, k => @first_room + k) }

pub fn Ring.random_room(self, edit rng: Rng) -> RoomId { @first_room + rng.below(@rooms) }

pub fn room_center(room: RoomId) -> Vec2 {
  ring = ring_of(room)
  direction(ring.room_spokes().angle_of(F32(room - ring.first_room))) * ring.middle
}

// A random spot is within this distance of its room's middle.
pub const room_radius: F32 = 12

// A place on a room's floor, where an ant has space to stand.
pub fn random_spot(edit rng: Rng, room: RoomId) -> Vec2 {
  center = room_center(room)
  loop {
    spot = scatter(edit rng, center, room_radius)
    if room_at(spot) == room and polar(spot).clearance() > 0.6 { return spot }
  }
}

// The place itself if an ant can stand there, or else a place on the floor nearby.
pub fn on_floor(at: Vec2) -> Vec2 {
  center = room_center(room_at(at))
  var spot = at
  while polar(spot).clearance() < 0.6 { spot += (center - spot).normalize_or_zero() * 0.3 }
  spot
}
