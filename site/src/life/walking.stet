// How an ant finds her way from one place to another, without going through a wall.
import shading { Vec2, clamp, direction, sign }
import ./nest { Polar, Ring, polar, ring_at, turn_between }

// How close the middle of her body comes to a wall.
const elbow_room: F32 = 0.45

// How far ahead she looks.
const stride: F32 = 3

// `gait` is the angle that her legs have reached in their cycle.
pub data Body { at: Vec2, heading: F32, gait: F32 = 0 }

// `veer` is an angle by which she strays from the straight line.
pub fn Body.walk(edit self, goal: Vec2, distance: F32, veer: F32) {
  step = @step_toward(waypoint(@at, goal), distance, veer)
  @shove(step)
}

// Turns her toward a place, and returns the step that she takes. It's short until she faces there.
pub fn Body.step_toward(edit self, place: Vec2, distance: F32, veer: F32) -> Vec2 {
  ahead = place - @at
  turn = turn_between(@heading, ahead.y.atan2(ahead.x) + veer)
  most_turn = distance * 1.6
  @heading = turn_between(0, @heading + clamp(turn, -most_turn, most_turn))
  @gait = turn_between(0, @gait + distance * 4.5)
  direction(@heading) * (distance * clamp(1.25 - turn.abs(), 0.1, 1))
}

// Moves her by a short step, and slides her along any wall that's in the way.
pub fn Body.shove(edit self, step: Vec2) {
  @at += step
  place = polar(@at)
  overlap = elbow_room - place.clearance()
  if overlap > 0 { @at += place.away_from_wall() * overlap }
}

// A place to head for. She goes around her ring to the tunnel that's nearest to the goal, and then
// through it, until she's in the goal's ring.
fn waypoint(at: Vec2, goal: Vec2) -> Vec2 {
  (here, there) = (polar(at), polar(goal))
  (ring, last_ring) = (ring_at(here.radius), ring_at(there.radius))
  if ring == last_ring {
    return if is_in_sight(here, there, ring) { goal } else { around(here, there.angle, ring) }
  }

  is_outward = Int(last_ring) > Int(ring)
  tunnels = if is_outward { ring.outward().tunnels() } else { ring.tunnels() }
  tunnel = tunnels.snap(there.angle)
  mouth = Polar { radius: mouth_radius(ring, is_outward), angle: tunnel }
  past_mouth = (here.radius - mouth.radius) * (if is_outward { 1 } else { -1 })
  if turn_between(here.angle, tunnel).abs() * here.radius < 1.5 and past_mouth > -stride {
    return direction(tunnel) * (here.radius + (if is_outward { stride } else { -stride }))
  }

  if is_in_sight(here, mouth, ring) {
    direction(tunnel) * mouth.radius
  } else {
    around(here, tunnel, ring)
  }
}

// The radius from which she turns into a tunnel.
fn mouth_radius(ring: Ring, is_outward: Bool) -> F32 {
  ring.middle + (ring.half_width - 1) * (if is_outward { 1 } else { -1 })
}

// Whether she can make straight for a place in her own ring.
fn is_in_sight(here: Polar, there: Polar, ring: Ring) -> Bool {
  apart = turn_between(here.angle, there.angle).abs()
  match ring {
    :royal => true
    :meadow => apart < to_horizon(here) + to_horizon(there) + 0.1
    else => turn_between(ring.room_spokes().snap(here.angle), ring.room_spokes().snap(there.angle))
        .abs()
      < 0.01
  }
}

// How far around the nest she can see from a place in the meadow, as an angle.
fn to_horizon(place: Polar) -> F32 { min(nest.rim / place.radius, 1).acos() }

// One stride around a ring, toward an angle.
fn around(here: Polar, angle: F32, ring: Ring) -> Vec2 {
  // Chambers open into each other at the middle of the ring, but the meadow has no such narrows.
  lane = if ring == :meadow { clamp(here.radius - 1, nest.rim + 3, 1000) } else { ring.middle }
  direction(here.angle + sign(turn_between(here.angle, angle)) * stride / lane) * lane
}
