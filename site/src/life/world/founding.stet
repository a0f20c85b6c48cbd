// How a world begins.
part of world

// The world opens on this many ants, with this much work already waiting, and after they have had
// some seconds to settle in.
const founders = 720
const oldest_founder: F32 = 58
const seeds_stored = 200
const seeds_fallen = 120
const settling_seconds: F32 = 15

// A colony that has been going for some time, with ants of every age.
pub fn World.new(seed: Int) -> World {
  var rng = random.new(seed)
  var world = World { cradles: brood.cradles(edit rng), rng }
  for k in 0..founders { world.add_founder(F32(k) / founders * oldest_founder) }
  for _ in 0..seeds_stored { world.litter(:granary, :milling) }
  for _ in 0..seeds_fallen { world.litter(:meadow, :foraging) }
  world.run(settling_seconds)
  world
}

fn World.add_founder(edit self, age: F32) {
  ring = nest.ring_at(ant.haunt_at(age))
  at = nest.random_spot(edit @rng, ring.random_room(edit @rng))
  @add_ant(at, age, ant.usual_job(ring))
  @ants[@ants.size - 1].invent_past()
}
