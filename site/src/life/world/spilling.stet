// The seeds that the viewer spills.
part of world

// The viewer can spill no more seeds in a room that has this many waiting.
const most_spilled = 500

pub fn World.spill(edit self, at: Vec2, count: Int) -> ignorable Bool {
  claim result == not identical(self, old self)

  var rng = @rng, has_spilled = false
  for _ in 0..count {
    spread = between(edit rng, 2, 5.5)
    spot = nest.on_floor(scatter(edit rng, at, spread))
    if not @has_space_for_seeds(nest.room_at(spot)) { continue }
    @add_chore(:foraging, spot)
    has_spilled = true
  }

  // A spill that adds no seed uses up none of the nest's luck, or it would part from its twin.
  if has_spilled { @rng = rng }
  has_spilled
}

pub fn World.has_space_for_seeds(self, room: RoomId) -> Bool {
  @colony.backlog(Site { room, job: :foraging }).waiting.size < most_spilled
}
