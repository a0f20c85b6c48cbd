// The work that turns up by itself: clods in the galleries, and seeds in the meadow.
part of world

const clods_a_second = 19.0
const seeds_a_second = 9.0

// The weather adds nothing to a site that has this much waiting near its middle.
const most_neglect = 25

// The galleries crumble, and seeds fall in the meadow.
fn World.weather(edit self, seconds: F32) {
  claim @has_stored_nothing_in_rubble(old self)

  for _ in 0..times(edit @rng, clods_a_second * seconds) { @litter(:galleries, :building) }
  for _ in 0..times(edit @rng, seeds_a_second * seconds) { @litter(:meadow, :foraging) }
}

fn World.litter(edit self, ring: Ring, job: Job) {
  proved require job != :nursing

  room = ring.random_room(edit @rng)
  if @is_neglected(Site { room, job }) { return }
  @add_chore(job, nest.random_spot(edit @rng, room))
}

// A far heap isn't neglect. It needs seeds to fall nearer home, which draw its need in to where the
// foragers are. And since those have to wait behind it, each far seed makes room for one more.
fn World.is_neglected(self, site: Site) -> Bool {
  (waiting, center) = (@colony.backlog(site).waiting, nest.room_center(site.room))
  far = waiting.count(chore => (chore.spot - center).length() > nest.room_radius)
  near = waiting.size - far
  near >= most_neglect + far
}
