// The queen lays, the brood grow and hatch, and the old die.
part of world

fn World.raise_brood(edit self, seconds: F32) {
  claim @has_stored_nothing_in_rubble(old self)

  laying_rate = brood.laying_rate(@loaves_for_queen())
  for cradle in 0..@cradles.size {
    spot = @cradles[cradle].at
    if @cradles[cradle].cries(edit @rng, seconds) {
      @colony.add_chore(@cradles[cradle].site(), Chore { spot, since: @time, kind: :feed(cradle) })
    }

    if @cradles[cradle].grow(seconds) {
      @add_ant(spot, 0, :nursing)
      @traces.push(Trace { kind: :hatching, at: spot })
    }

    if @cradles[cradle].growth is none and @rng.chance(laying_rate * seconds) {
      @cradles[cradle].growth = 0
    }
  }
}

// No bread reaches a buried queen, though she never stops laying altogether.
fn World.loaves_for_queen(self) -> Int {
  if @is_buried(Ring.royal.first_room) { 0 } else { @loaves() }
}

fn World.loaves(self) -> Int { @traces.count(trace => trace.kind == :loaf) }

fn World.bury_the_old(edit self) {
  claim @has_stored_nothing_in_rubble(old self)

  for id in reverse 0..@ants.size {
    if @ants[id].age < @ants[id].lifespan { continue }
    dead = @remove_ant(id)
    @traces.push(Trace { kind: :remains, at: dead.body.at })
  }
}
