import random
import shading { vec2 }
import ../rules/colony { Chore, Kind, RoomId }
import ../rules/habits { Habit, Habits }

const gallery = Site { room: 7, job: :building }
const cradles = Site { room: 1, job: :nursing }

// One worker, whose thresholds are all 40, and eight chores in the middle of each of these sites.
fn colony_with(sites: [Site]) -> Colony {
  var colony = Colony()
  colony.add_worker(Habits.new(_ => Habit(40, 300)))
  for site in sites {
    for _ in 0..8 {
      colony.add_chore(site, Chore { spot: nest.room_center(site.room) })
    }
  }

  colony
}

// The site that she goes to work at, if she looks for work from here.
fn choice(at: Vec2, sites: [Site], age: F32 = 20) -> Site? {
  var rng = random.new(1), colony = colony_with(sites)
  var ant = Ant.new(edit rng, 1, at, age)
  _ = act(edit ant, 0, edit colony, sites, edit rng, 0.1, true)
  colony.workers[0].task?.site
}

// Eight clods make a need of 45 at seven paces, and of just her threshold at eight.
test "she takes a job from seven whole paces away, and not from eight" {
  (center, way) = (nest.room_center(gallery.room), direction(F32(each(0..6))))
  expect choice(center + way * 7.9, [gallery]) == gallery
  expect choice(center + way * 8.1, [gallery]) is none
}

test "of two needs that would move her, she answers the stronger, whatever her age" {
  (center, age) = (nest.room_center(gallery.room), F32(each(0, 30, 60)))
  sites: List<Site> = if each(true, false) { [gallery, cradles] } else { [cradles, gallery] }
  expect choice(center, sites, age: age) == gallery
  expect choice(center + vec2(0, 4), sites, age: age) == cradles
}

// ## A whole chore

// How long she stood by the chore, and where she was when she had finished it.
data Errand { seconds_still: F32, ant: Ant, deed: Deed }

fn run_errand(site: Site, kind: Kind, seed: u8) -> Errand {
  var rng = random.new(seed), colony = colony_with([]), seconds_still: F32 = 0
  spot = nest.random_spot(edit rng, site.room)
  for _ in 0..8 { colony.add_chore(site, Chore { spot, kind }) }
  var ant = Ant.new(edit rng, 1, nest.room_center(site.room), 20)
  for _ in 0..600 {
    from = ant.body.at
    if act(edit ant, 0, edit colony, [site], edit rng, 0.1, true) is some(deed) {
      expect (deed.at - ant.body.at).length() < 1.1 and colony.backlog(site).size == 7
      return Errand { seconds_still, ant, deed }
    }

    expect colony.backlog(site).size == 8
    if ant.body.at == from and (from - spot).length() < 1.1 { seconds_still += 0.1 }
  }

  panic("she hasn't finished in a minute")
}

fn room_of(ring: Ring, seed: u8) -> RoomId { ring.first_room + Int(seed) % ring.rooms }

test "a larva is fed where it lies" (seed: u8) {
  errand = run_errand(Site { room: room_of(:nursery, seed), job: :nursing }, :feed(0), seed)
  expect errand.deed.at == errand.deed.task.chore.spot and 1.4 < errand.seconds_still < 3.2
}

test "a clod is dug up and pressed into a wall of the galleries" (seed: u8) {
  errand = run_errand(Site { room: room_of(:galleries, seed), job: :building }, :ordinary, seed)
  place = polar(errand.deed.at)
  expect nest.ring_at(place.radius) == :galleries and 1.3 < errand.seconds_still < 2.9
  expect (place.radius - Ring.galleries.middle).abs() > 2
}

test "rubble from any chamber is dumped outside" (seed: u8) {
  room = room_of(each(Ring.royal, :nursery, :galleries, :granary), seed)
  expect run_errand(Site { room, job: :building }, :rubble, seed).deed.at.length() > nest.rim + 1
}

test "a seed is chewed for some seconds, and its bread is stacked by the inner wall" (seed: u8) {
  errand = run_errand(Site { room: room_of(:granary, seed), job: :milling }, :ordinary, seed)
  expect Ring.granary.start < errand.deed.at.length() < Ring.granary.middle - 2
  expect 4.8 < errand.seconds_still < 9.4
}

test "a seed that's found anywhere is brought to the granary" (room: RoomId, seed: u8) {
  errand = run_errand(Site { room, job: :foraging }, :ordinary, seed)
  expect nest.ring_at(errand.deed.at.length()) == :granary and errand.ant.has_foraged
}

test "she keeps a job's color for seven seconds after finishing" {
  var rng = random.new(1), colony = colony_with([]), ant = run_errand(gallery, :ordinary, 1).ant
  for tenths in 1..=80 {
    _ = act(edit ant, 0, edit colony, [], edit rng, 0.1, true)
    if tenths != 70 { expect (ant.occupation == :building) == (tenths < 70) }
  }
}

test "the longer she has had nothing to do, the less often she looks for work" (seed: u8) {
  var rng = random.new(seed), colony = colony_with([]), idle_for: F32 = 0
  var ant = Ant.new(edit rng, 1, nest.room_center(gallery.room), 20)
  while idle_for < 60 {
    is_looking = ant.next_sniff <= 0.1
    _ = act(edit ant, 0, edit colony, [], edit rng, 0.1, true)
    idle_for += 0.1
    if is_looking and idle_for < 2 { expect 0.5 <= ant.next_sniff <= 2.1 }
    if is_looking and idle_for > 15.1 { expect 2 <= ant.next_sniff <= 6 }
  }
}
