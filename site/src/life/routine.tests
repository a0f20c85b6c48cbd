import random
import shading { vec2 }
import ../rules/colony { Chore }
import ../rules/habits { Habit, Habits }

const gallery = Site { room: 7, job: :building }
const cradles = Site { room: 1, job: :nursing }

// One worker, whose thresholds are all 40, and eight chores in the middle of each of these sites.
fn colony_with(sites: [Site]) -> Colony {
  var colony = Colony()
  colony.add_worker(Habits.new(_ => Habit(40, 300)))
  for site in sites {
    for _ in 0..8 {
      colony.add_chore(site, Chore { spot: nest.room_center(site.room) })
    }
  }

  colony
}

// The site that she goes to work at, if she looks for work from here.
fn choice(at: Vec2, sites: [Site], age: F32 = 20) -> Site? {
  var rng = random.new(1), colony = colony_with(sites)
  var ant = Ant.new(edit rng, 1, at, age)
  _ = act(edit ant, 0, edit colony, sites.map(site => Call(site)), edit rng, 0.1)
  colony.workers[0].task?.site
}

// Eight clods make a need of 45 at seven paces, and of just her threshold at eight.
test "she takes a job from seven whole paces away, and not from eight" {
  (center, way) = (nest.room_center(gallery.room), direction(F32(each(0..6))))
  expect choice(center + way * 7.9, [gallery]) == gallery
  expect choice(center + way * 8.1, [gallery]) is none
}

test "of two needs that would move her, she answers the stronger, whatever her age" {
  (center, age) = (nest.room_center(gallery.room), F32(each(0, 30, 60)))
  sites: List<Site> = if each(true, false) { [gallery, cradles] } else { [cradles, gallery] }
  expect choice(center, sites, age: age) == gallery
  expect choice(center + vec2(0, 4), sites, age: age) == cradles
}
