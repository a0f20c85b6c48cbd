import random
import shading { vec2 }

fn crew(count: Int, occupation: Job?, radius: F32) -> List<Ant> {
  var rng = random.new(1)
  List.filled(count, Ant { ..Ant.new(edit rng, 1, vec2(0, radius), 20), occupation })
}

// A hundred in each job but foraging, and each of them in her own ring.
fn indoor_crews() -> List<Ant> {
  crew(100, :nursing, 14) + crew(100, :building, 27) + crew(100, :milling, 37)
}

test "with 100 ants in each job, the rings are whole if 300 are in place, and broken if 299 are" {
  var ants = indoor_crews() + crew(100, :foraging, 37) + crew(50, none, 53)
  expect Rings.of(ants).order() == 0.75 and not Rings.of(ants).are_broken()

  ants[0].body.at = vec2(0, 27)
  expect Rings.of(ants).order() == 0.7475 and Rings.of(ants).are_broken()
}

test "with only 29 in a job the rings are broken, even if everyone is in place" {
  (scarce, count) = (each(Job.nursing, :building, :milling, :foraging), each(29, 30))
  radii: [F32; 4] = [14, 27, 37, 53]
  rings = Rings.of(
    Job.all.flat_map(job => crew(if job == scarce { count } else { 100 }, job, radii[Int(job)]))
  )
  expect rings.order() == 1 and rings.are_broken() == (count == 29)
}

test "the queen's room counts as nursery, and the meadow goes on for ever" {
  expect Rings.of(crew(1, :nursing, 0) + crew(1, :foraging, 100)).order() == 1
  expect Rings.of(crew(1, :building, 0)).order() == 0
}

test "a nest where nobody has an occupation has an order of 0, and is broken" {
  rings = Rings.of(crew(each(0, 200), none, 14))
  expect rings.order() == 0 and rings.are_broken()
}
