import shading { vec2 }
import ../life/counting { working_at }
import ../life/world { World, are_same }
import ../tools { Tool }
import ./record { most_young_again, outcome }

const frame = Tick { seconds: 0.05, world_seconds: 0.05 }

fn fresh_trial() -> Lab {
  var lab = Lab(Subject(World.new(1)))
  lab.start_trial()
  lab
}

fn trial_of(lab: Lab) -> read Trial { lab.trial else panic("there's no trial") }

fn run_seconds(edit lab: Lab, seconds: Int) {
  for _ in 0..seconds * 20 { lab.advance(frame) }
}

fn run_days(edit lab: Lab, days: Int) { run_seconds(edit lab, days * 6) }

fn acts(lab: Lab) -> List<Act> { trial_of(lab).record.marks.map(mark => mark.act) }

test "left alone with ants in the dish and a chamber buried, the nests stay the same for 30 days" {
  set_time_limit(4m)
  var world = World.new(1)
  world.scoop(ant => 100 <= ant.serial < 140)
  world.collapse(9)
  var lab = Lab(Subject(world)), frames = 0
  lab.start_trial()
  expect trial_of(lab).twin.world.captives.size == 40 and trial_of(lab).twin.world.is_buried(9)

  // The frames are uneven, and take turns at being paused, plain and fast.
  while trial_of(lab).record.nest.size <= 120 {
    frames += 1
    (seconds, pace) = (F32(frames % 13 + 1) / 60, [0, 1, 4][frames / 20 % 3])
    lab.advance(Tick { seconds, world_seconds: seconds * F32(pace) })
    if frames % 50 == 0 { lab.swap_shown() }
    expect are_same(lab.nest.world, trial_of(lab).twin.world)
  }

  expect acts(lab) == [] and trial_of(lab).record.nest == trial_of(lab).record.twin
  expect lab.nest.history == trial_of(lab).twin.history
}

test "a nest heals from a scoop in days, and from a collapse on the next try in a week or more" {
  set_time_limit(4m)
  var lab = fresh_trial(), alone = World.new(1)
  lab.meddle(:scoop_nurses)
  run_days(edit lab, 15)
  for _ in 0..15 * 120 { alone.run(frame.world_seconds) }
  first = copy trial_of(lab).record
  expect outcome(first.nest) is :healed(8..=16) and most_young_again(first.nest) > 80
  expect outcome(first.twin) == :never_broke and most_young_again(first.twin) < 10
  expect are_same(trial_of(lab).twin.world, alone) and acts(lab) == [:used(:scoop)]

  lab.try_again()
  expect are_same(lab.nest.world, World.new(1)) and are_same(trial_of(lab).twin.world, World.new(1))
  expect lab.nest.history == [] and acts(lab) == []

  for _ in 0..2 { lab.meddle(:touch(:collapse, vec2(-14.2, 0), :tap)) }
  run_days(edit lab, 15)
  expect outcome(trial_of(lab).record.nest) is :healed(24..=40)
  expect trial_of(lab).previous == first.nest and acts(lab) == [:used(:collapse)]
}

test "README.md's example stays within its ranges, however soon it's begun" {
  set_time_limit(4m)
  var lab = Lab(Subject(World.new(1)))
  run_seconds(edit lab, each(0, 7, 15))
  lab.start_trial()
  lab.meddle(:scoop_nurses)
  expect 180 <= lab.nest.world.captives.size <= 220
  run_seconds(edit lab, 15)
  expect lab.nest.census.news() == :young_again and 90 <= lab.nest.census.young_again <= 170

  run_seconds(edit lab, 25)
  record = copy trial_of(lab).record
  expect outcome(record.nest) is :healed(8..=14) and 90 <= most_young_again(record.nest) <= 170
  expect outcome(record.twin) == :never_broke and most_young_again(record.twin) < 3
  run_seconds(edit lab, 50)
  expect lab.nest.census.young_again < 15
}

test "without drift the foragers die out, and they come back once the trial has ended" {
  set_time_limit(4m)
  var lab = fresh_trial()
  lab.flip(:drift)
  run_days(edit lab, 50)
  expect working_at(lab.nest.world, :foraging) < 30
  expect working_at(trial_of(lab).twin.world, :foraging) > 100
  expect outcome(trial_of(lab).record.nest) == :not_healed and lab.nest.census.news() != :settled
  expect acts(lab) == [:flipped(:drift, false)]

  ended = copy lab.nest.world
  lab.swap_shown()
  lab.end_trial()
  expect are_same(lab.shown().world, ended) and lab.switches() == Switches {}
  run_days(edit lab, 10)
  expect working_at(lab.nest.world, :foraging) > 60
}

test "with Practice off, no threshold falls in the nest, while they do in the twin" {
  var lab = fresh_trial()
  lab.flip(:practice)
  run_days(edit lab, 3)
  keen = [lab.nest.world, trial_of(lab).twin.world].map(
    world => world.colony.workers.count(worker => worker.habits.threshold(:building) == 27)
  )
  expect keen[0] == 0 and keen[1] > 10
}

test "ants who were in the dish at the start are put back in just the viewer's nest, on each try" {
  var world = World.new(1)
  idlers = world.ants.filter(ant => ant.doing == :idling)[..20].list()
  world.scoop(ant => idlers.has(ant))
  var lab = Lab(Subject(world))
  lab.start_trial()
  for _ in 0..2 {
    lab.swap_shown()
    lab.meddle(:put_back)
    expect are_same(lab.nest.world, world) and acts(lab) == []

    lab.swap_shown()
    for _ in 0..2 { lab.meddle(:put_back) }
    expect lab.nest.world.captives.is_empty() and acts(lab) == [:put_back]
    expect are_same(trial_of(lab).twin.world, world) and world.captives.size == 20
    for was in idlers {
      expect lab.nest.world.ants.any(ant => (ant.serial, ant.body.at) == (was.serial, was.body.at))
    }

    run_days(edit lab, 1)
    lab.try_again()
  }
}

test "the rings never break if every nurse is scooped and put straight back" {
  set_time_limit(4m)
  var lab = fresh_trial()
  lab.meddle(:scoop_nurses)
  lab.meddle(:put_back)
  run_days(edit lab, 6)
  expect outcome(trial_of(lab).record.nest) == :never_broke
}

type Step =
  | tap(Tool, i8, i8)
  | drag(Tool, i8, i8)
  | scoop_nurses
  | pour_all
  | put_back
  | flip(Switch)
  | swap
  | wait(u8)
  | start
  | again
  | end

type Steps = List<Step> where it.size <= 16

// `alone` is a nest that has only had the frames since the start, and `marks` counts what changed.
test "whatever the viewer does, the twin is a nest left alone, and each change makes a mark" (
  steps: Steps,
) {
  set_time_limit(4m)
  var lab = fresh_trial(), start = copy lab.nest.world, alone = copy lab.nest.world, marks = 0
  for step in steps {
    (before, had_trial, was_twin) = (copy lab.nest.world, lab.trial is not none, lab.shows_twin())
    match step {
      :tap(tool, x, y) => lab.meddle(:touch(tool, vec2(F32(x), F32(y)) * 0.4, :tap))
      :drag(tool, x, y) => {
        lab.begin_drag()
        for k in 0..5 {
          lab.meddle(:touch(tool, vec2(F32(x), F32(y)) * (F32(k) / 10), :dab))
        }
      }
      :scoop_nurses => lab.meddle(:scoop_nurses)
      :pour_all => lab.meddle(:pour_all(vec2(53, 0)))
      :put_back => lab.meddle(:put_back)
      :flip(switch) => lab.flip(switch)
      :swap => lab.swap_shown()
      :wait(length) => {
        seconds = F32(length) / 255
        lab.advance(Tick { seconds, world_seconds: seconds })
        alone.lift_captives(seconds)
        alone.run(seconds)
      }
      :start => lab.start_trial()
      :again => lab.try_again()
      :end => lab.end_trial()
    }

    has_changed = not are_same(lab.nest.world, before)
    match step {
      :tap(_, _, _) | :drag(_, _, _) | :scoop_nurses | :pour_all | :put_back => {
        expect not (was_twin and has_changed)
        if has_changed { marks += 1 }
      }
      :wait(_) => {}
      :again if had_trial => {
        expect are_same(lab.nest.world, start)
        (alone, marks) = (copy start, 0)
      }
      else => {
        expect not has_changed
        if step is :flip(_) { marks += 1 }
        if step == :start and not had_trial {
          (start, alone, marks) = (copy before, copy before, 0)
        }
      }
    }

    if lab.trial is some(trial) {
      expect are_same(trial.twin.world, alone) and trial.record.marks.size == marks
    }
  }
}
