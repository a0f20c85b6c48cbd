import shading { direction, vec2 }
import test_tabs { css }
import ../driving { open_paused, run_fast, tap }
import ../life/nest
import ../looking { color_at, draw_once, uncovered }
import ../tools { Tool }

test "ripples end where the need that an ant feels has fallen to a typical threshold" {
  range = carries(:building, 2000).round().to_int_clamped(0, 999)
  expect 70 < jobs.need(:building, 200, range) < 80
  expect carries(:nursing, 100) == 0
}

test "a heap on the line between two rooms sends both rooms' ripples from where it lies" {
  var world = World.new(1)
  heap = vec2(51.2, 13.7)
  world.spill(heap, 120)
  calls = world.calls().filter(site => site.job == :foraging and site.room is 37 | 38)
  halos = calls.flat_map(site => ripples(world, site))
  expect halos.size == 4
  for halo in halos { expect (lens.unbend(halo.at) - heap).length() < 6 }
}

test "a spill sends out blue ripples" with test_tabs {
  set_time_limit(8m)
  var world = World.new(1)
  heap = nest.room_center(40)
  Tool.spill.apply(edit world, heap, :tap)
  call = world.calls().first_where(site => site.room == 40) else panic("the spill makes no call")

  // The wider ripple is clear of the seeds themselves.
  ripple = ripples(world, call).max_by(halo => halo.outer) else panic("it has no ripples")
  crest = lens.unbend(ripple.at + vec2(ripple.outer, 0))

  tab = open_paused()
  before = color_at(tab, crest)
  tab.click("Spill")
  tap(tab, heap)
  tab.hover("Spill")
  draw_once(tab)
  after = color_at(tab, crest)
  expect after.b - before.b > 15 and after.b - before.b > after.r - before.r
}

test "a veteran who nurses again wears a ring" with test_tabs {
  set_time_limit(8m)
  tab = open_paused()
  tab.press("n")
  run_fast(tab, 12)
  draw_once(tab)

  // The page has drawn 12 frames, each a second long in the world.
  var world = World.new(1)
  world.scoop(ant => ant.occupation == :nursing)
  for _ in 0..12 { world.run(1) }
  veterans = world.ants.filter(ant => ant.is_young_again())
  expect tab.texts(css(".news"))
    == ["{veterans.size} old foragers have grown young again. Follow one"]

  alone = veterans.first_where(
    veteran => world.ants.count(ant => (ant.body.at - veteran.body.at).length() < 3) == 1
  ) else panic("they're all in crowds")
  for angle in 0..3 {
    ring = color_at(tab, lens.unbend(bend(alone.body.at) + direction(F32(angle * 2)) * 1.35))
    expect ring.b > 150 and ring.b > ring.r
  }
}

test "a hatching makes a pale ring, and the dead lie gray on the ground" with test_tabs {
  set_time_limit(8m)
  (tab, world) = (open_paused(), World.new(1))
  hatching =
    world.traces.last_where(trace => trace.kind == :hatching) else panic("none has hatched")
  halo = of_trace(hatching) else panic("it has no ring")
  for angle in 0..3 {
    expect color_at(tab, lens.unbend(halo.at + direction(F32(angle * 2)) * halo.outer)).g > 90
  }

  dead = world.traces.filter(trace => trace.kind == :remains and trace.left > 0.5)
  body = color_at(tab, uncovered(world, dead.map(trace => trace.at)))
  expect body.r > 45 and body.b > body.r and body.b < body.r + 30
}

test "a collapse raises a cloud of dust, which hides the rubble" with test_tabs {
  set_time_limit(8m)
  var world = World.new(1)
  world.collapse(0)
  puffs = world.traces.filter(trace => trace.kind == :dust).map(trace => trace.at)
  thickest = puffs.max_by(at => puffs.count(other => (other - at).length() < 2))
    else panic("there's no dust")

  tab = open_paused()
  tab.click("Collapse")
  tap(tab, nest.room_center(0))
  tab.hover("Collapse")
  draw_once(tab)
  dust = color_at(tab, thickest)
  expect (dust.r - 149).abs() < 12 and (dust.g - 126).abs() < 12 and (dust.b - 105).abs() < 12
}
