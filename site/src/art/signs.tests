import shading { direction, vec2 }
import test_tabs { css, wait }
import ../life/nest
import ../looking { color_at, draw_once, open_paused, tap }
import ../tools { Tool }

test "ripples end where the need that an ant feels has fallen to a typical threshold" {
  range = carries(:building, 2000).round().to_int_clamped(0, 999)
  expect 70 < jobs.need(:building, 200, range) < 80
  expect carries(:nursing, 100) == 0
}

test "a spill sends out blue ripples" with test_tabs {
  set_time_limit(8m)
  var world = World.new(1)
  heap = nest.room_center(40)
  Tool.spill.apply(edit world, heap, :tap)
  call =
    world.calls().first_where(call => call.site.room == 40) else panic("the spill makes no call")

  // The wider ripple is clear of the seeds themselves.
  ripple = ripples(world, call).max_by(halo => halo.outer) else panic("it has no ripples")
  crest = lens.unbend(ripple.at + vec2(ripple.outer, 0))

  tab = open_paused()
  before = color_at(tab, crest)
  tab.click("Spill")
  tap(tab, heap)
  tab.hover("Spill")
  draw_once(tab)
  after = color_at(tab, crest)
  expect after.b - before.b > 15 and after.b - before.b > after.r - before.r
}

test "a veteran who nurses again wears a ring" with test_tabs {
  set_time_limit(8m)
  tab = open_paused()
  for key in ["n", "f", "p"] { tab.press(key) }
  wait(3s)
  tab.press("p")
  draw_once(tab)

  // The page has drawn 12 frames, each a second long in the world.
  var world = World.new(1)
  world.scoop(ant => ant.occupation == :nursing)
  for _ in 0..12 { world.run(1) }
  veterans = world.ants.filter(ant => ant.is_young_again())
  expect tab.texts(css(".news"))
    == ["{veterans.size} old foragers have grown young again. Follow one"]

  alone = veterans.first_where(
    veteran => world.ants.count(ant => (ant.body.at - veteran.body.at).length() < 3) == 1
  ) else panic("they're all in crowds")
  for angle in 0..3 {
    ring = color_at(tab, lens.unbend(bend(alone.body.at) + direction(F32(angle * 2)) * 1.35))
    expect ring.b > 150 and ring.b > ring.r
  }
}
