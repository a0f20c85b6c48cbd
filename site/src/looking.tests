// Helpers for the tests that look at the picture.
import shading { Vec2, direction }
import test_tabs { BrowserTab, TestColor, css, wait }
import ./art/lens { bend }
import ./art/props
import ./driving { point_of }
import ./life/ant { Ant }
import ./life/world { World }
import ./rules/jobs { Job }

pub fn color_under(tab: BrowserTab, point: Vec2) -> TestColor {
  tab.color_at(css("canvas"), F64(point.x), F64(point.y))
}

pub fn color_at(tab: BrowserTab, place: Vec2) -> TestColor {
  color_under(tab, point_of(tab, place))
}

// The tests' GPU is slow, so a tab only draws when it's asked to.
pub fn draw_once(tab: BrowserTab) {
  tab.set_gpu_drawing(true)
  wait(260ms)
  tab.set_gpu_drawing(false)
}

// The job whose color this is, judged by which channels lead.
pub fn job_of(color: TestColor) -> Job? {
  (r, g, b) = (color.r, color.g, color.b)
  if max(max(r, g), b) < 130 { return none }
  if r > b + 30 and b > g + 10 { return :nursing }
  if g > b + 10 and b > r + 40 { return :building }
  if r > g + 20 and g > b + 40 { return :milling }
  if b > g + 30 and g > r + 10 { :foraging } else { none }
}

// An ant who has had this occupation for a while, and has nobody on top of her.
pub fn loner(world: World, job: Job?) -> Ant {
  world.ants.first_where(ant => {
    ant.occupation == job
      and ant.age > 3
      and ant.career.all(stint => stint.day < ant.age - 0.5)
      and world.ants.count(other => (other.body.at - ant.body.at).length() < 1.9) == 1
  }) else panic("every such ant is in a crowd")
}

pub fn abdomen(ant: Ant) -> Vec2 { ant.body.at - direction(ant.body.heading) * 0.5 }

// The first of these places that no ant is standing on, and no second thing lies across.
pub fn uncovered(world: World, places: [Vec2]) -> Vec2 {
  things = props.all(world)
  clear = places.first_where(at => {
    world.ants.all(ant => (ant.body.at - at).length() > 1.4)
      and things.count(thing => (thing.at - bend(at)).length() < 0.9) <= 1
  })

  clear else panic("ants cover them all")
}
