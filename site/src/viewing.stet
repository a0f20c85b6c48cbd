// Where the viewer is looking, and which ant they're watching.
import page
import shading { Vec2, exp, vec2 }
import ./art/lens { Lens, Patch, bend, most_zoom }
import ./life/ant { Ant }
import ./life/portrait
import ./session

// The lens stays where it was put, glides back to the whole nest, or follows the watched ant.
type Aim = still | whole | following(zoom: F32)

pub var lens = Lens {}
var aim = Aim.still

// The serial number of the ant who's being watched.
pub var watched: Int? = none

// The style sheet decides where the nest and the dish go, by placing an element for each.
pub fn patch_of(selector: Str) -> Patch {
  box = page.rect(selector) else return Patch {}
  Patch.of(vec2(F32(box.x), F32(box.y)), vec2(F32(box.width), F32(box.height)))
}

pub fn resize(window: Vec2) { (@lens.window, @lens.stage) = (window, patch_of("#stage")) }

pub fn glide(seconds: F32) {
  share = 1 - exp(seconds * -3)
  match @aim {
    :still => {}
    :whole => @lens.approach(Vec2.zero(), 1, share)
    :following(zoom) => {
      // While she's out of the nest, the lens waits where it is.
      center = watched_ant().map(ant => bend(ant.body.at)) else @lens.center
      @lens.approach(center, zoom, share)
    }
  }
}

// Follows a drag or a pinch, which has moved by `shift` to `point`.
pub fn pan(point: Vec2, shift: Vec2, scale: F32) {
  @aim = :still
  @lens.follow(point, shift, scale)
}

// Zooming doesn't lose the ant who's being followed.
pub fn zoom(point: Vec2, scale: F32) {
  if @aim is :following(zoom) {
    @aim = :following((zoom * scale).clamp(1, most_zoom))
  } else {
    pan(point, Vec2.zero(), scale)
  }
}

pub fn show_whole() { @aim = :whole }

// ## Watching

// It's none unless she's in the nest.
pub fn watched_ant() -> Ant? {
  session.lab.shown().world.ants.first_where(ant => ant.serial == @watched)
}

fn watch(ant: Ant) {
  (@watched, @aim) = (ant.serial, :following(max(@lens.zoom, 3)))
}

pub fn watch_near(place: Vec2) {
  nearest = session.lab.shown().world.ants.min_by(ant => (ant.body.at - place).length()) else return
  if (nearest.body.at - place).length() < 5 { watch(nearest) }
}

pub fn watch_someone() {
  choices = portrait.worth_watching(session.lab.shown().world.ants)
  if not choices.is_empty() { watch(choices[Random.below(choices.size)]) }
}

pub fn stop_watching() { (@watched, @aim) = (none, :whole) }

// This comes before another nest is shown, where her serial may be someone else's. The lens stays.
pub fn let_newcomer_go() {
  if @watched is some(serial) and session.lab.is_newcomer(serial) {
    @watched = none
    if @aim is :following(_) { @aim = :still }
  }
}
