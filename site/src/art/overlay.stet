// What belongs to the viewer and not to the nest: the dish, and the rings around the pointer and a
// watched ant.
import math { pi }
import shading { Vec2, black, mix, rgb, sin, smoothstep, white }
import ../life/ant { Ant }
import ../life/dish { Captive }
import ./figure { Figure }
import ./halo { Halo }
import ./lens { Lens, Patch, bend }

pub data Cursor { at: Vec2, radius: F32 }

pub data Overlay { dish: Patch, cursor: Cursor?, watched: Ant? }

pub fn Overlay.halos(self, lens: Lens) -> List<Halo> {
  (center, radius) = (lens.drawn_under(@dish.center), @dish.size / 2 * lens.pixel())
  var halos =
    [Halo.disc(center, radius, lens.pixel(), rgb(0.008, 0.012, 0.014).opaque() * 0.985)].list()

  // A watched ant is drawn again on a dark disc, so that she isn't lost in a crowd.
  if @watched is some(ant) {
    halos.push(Halo.disc(bend(ant.body.at), 2.2, lens.pixel(), black.opaque() * 0.72))
    halos.push(Halo.ring(bend(ant.body.at), 2.2, lens.pixel() * 2.5, white.opaque()))
  }

  if @cursor is some(cursor) {
    halos.push(Halo.disc(bend(cursor.at), cursor.radius, lens.pixel(), white.opaque() * 0.012))
    halos.push(Halo.ring(bend(cursor.at), cursor.radius, lens.pixel() * 1.5, white.opaque() * 0.7))
  }

  halos
}

pub fn Overlay.figures(self, captives: [Captive], lens: Lens) -> List<Figure> {
  var figures = captives.map(captive => @figure_of(captive, lens))
  if @watched is some(ant) { figures.push(figure.of(ant)) }
  figures
}

// The dish stays the same size however far the viewer zooms. An ant who has just been scooped is
// still on her way there, and looks larger at the top of her flight.
fn Overlay.figure_of(self, captive: Captive, lens: Lens) -> Figure {
  scale = @dish.size / 2 * lens.pixel() / dish.radius
  flown = smoothstep(0, 1, captive.flight)
  seat = lens.drawn_under(@dish.center) + captive.ant.body.at * scale
  var flying = figure.of(captive.ant)
  flying.at = bend(captive.from).mix(seat, flown)
  flying.size *= mix(1, scale, flown) * (1 + sin(flown * pi) * 0.9)
  flying
}
