// What the viewer can do to a nest: the pointer's tools, and the acts that have a button or a key.
import shading { Vec2 }
import ./life/nest
import ./life/world { World }

// `reach` is the radius of the ring that's drawn around the pointer.
pub table Tool | label: Str | key: Str | reach: F32 | hint: Str {
  scoop        | "Scoop"    | "1"      | 6.5        | "Drag through the nest to lift ants into the dish."
  pour         | "Pour"     | "2"      | 4          | "Tap or drag to put the dish's ants back, wherever you like."
  spill        | "Spill"    | "3"      | 5          | "Tap or drag to spill seeds, outside the nest or in it."
  collapse     | "Collapse" | "4"      | 6          | "Tap a chamber to bring its roof down."
  watch        | "Watch"    | "5"      | 2          | "Tap an ant to follow her life, or drag to look around."
}

// Nothing is put farther out than this, however wide the window is.
const farthest: F32 = 100

// A drag is passed on as a dab for each unit of its length.
pub type Touch = tap | dab

// Returns whether it changed anything.
pub fn Tool.apply(self, edit world: World, place: Vec2, touch: Touch) -> ignorable Bool {
  claim result == not identical(world, old world)

  // A scoop takes just the ants who are inside its ring.
  claim if self == :scoop {
    (every ant in world.ants { not ((ant.body.at - place).length() < @reach) })
      and world.captives.size
        == old world.captives.size
          + (old world.ants).count(ant => (ant.body.at - place).length() < @reach)
  }

  landing = place * (farthest / max(place.length(), farthest))
  match self {
    :scoop => world.scoop(ant => (ant.body.at - place).length() < @reach)
    :pour => world.pour(landing, if touch == :tap { 40 } else { 3 })
    :spill => world.spill(landing, if touch == :tap { 120 } else { 6 })
    :collapse => touch == :tap and world.collapse(nest.room_at(place))
    :watch => false
  }
}

// Everything that the viewer can do to a nest, by pointer, button or key.
pub type Meddling = touch(Tool, Vec2, Touch) | scoop_nurses | pour_all(Vec2) | put_back

// Returns whether it changed anything.
pub fn Meddling.apply(self, edit world: World) -> ignorable Bool {
  claim result == not identical(world, old world)

  match self {
    :touch(tool, place, touch) => tool.apply(edit world, place, touch)
    :scoop_nurses => world.scoop(ant => ant.occupation == :nursing)
    :pour_all(place) => world.pour(place, world.captives.size)
    :put_back => world.put_back()
  }
}
