// An act has the same icon on its button as in the chart's marks.
import icons
import ./trial/record { Act }

pub table icon_of(act: Act) -> icons.Drawing {
  :used(:scoop)          => icons.shovel
  :used(:pour)           => icons.undo_2
  :used(:spill)          => icons.wheat
  :used(:collapse)       => icons.hammer
  :used(:watch)          => icons.eye
  :put_back              => icons.map_pin
  :flipped(:practice, _) => icons.dumbbell
  :flipped(:drift, _)    => icons.wind
}
