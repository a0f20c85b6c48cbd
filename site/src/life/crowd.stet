// Ants make room for each other. It's a gentle push, so a tunnel never jams.
import shading { Vec2 }

// Two ants who are closer than this push each other apart.
const personal_space: F32 = 1.5

// Ants are sorted into square cells, so that each only looks at those in the four that are nearest.
// The grid repeats, and so covers any meadow.
const cell_width: F32 = personal_space * 2
const columns = 48

// The push on each of these places, whose length is at most 1.0.
pub fn pushes(places: [Vec2]) -> List<Vec2> {
  var latest_in_cell: List<Int?> = List.filled(columns * columns, none)
  var earlier = List<Int?>(), sums = List.filled(places.size, Vec2.zero())
  for id, at in places {
    for corner in 0..4 {
      offset = Vec2 { x: F32(corner % 2) - 0.5, y: F32(corner / 2) - 0.5 } * cell_width
      var next = latest_in_cell[cell_at(at + offset)]
      while next is some(other) {
        force = push_between(at, places[other])
        sums[id] += force
        sums[other] -= force
        next = earlier[other]
      }
    }

    earlier.push(replace(edit latest_in_cell[cell_at(at)], id))
  }

  sums.map(sum => sum / max(sum.length(), 1))
}

fn cell_at(at: Vec2) -> Int { column_at(at.y) * columns + column_at(at.x) }

fn column_at(x: F32) -> Int { (x / cell_width).floor().to_int_clamped().floor_mod(columns) }

fn push_between(at: Vec2, other: Vec2) -> Vec2 {
  apart = at - other
  if apart.length_squared() >= personal_space * personal_space { return Vec2.zero() }
  apart.normalize_or_zero() * (2 - apart.length() * (2 / personal_space))
}

test "the grid finds the same pushes as comparing every pair does" (points: List<(i8, i8)>) {
  places = points.map(((x, y)) => Vec2 { x: F32(x), y: F32(y) } * 0.07)
  for id, push in pushes(places) {
    var sum = Vec2.zero()
    for other in places { sum += push_between(places[id], other) }
    expect (push - sum / max(sum.length(), 1)).length() < 0.001
  }
}

test "two ants who overlap are pushed apart" {
  pair = pushes([Vec2 { x: -0.2, y: 0 }, Vec2 { x: 0.2, y: 0 }])
  expect pair[0].x < 0 < pair[1].x
}
