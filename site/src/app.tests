import shading { Vec2, direction, vec2 }
import test_tabs { BrowserTab, TestColor, css, open_blank_tab, open_tab, wait }
import ./life/nest { Ring }

with test_tabs

const window = Lens { window: vec2(800, 500) }

fn open_nest() -> BrowserTab {
  tab = open_blank_tab()
  tab.add_gpu()
  tab.resize(800, 500)
  tab.visit("/")
  wait(50ms)
  tab
}

fn color_at(tab: BrowserTab, place: Vec2) -> TestColor {
  point = window.point_of(place)
  tab.color_at(css("canvas"), F64(point.x), F64(point.y))
}

test "the walls are sand, the floors are dark, and there's moss outside" {
  tab = open_nest()
  wall = color_at(tab, direction(0.5) * Ring.galleries.start)
  floor = color_at(tab, nest.room_center(1))
  moss = color_at(tab, vec2(85, 0))
  expect wall.r > wall.g > wall.b and wall.r > floor.r + 30
  expect moss.g > moss.r and moss.g > moss.b
}

test "a browser without WebGPU is told so" {
  tab = open_tab("/")
  expect tab.is_visible("This page needs WebGPU.")
}
