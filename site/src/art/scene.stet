// Draws a frame.
import browser
import graphics { Frame }
import shading { black }
import ./ground
import ./lens { Lens, unbend }

pub fn draw(canvas: HTMLCanvasElement, lens: Lens, time: F32) {
  frame = Frame.new(canvas)
  camera = lens.camera()
  blur = camera.size.y / F32(frame.height)
  frame.render_to_screen(black, (edit pass) => {
    pass.camera = camera
    pass.fill(pixel => ground.color_at(unbend(pixel.position_2d()), blur, time))
  })
}
