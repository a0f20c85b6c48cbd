// Draws a frame, from the ground up.
import browser
import gpu
import graphics { Frame, RenderPass }
import shading { black }
import ../life/world { World }
import ./figure { Figure }
import ./ground
import ./halo { Halo }
import ./lens { Lens, unbend }
import ./overlay { Overlay }
import ./props { Prop }
import ./stain

// `seconds` have passed in the world since the last frame.
pub fn draw(canvas: HTMLCanvasElement, world: World, lens: Lens, overlay: Overlay, seconds: F32) {
  var frame = Frame.new(canvas)
  camera = lens.camera()
  blur = camera.size.y / F32(frame.height)
  time = F32(world.time)
  stains = stain.update(edit frame, world.ants, seconds)
  frame.render_to_screen(black, (edit pass) => {
    pass.camera = camera
    pass.fill(pixel => {
      at = pixel.position_2d()
      ground.color_at(unbend(at), stain.light_at(stains, at), blur, time)
    })

    draw_figures(edit pass, [figure.queen(time)], blur)
    draw_props(edit pass, props.all(world), blur)
    draw_figures(edit pass, world.ants.map(ant => figure.of(ant)), blur)
    draw_halos(edit pass, overlay.halos(lens))
    draw_figures(edit pass, world.captives.map(captive => overlay.figure_of(captive, lens)), blur)
  })
}

fn draw_figures(edit pass: RenderPass, figures: [Figure], blur: F32) {
  pass.draw_quads(
    gpu.Buffer.of(figures),
    :premultiplied,
    figure => figure.quad(),
    (pixel, figure) => figure.color_at(pixel.uv, blur),
  )
}

fn draw_props(edit pass: RenderPass, items: [Prop], blur: F32) {
  pass.draw_quads(
    gpu.Buffer.of(items),
    :premultiplied,
    prop => prop.quad(),
    (pixel, prop) => prop.color_at(pixel.uv, blur),
  )
}

fn draw_halos(edit pass: RenderPass, halos: [Halo]) {
  pass.draw_quads(
    gpu.Buffer.of(halos),
    :premultiplied,
    halo => halo.quad(),
    (pixel, halo) => halo.color_at(pixel.position_2d()),
  )
}
