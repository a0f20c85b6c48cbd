// Draws a frame, from the ground up.
import browser
import gpu
import graphics { Frame, RenderPass }
import shading { black }
import ../trial/lab { Lab }
import ./backdrop { Backdrop }
import ./figure { Figure }
import ./ground
import ./halo { Halo }
import ./lens { Lens }
import ./overlay { Overlay }
import ./props { Prop }
import ./signs
import ./stain { Stains }

// What's kept on the GPU from frame to frame.
pub type Scene { backdrop: Backdrop, stains: Stains }

pub fn Scene.new() -> Scene { Scene { backdrop: Backdrop(1, 1), stains: Stains() } }

pub fn Scene.draw(edit self, canvas: HTMLCanvasElement, lab: Lab, lens: Lens, overlay: Overlay) {
  var frame = Frame.new(canvas)
  @backdrop.update(frame.width, frame.height, lens)
  stains = @stains.update(lab)
  world = lab.shown().world

  (camera, time, backdrop) = (lens.camera(), F32(world.time), @backdrop.texture)
  blur = camera.size.y / F32(frame.height)
  frame.render_to_screen(black, (edit pass) => {
    pass.camera = camera
    pass.fill(pixel => {
      (at, texel) = (pixel.position_2d(), backdrop.load(pixel.column(), pixel.row()))
      texel.rgb() * ground.dapple(at, time) + stain.light_at(stains, at) * texel.a
    })

    draw_figures(edit pass, [figure.queen(time)], blur)
    draw_props(edit pass, props.all(world), blur)
    draw_halos(edit pass, signs.on_ground(world, lens.pixel()))
    draw_figures(edit pass, world.ants.map(ant => figure.of(ant)), blur)
    draw_halos(edit pass, signs.in_air(world) + overlay.halos(lens))
    draw_figures(edit pass, overlay.figures(world.captives, lens), blur)
  })
}

fn draw_figures(edit pass: RenderPass, figures: [Figure], blur: F32) {
  pass.draw_quads(
    gpu.Buffer.of(figures),
    :premultiplied,
    figure => figure.quad(),
    (pixel, figure) => figure.color_at(pixel.uv, blur),
  )
}

fn draw_props(edit pass: RenderPass, items: [Prop], blur: F32) {
  pass.draw_quads(
    gpu.Buffer.of(items),
    :premultiplied,
    prop => prop.quad(),
    (pixel, prop) => prop.color_at(pixel.uv, blur),
  )
}

fn draw_halos(edit pass: RenderPass, halos: [Halo]) {
  pass.draw_quads(
    gpu.Buffer.of(halos),
    :premultiplied,
    halo => halo.quad(),
    (pixel, halo) => halo.color_at(pixel.position_2d()),
  )
}
