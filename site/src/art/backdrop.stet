// The ground and its plants are costly to draw and never change, so they're kept until the viewer
// looks elsewhere.
import gpu
import graphics { Extent, Sampler, Texture }
import shading { transparent }
import ./ground
import ./lens { Lens, unbend }
import ./plants { Leaf }

// The texture has the ground's color, and in its alpha, how much of the workers' stain shows there.
pub type Backdrop { pub readonly texture: Texture, leaves: gpu.Buffer<Leaf>, lens: Lens? = none }

pub fn Backdrop.new(width: Extent, height: Extent) -> Backdrop {
  sampler = Sampler { repeats: false, mipmaps: false }
  Backdrop {
    leaves: gpu.Buffer.of(plants.all()),
    texture: graphics.create_texture_by_drawing(
      width,
      height,
      transparent,
      (edit _) => {},
      sampler: sampler,
    ),
  }
}

pub fn Backdrop.update(edit self, width: Extent, height: Extent, lens: Lens) {
  if (width, height) != (@texture.width, @texture.height) { self = Backdrop(width, height) }
  if @lens == lens { return }
  @lens = lens

  camera = lens.camera()
  blur = camera.size.y / F32(height)
  @texture.redraw(transparent, (edit pass) => {
    pass.camera = camera
    pass.fill_with_alpha(:replace, pixel => ground.color_at(unbend(pixel.position_2d()), blur))
    pass.draw_quads(
      @leaves,
      :premultiplied,
      leaf => leaf.quad(),
      (pixel, leaf) => leaf.color_at(pixel.uv, blur),
    )
  })
}
