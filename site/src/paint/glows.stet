// Soft spots of light, which are added to the picture.
import gpu
import graphics { RenderPass }
import shading { Quad, Rgb, Rgba, Vec2, saturate }

pub data Glow { center: Vec2, radius: F32, color: Rgb }

pub fn Glow.quad(self) -> Quad { Quad.square(@center, @radius) }

pub fn Glow.color_at(self, uv: Vec2) -> Rgba {
  @color.with_alpha(saturate(1 - (uv * 2 - 1).length()).powi(3))
}

pub fn draw(edit pass: RenderPass, glows: [Glow]) {
  pass.draw_quads(
    gpu.Buffer.of(glows),
    :add,
    glow => glow.quad(),
    (pixel, glow) => glow.color_at(pixel.uv),
  )
}
