// Soft spots of light, which are added to the picture.
import gpu
import graphics { RenderPass }
import shading { Quad, Rgb, Vec2, saturate }

pub data Glow { center: Vec2, radius: F32, color: Rgb }

pub fn draw(edit pass: RenderPass, glows: [Glow]) {
  pass.draw_quads(
    gpu.Buffer.of(glows),
    :add,
    glow => Quad.square(glow.center, glow.radius),
    (pixel, glow) => glow.color.with_alpha(saturate(1 - (pixel.uv * 2 - 1).length()).powi(3)),
  )
}
